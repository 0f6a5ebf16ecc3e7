// The commands that make up their own links.
import server/scenarios { run_command }
import ../fixtures
import ./tool { check_output, with_tool }

test "the demo finds the clusters of what make-up prints, in several rounds" with scenarios {
  links = fixtures.made_up_links(30, 1)
  with_tool(() => {
    demonstration = run_command("demo")
    check_output(links, demonstration.stdout)
    expect demonstration.stderr.contains("round 2 unwound")
    expect demonstration == run_command("find -v -m 1K", input: run_command("make-up").stdout)
  })
}

test "a larger demo gets a larger budget, unless it's given one" with scenarios {
  with_tool(() => {
    expect run_command("demo -n 512") == run_command("demo -n 512 -m 4K")
    expect run_command("demo -n 512 -m 1M").stderr.starts_with("finishing in memory")
  })
}
