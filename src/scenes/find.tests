// What `find` answers.
import server/scenarios { CommandResult, read_file, run_command, write_file }
import ../fixtures { Person }
import ../rows { Link }
import ./tool { Budget, check_output, family, family_answer, refusal, with_tool }

test "a file or standard input, printed or saved" with scenarios {
  with_tool(() => {
    expect run_command("find in") == family_answer
    expect run_command("find", input: family) == family_answer
    expect run_command("find - -o -", input: family) == family_answer
    expect run_command("find in --out out --temp .") == CommandResult {}
    expect read_file("out") == family_answer.stdout
    expect run_command("find", input: "") == CommandResult {}
  })
}

test "a saved answer replaces the old one, and isn't taken for input" with scenarios {
  with_tool(() => {
    write_file("links", "9 1\n9 2\n9 3\n9 4\n9 5\n9 6\n9 7\n9 8\n")
    write_file("answer", "1 2\n")
    outcome = run_command("find links --out answer --temp . --verbose --memory 1K")
    expect outcome.exit_code == 0 and outcome.stdout == ""
    expect outcome.stderr.ends_with("\n9 entries in 1 cluster, held together by 8 links\n")
    check_output(
      List.filled_by(8, leaf => Link { first: 9, second: u64(leaf + 1) }),
      read_file("answer") else "",
    )
    expect run_command("find answer") == refusal(1, "line 1: expected two entry numbers")
  })
}

test "agrees with the plain version, whatever the budget" (
  pairs: List<(Person, Person)>,
  memory: Budget,
) with scenarios {
  set_time_limit(120s)
  links = fixtures.links_between(pairs)
  text = fixtures.text_of(links)
  with_tool(() => {
    outcome = run_command("find --memory {memory.size}", input: text)
    expect outcome.exit_code == 0 and outcome.stderr == ""
    check_output(links, outcome.stdout)
  })
}

test "a long input is taken in batches, from a file or a pipe" with scenarios {
  set_time_limit(120s)
  links = fixtures.made_up_links(3500, 1)
  text = fixtures.text_of(links)
  with_tool(() => {
    write_file("in", text)
    outcome = run_command("find in -v -m 256K")
    expect outcome.stderr.starts_with("round 1: sorted the ends of ")
    check_output(links, outcome.stdout)
    expect run_command("find -v -m 256K", input: text) == outcome
    expect run_command("demo -n 3500 -m 256K") == outcome
    expect run_command("find in -m 256K -o out") == CommandResult {}
    expect read_file("out") == outcome.stdout
  })
}

test "a long input whose batches overlap goes straight to the other rounds" with scenarios {
  set_time_limit(120s)
  links = List.filled_by(4100, i => Link { first: u64(i * i % 701), second: u64(i * 7 % 997) })
  with_tool(() => {
    outcome = run_command("find -v -m 256K", input: fixtures.text_of(links))
    expect outcome.exit_code == 0 and not outcome.stderr.contains("the ends of")
    check_output(links, outcome.stdout)
  })
}

test "--verbose describes the rounds" with scenarios {
  star = List.filled_by(8, leaf => "9 {leaf}\n").join("")
  with_tool(() => {
    expect run_command("find -v -m 1K", input: star).stderr.lines() == [
      "round 1: sorted 8 links on disk, and attached 1 entry",
      "round 2: sorted 7 links on disk, and attached 7 entries",
      "finishing in memory with 0 links",
      "round 2 unwound: 8 entries labeled",
      "round 1 unwound: 9 entries labeled",
      "9 entries in 1 cluster, held together by 8 links",
    ]
  })
}
