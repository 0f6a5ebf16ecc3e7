// Files that can't be used, and disks and machines that fail.
import server/scenarios {
  check_all_or_nothing, read_file, run_command, set_disk_fault, start_command, write_file,
}
import ./tool { family, family_answer, refusal, seven_links, with_tool }

test "files that can't be used" with scenarios {
  command = each("find", "chain 12 7")
  with_tool(() => {
    expect run_command("{command} x") == refusal(2, "\"x\": no such file or folder")
    expect run_command("{command} in -o x/out") == refusal(2, "\"x/out\": no such file or folder")
    expect run_command("{command} in --temp x")
      == refusal(2, "can't sort on disk: \"x\": no such file or folder")
    for out in ["-o ./in", "--out in"] {
      expect run_command("{command} in {out}") == refusal(2, "--out would overwrite the input")
    }

    expect read_file("in") == family
  })
}

test "a missing folder is reported, ahead of a bad line if it's for --out" with scenarios {
  with_tool(() => {
    write_file("links", "12 7\nbad\n")
    expect run_command("chain 19 12 links --out missing/answer")
      == refusal(2, "\"missing/answer\": no such file or folder")
    write_file("links", "12 7\n")
    expect run_command("find links --temp missing")
      == refusal(2, "can't sort on disk: \"missing\": no such file or folder")
  })
}

test "an --out that can't be saved is refused before the input ends" with scenarios {
  command = each("find", "chain 1 3")
  with_tool(() => {
    expect start_command("{command} -o x/out").wait_for_exit(1s) == 2
  })
}

test "a full disk is reported" with scenarios {
  with_tool(() => {
    set_disk_fault(:full)
    outcome = run_command("find in")
    expect outcome.exit_code == 2 and outcome.stdout == ""
    expect outcome.stderr.starts_with("clusters: can't sort on disk: ")
  })
}

test "two runs at once, with one temporary folder and one output" with scenarios {
  set_time_limit(120s)
  with_tool(() => {
    write_file("other", seven_links)
    scenarios.check_concurrent("find in -m 1K -o out", "find other -m 1K -o out")
  })
}

// It has enough links to be taken in batches, and two spans at the least budget for that.
const long_input = "{seven_links.repeat(600)}{"#".repeat(60_000)}\n{"#".repeat(9000)}\n9 2\n1 4\n"

// The source is where the links come from when the answer is printed.
table Work | command: Str      | links: Str  | source: Str {
  rounds   | "find -m 1K"      | seven_links | "-"
  batches  | "find -m 256K"    | long_input  | "in"
  chain    | "chain 1 3 -m 1K" | seven_links | "-"
}

test "whatever fails, the output file has the old answer or the whole new one" with scenarios {
  set_time_limit(120s)
  work = each(Work.all)
  with_tool(() => {
    write_file("in", work.links)
    write_file("out", family_answer.stdout)
    check_all_or_nothing("{work.command} in -o out")
  })
}

test "a disk that fails at any point never gives a wrong answer" with scenarios {
  set_time_limit(120s)
  work = each(Work.all)
  command = "{work.command} {work.source}"
  with_tool(() => {
    write_file("in", work.links)
    expected = run_command(command, input: work.links)
    outcome = simulate(() => run_command(command, input: work.links))
    expect expected.exit_code == 0
    expect outcome == expected
      or (outcome.exit_code != 0 and expected.stdout.starts_with(outcome.stdout))
  })
}
