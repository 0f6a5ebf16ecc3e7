// The command line. The scenes/ folder has the tests of what the commands then do.
import server/scenarios { CommandResult, read_file, run_command, write_file }
import ./scenes/tool { answered, family, refusal, with_tool }

test "a budget has to be a size of at least 1K" with scenarios {
  with_tool(() => {
    for size in ["1023", "0", "lots"] {
      outcome = run_command("find in -m {size}")
      expect outcome.exit_code == 2 and outcome.stderr.contains("at least 1K")
    }
  })
}

test "FROM and TO have to be entry numbers" with scenarios {
  with_tool(() => {
    for ends in ["", "7", "7 in", "+7 12", "7 -12", "0x7 12", "7.0 12", "7 18446744073709551616"] {
      outcome = run_command("chain {ends}".trim(), input: family)
      expect outcome.exit_code == 2 and outcome.stdout == "" and outcome.stderr.contains("--help")
    }

    expect run_command("chain {"0".repeat(30)}7 7 in") == answered(["entry 7"])
  })
}

fn refusal_of_pair(shown: Str) -> CommandResult {
  reason = "must be two entry numbers with a comma and no spaces between them, such as 12,30"
  refusal(2, "--without {shown}: {reason} (see --help)")
}

test "the first bad pair is shown" with scenarios {
  with_tool(() => {
    expect run_command("find --without 1,2 --without 777 --without 888", input: "1 2\n")
      == refusal_of_pair("777")
    expect run_command("chain 1 2 --without=41,x9", input: "1 2\n") == refusal_of_pair(`"41,x9"`)
    expect run_command("find in --without '12 30'") == refusal_of_pair(`"12 30"`)
    expect run_command("find in --without ''") == refusal_of_pair(`""`)
  })
}

test "--without takes only two entry numbers and a comma" with scenarios {
  command = each("find", "chain 12 7")
  wrong_shapes = ["", "12", "12,", ",30", ",", "12,,30", "12,30,", "12,30,41"]
  wrong_numbers = ["+12,30", "-12,30", "12,-30", "0x1,2", "1.0,2", "a,b", "1,18446744073709551616"]
  quoted = ["''", "'12 30'", "'12, 30'", "'12 ,30'", "' 12,30'", "'12,30 '"]
  with_tool(() => {
    write_file("out", "old")
    for pair in wrong_shapes[..] + wrong_numbers + quoted {
      outcome = run_command("{command} in -o out --without 7,19 --without {pair}".trim())
      expect outcome.exit_code == 2
        and outcome.stdout == ""
        and outcome.stderr.contains("--without")
    }

    expect read_file("out") == "old"
  })
}

test "a pair that's split or forgotten is blamed, and not the operands that it upsets"
    with scenarios {
  with_tool(() => {
    for pair in [" 12 30", " 12, 30", " 12 ,30", " 12 , 30", "=12, 30"] {
      expected = refusal_of_pair(if pair.contains("12,") { `"12,"` } else { "12" })
      expect run_command("find in --without{pair}") == expected
      expect run_command("chain 12 7 in --without{pair}") == expected
      expect run_command("chain --without{pair} 12 7") == expected
    }

    expect run_command("chain --without 12 7") == refusal_of_pair("12")
    for rest in ["--without 12,30 other", "-- --without 12"] {
      expect run_command("find in {rest}").stderr.contains("too many arguments")
    }
  })
}

test "only find and chain have --without" with scenarios {
  with_tool(() => {
    for command in ["find", "chain"] {
      expect run_command("{command} --help").stdout.contains("--without A,B")
    }

    for command in ["demo", "make-up"] {
      outcome = run_command("{command} --without 12,30")
      expect outcome.exit_code == 2 and outcome.stdout == ""
    }
  })
}
