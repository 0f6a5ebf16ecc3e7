// What `chain` answers.
import server/scenarios { CommandResult, read_file, run_command, write_file }
import ./tool { answered, refusal, refusal_of_cr, with_tool }

test "a chain from a file or standard input, printed or saved" with scenarios {
  links = "12 7\n30 41\n7 19\n"
  expected = answered(["entry 19", "link 7 19 line 3", "entry 7", "link 12 7 line 1", "entry 12"])
  with_tool(() => {
    write_file("links", links)
    expect run_command("chain 19 12 links") == expected
    expect run_command("chain 19 12", input: links) == expected
    expect run_command("chain -m 1K 19 12 - -o -", input: links) == expected
    expect run_command("chain 19 12 links --out out --temp .") == CommandResult {}
    expect read_file("out") == expected.stdout
    expect run_command("chain 19 12 links --verbose") == CommandResult {
      ..expected,
      stderr: "sorted the ends of 3 links on disk\nsearched 3 entries, up to 2 links away from TO\n",
    }
  })
}

test "of the shortest chains, it's the one that's lower first, starting from FROM" with scenarios {
  links = "1 2\n2 3\n3 4\n4 5\n1 10\n10 20\n20 5\n9 1\n9 30\n5 30\n"
  with_tool(() => {
    write_file("links", links)
    expect run_command("chain 1 5 links") == answered([
      "entry 1", "link 9 1 line 8", "entry 9", "link 9 30 line 9", "entry 30", "link 5 30 line 10",
      "entry 5",
    ])
    expect run_command("chain 5 1 --memory 1K", input: links) == answered([
      "entry 5", "link 20 5 line 7", "entry 20", "link 10 20 line 6", "entry 10",
      "link 1 10 line 5", "entry 1",
    ])
  })
}

test "a chain names each link's earliest line, counting comments and blank lines" with scenarios {
  highest = "18446744073709551615"
  with_tool(() => {
    write_file(
      "links",
      "# first tree\r\n7 7\r\n\r\n007,0\r\n0 7\n# second tree\n7\t{highest}\n{highest} 7\n7 0",
    )
    expect run_command("chain 000 {highest} links") == answered([
      "entry 0",
      "link 7 0 line 4",
      "entry 7",
      "link 7 {highest} line 7",
      "entry {highest}",
    ])
  })
}

test "two entries that nothing joins, and one that's both ends" with scenarios {
  with_tool(() => {
    expect run_command("chain 55 12", input: "12 7\n30 41\n7 19\n55 55\n")
      == answered(["no chain joins 55 and 12"])
    expect run_command("chain 012 030 in") == answered(["no chain joins 12 and 30"])
    expect run_command("chain 7 07", input: "12 7\n7 19\n19 12\n") == answered(["entry 7"])
    expect run_command("chain 55 55 in") == answered(["entry 55"])
  })
}

test "an absent entry or a bad line gives no chain, and keeps the old output" with scenarios {
  with_tool(() => {
    write_file("out", "old")
    for out in ["", " -o out"] {
      for ends in ["99 98", "99 12", "12 099", "99 99"] {
        expect run_command("chain {ends}{out}", input: "12 7\n# 99 98\n")
          == refusal(2, "entry 99 is not in the input")
      }

      expect run_command("chain 0 0{out}", input: "") == refusal(2, "entry 0 is not in the input")
      for ends in ["12 7", "7 7", "99 7"] {
        expect run_command("chain {ends}{out}", input: "12 7\n7 19\n30\n")
          == refusal(1, "line 3: expected two entry numbers")
      }

      expect run_command("chain 12 7{out}", input: "12 7\n# more\r7 19\n") == refusal_of_cr(2)
    }

    expect read_file("out") == "old"
  })
}
