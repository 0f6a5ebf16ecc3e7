// These tests run the real main on a simulated machine.
import server/scenarios {
  CommandResult, check_all_or_nothing, read_file, run_command, set_disk_fault, start_command,
  write_file,
}
import ./fixtures { Person }
import ./plain
import ./rows { Entry, Link }

const family = "# Two families, and a stray\n12 7\n30,41\n\n7\t19\r\n55 55\n41 30\n19 3"

const family_answer = answered([
  "entry 3 cluster 3",
  "entry 7 cluster 3",
  "entry 12 cluster 3",
  "entry 19 cluster 3",
  "entry 30 cluster 30",
  "entry 41 cluster 30",
  "entry 55 cluster 55",
  "link 7 19 cluster 3",
  "link 12 7 cluster 3",
  "link 19 3 cluster 3",
  "link 30 41 cluster 30",
])

fn with_tool(scene: fn()) {
  scenarios.run(main, autostart: false, files: [("in", family)], scene)
}

// A run that prints these lines, and succeeds.
fn answered(lines: [Str]) -> CommandResult { CommandResult { stdout: "{lines.join("\n")}\n" } }

fn refusal(exit_code: Int, message: Str) -> CommandResult {
  CommandResult { exit_code, stderr: "clusters: {message}\n" }
}

fn check_output(links: [Link], printed: Str) {
  var listed_entries = List<(Entry, Entry)>(), connecting = List<(Link, Entry)>()
  for line in printed.lines() {
    match line.words().list() {
      ["entry", entry, "cluster", cluster] => listed_entries.push((number(entry), number(cluster)))
      ["link", first, second, "cluster", cluster] => {
        connecting.push((Link { first: number(first), second: number(second) }, number(cluster)))
      }
      else => panic("an unexpected line: {line}")
    }
  }

  plain.check_answer(links, listed_entries, connecting)
  expect connecting.is_sorted_by(listed => listed.1)
}

fn number(word: Str) -> Entry { word.to_u64() else panic("not a number: {word}") }

test "a file or standard input, printed or saved" with scenarios {
  with_tool(() => {
    expect run_command("find in") == family_answer
    expect run_command("find", input: family) == family_answer
    expect run_command("find - -o -", input: family) == family_answer
    expect run_command("find in --out out --temp .") == CommandResult {}
    expect read_file("out") == family_answer.stdout
    expect run_command("find", input: "") == CommandResult {}
  })
}

table Budget | size: Str {
  least      | "1K"
  small      | "1500"
  ample      | "8G"
}

test "agrees with the plain version, whatever the budget" (
  pairs: List<(Person, Person)>,
  memory: Budget,
) with scenarios {
  set_time_limit(120s)
  links = fixtures.links_between(pairs)
  text = fixtures.text_of(links)
  with_tool(() => {
    outcome = run_command("find --memory {memory.size}", input: text)
    expect outcome.exit_code == 0 and outcome.stderr == ""
    check_output(links, outcome.stdout)
  })
}

test "a long input is taken in batches, from a file or a pipe" with scenarios {
  set_time_limit(120s)
  links = fixtures.made_up_links(3500, 1)
  text = fixtures.text_of(links)
  with_tool(() => {
    write_file("in", text)
    outcome = run_command("find in -v -m 256K")
    expect outcome.stderr.starts_with("round 1: sorted the ends of ")
    check_output(links, outcome.stdout)
    expect run_command("find -v -m 256K", input: text) == outcome
    expect run_command("demo -n 3500 -m 256K") == outcome
    expect run_command("find in -m 256K -o out") == CommandResult {}
    expect read_file("out") == outcome.stdout
  })
}

test "a long input whose batches overlap goes straight to the other rounds" with scenarios {
  set_time_limit(120s)
  links = List.filled_by(4100, i => Link { first: u64(i * i % 701), second: u64(i * 7 % 997) })
  with_tool(() => {
    outcome = run_command("find -v -m 256K", input: fixtures.text_of(links))
    expect outcome.exit_code == 0 and not outcome.stderr.contains("the ends of")
    check_output(links, outcome.stdout)
  })
}

test "--verbose describes the rounds" with scenarios {
  star = List.filled_by(8, leaf => "9 {leaf}\n").join("")
  with_tool(() => {
    expect run_command("find -v -m 1K", input: star).stderr.lines() == [
      "round 1: sorted 8 links on disk, and attached 1 entry",
      "round 2: sorted 7 links on disk, and attached 7 entries",
      "finishing in memory with 0 links",
      "round 2 unwound: 8 entries labeled",
      "round 1 unwound: 9 entries labeled",
      "9 entries in 1 cluster, held together by 8 links",
    ]
  })
}

test "a bad line is reported by its number, and there's no answer" with scenarios {
  with_tool(() => {
    expect run_command("find", input: "1 2\n\n3\n")
      == refusal(1, "line 3: expected two entry numbers")
    expect run_command("find -o out", input: "1 99999999999999999999")
      == refusal(1, "line 1: an entry number doesn't fit in 64 bits")
    expect read_file("out") == none
    expect run_command("chain 1 2", input: "1 2\n\n18446744073709551616 2\n")
      == refusal(1, "line 3: an entry number doesn't fit in 64 bits")

    longest = "#".repeat(input.max_line_bytes - 1)
    expect run_command("find", input: "{longest}\n{longest}#\n")
      == refusal(1, "line 2: the line is longer than 64 KiB")
  })
}

fn refusal_of_cr(line_number: Int) -> CommandResult {
  refusal(1, "line {line_number}: a line must end with LF or CR LF, not CR alone")
}

test "lines that end in a lone CR are refused, even behind a comment" with scenarios {
  with_tool(() => {
    write_file("links", "# links\r12 7\r7 19\r")
    expect run_command("find links") == refusal_of_cr(1)
    expect run_command("find", input: "1 2\n# second tree\r12 7\r7 19\r\n5 6\n") == refusal_of_cr(2)
    expect run_command("find -m 1K", input: "12 7\r7 19\r") == refusal_of_cr(1)
    expect run_command("find", input: "12 7\r".repeat(20_000)) == refusal_of_cr(1)
    expect run_command("find", input: "5\n# tree\r1 2\n")
      == refusal(1, "line 1: expected two entry numbers")

    write_file("links", "1 2\n# end\r")
    write_file("kept", "9 8\n")
    expect run_command("find links --out kept") == refusal_of_cr(2)
    expect run_command("find kept --out -")
      == answered(["entry 8 cluster 8", "entry 9 cluster 8", "link 9 8 cluster 8"])
  })
}

test "comments and blank lines may end in CR LF" with scenarios {
  with_tool(() => {
    expect run_command("find", input: "# links\r\n\r\n12 7\r\n  # more\r\n41,30\n# end")
      == answered([
        "entry 7 cluster 7",
        "entry 12 cluster 7",
        "entry 30 cluster 30",
        "entry 41 cluster 30",
        "link 12 7 cluster 7",
        "link 41 30 cluster 30",
      ])
  })
}

test "pooled files may each start with a byte-order mark" with scenarios {
  mark = "\u{feff}"
  files = ["12 7\r\n", "30,41\r\n", "# third tree\r\n55 55\r\n", "\r\n", " \t9 8\n", ""]
  with_tool(() => {
    write_file("links", files.map(text => "{mark}{text}").join(""))
    expect run_command("find links") == answered([
      "entry 7 cluster 7",
      "entry 8 cluster 8",
      "entry 9 cluster 8",
      "entry 12 cluster 7",
      "entry 30 cluster 30",
      "entry 41 cluster 30",
      "entry 55 cluster 55",
      "link 12 7 cluster 7",
      "link 9 8 cluster 8",
      "link 30 41 cluster 30",
    ])

    write_file("links", "12 7\n{mark}# second tree\n7 19\n{mark}19,30\n{mark}30 12\n12 30\n")
    expect run_command("chain 19 30 links --memory 1K --without 30,19") == answered([
      "entry 19",
      "link 7 19 line 3",
      "entry 7",
      "link 12 7 line 1",
      "entry 12",
      "link 30 12 line 5",
      "entry 30",
    ])
  })
}

test "any other byte-order mark is bad, unless it's in a comment" with scenarios {
  mark = "\u{feff}"
  with_tool(() => {
    expect run_command("find", input: "1 2\n{mark}3 4\n{mark}{mark}5 6\n")
      == refusal(1, "line 3: expected two entry numbers")
    expect run_command("find", input: "1 2\n{mark}3 4\n\n {mark}5 6\n")
      == refusal(1, "line 4: expected two entry numbers")
    expect run_command("find", input: "1 2\n{mark}# second tree\r12 7\n") == refusal_of_cr(2)
    expect run_command("find", input: "1 2\n# end{mark}12 7\n7 19\n") == answered([
      "entry 1 cluster 1",
      "entry 2 cluster 1",
      "entry 7 cluster 7",
      "entry 19 cluster 7",
      "link 1 2 cluster 1",
      "link 7 19 cluster 7",
    ])
  })
}

test "a saved answer replaces the old one, and isn't taken for input" with scenarios {
  with_tool(() => {
    write_file("links", "9 1\n9 2\n9 3\n9 4\n9 5\n9 6\n9 7\n9 8\n")
    write_file("answer", "1 2\n")
    outcome = run_command("find links --out answer --temp . --verbose --memory 1K")
    expect outcome.exit_code == 0 and outcome.stdout == ""
    expect outcome.stderr.ends_with("\n9 entries in 1 cluster, held together by 8 links\n")
    check_output(
      List.filled_by(8, leaf => Link { first: 9, second: u64(leaf + 1) }),
      read_file("answer") else "",
    )
    expect run_command("find answer") == refusal(1, "line 1: expected two entry numbers")
  })
}

test "U+2028 doesn't end a comment, 12,345 is a link, and the last line needs no ending"
    with scenarios {
  highest = "18446744073709551615"
  with_tool(() => {
    expect run_command("find", input: "1 2\n# tree\u{2028}3 4\n12,345\n{highest} 2") == answered([
      "entry 1 cluster 1",
      "entry 2 cluster 1",
      "entry 12 cluster 12",
      "entry 345 cluster 12",
      "entry {highest} cluster 1",
      "link 1 2 cluster 1",
      "link {highest} 2 cluster 1",
      "link 12 345 cluster 12",
    ])
  })
}

test "a chain from a file or standard input, printed or saved" with scenarios {
  links = "12 7\n30 41\n7 19\n"
  expected = answered(["entry 19", "link 7 19 line 3", "entry 7", "link 12 7 line 1", "entry 12"])
  with_tool(() => {
    write_file("links", links)
    expect run_command("chain 19 12 links") == expected
    expect run_command("chain 19 12", input: links) == expected
    expect run_command("chain -m 1K 19 12 - -o -", input: links) == expected
    expect run_command("chain 19 12 links --out out --temp .") == CommandResult {}
    expect read_file("out") == expected.stdout
    expect run_command("chain 19 12 links --verbose") == CommandResult {
      ..expected,
      stderr: "sorted the ends of 3 links on disk\nsearched 3 entries, up to 2 links away from TO\n",
    }
  })
}

test "of the shortest chains, it's the one that's lower first, starting from FROM" with scenarios {
  links = "1 2\n2 3\n3 4\n4 5\n1 10\n10 20\n20 5\n9 1\n9 30\n5 30\n"
  with_tool(() => {
    write_file("links", links)
    expect run_command("chain 1 5 links") == answered([
      "entry 1", "link 9 1 line 8", "entry 9", "link 9 30 line 9", "entry 30", "link 5 30 line 10",
      "entry 5",
    ])
    expect run_command("chain 5 1 --memory 1K", input: links) == answered([
      "entry 5", "link 20 5 line 7", "entry 20", "link 10 20 line 6", "entry 10",
      "link 1 10 line 5", "entry 1",
    ])
  })
}

test "a chain names each link's earliest line, counting comments and blank lines" with scenarios {
  highest = "18446744073709551615"
  with_tool(() => {
    write_file(
      "links",
      "# first tree\r\n7 7\r\n\r\n007,0\r\n0 7\n# second tree\n7\t{highest}\n{highest} 7\n7 0",
    )
    expect run_command("chain 000 {highest} links") == answered([
      "entry 0",
      "link 7 0 line 4",
      "entry 7",
      "link 7 {highest} line 7",
      "entry {highest}",
    ])
  })
}

test "two entries that nothing joins, and one that's both ends" with scenarios {
  with_tool(() => {
    expect run_command("chain 55 12", input: "12 7\n30 41\n7 19\n55 55\n")
      == answered(["no chain joins 55 and 12"])
    expect run_command("chain 012 030 in") == answered(["no chain joins 12 and 30"])
    expect run_command("chain 7 07", input: "12 7\n7 19\n19 12\n") == answered(["entry 7"])
    expect run_command("chain 55 55 in") == answered(["entry 55"])
  })
}

test "an absent entry or a bad line gives no chain, and keeps the old output" with scenarios {
  with_tool(() => {
    write_file("out", "old")
    for out in ["", " -o out"] {
      for ends in ["99 98", "99 12", "12 099", "99 99"] {
        expect run_command("chain {ends}{out}", input: "12 7\n# 99 98\n")
          == refusal(2, "entry 99 is not in the input")
      }

      expect run_command("chain 0 0{out}", input: "") == refusal(2, "entry 0 is not in the input")
      for ends in ["12 7", "7 7", "99 7"] {
        expect run_command("chain {ends}{out}", input: "12 7\n7 19\n30\n")
          == refusal(1, "line 3: expected two entry numbers")
      }

      expect run_command("chain 12 7{out}", input: "12 7\n# more\r7 19\n") == refusal_of_cr(2)
    }

    expect read_file("out") == "old"
  })
}

test "FROM and TO have to be entry numbers" with scenarios {
  with_tool(() => {
    for ends in ["", "7", "7 in", "+7 12", "7 -12", "0x7 12", "7.0 12", "7 18446744073709551616"] {
      outcome = run_command("chain {ends}".trim(), input: family)
      expect outcome.exit_code == 2 and outcome.stdout == "" and outcome.stderr.contains("--help")
    }

    expect run_command("chain {"0".repeat(30)}7 7 in") == answered(["entry 7"])
  })
}

test "--without splits a cluster, however its link is written" with scenarios {
  highest = "18446744073709551615"
  with_tool(() => {
    write_file("links", "12 7\n12 30\n30 41\n")
    expected = answered([
      "entry 7 cluster 7",
      "entry 12 cluster 7",
      "entry 30 cluster 30",
      "entry 41 cluster 30",
      "link 12 7 cluster 7",
      "link 30 41 cluster 30",
    ])
    expect run_command("find links --without 12,30") == expected
    expect run_command("find --without=30,12 links -o out --temp .") == CommandResult {}
    expect read_file("out") == expected.stdout

    expect run_command(
      "find --without 030,012 --memory 1K --without {highest},0 --without 12,30",
      input: "12 30\r\n0 12\n30,12\n41 30\n 0012\t30 \n0 {highest}\n{highest} 55\n12 30",
    )
      == answered([
        "entry 0 cluster 0",
        "entry 12 cluster 0",
        "entry 30 cluster 30",
        "entry 41 cluster 30",
        "entry 55 cluster 55",
        "entry {highest} cluster 55",
        "link 0 12 cluster 0",
        "link 41 30 cluster 30",
        "link {highest} 55 cluster 55",
      ])
  })
}

test "a chain takes only the links that remain, and they keep their lines" with scenarios {
  with_tool(() => {
    write_file(
      "links",
      "12 7\n12 30\n30 41\n# second tree\n30,12\n7 19\n19 50\n60 50\n41 60\n12 70\n70 30\n",
    )
    expect run_command("chain 7 41 links --without 30,12") == answered([
      "entry 7",
      "link 12 7 line 1",
      "entry 12",
      "link 12 70 line 10",
      "entry 70",
      "link 70 30 line 11",
      "entry 30",
      "link 30 41 line 3",
      "entry 41",
    ])

    expect run_command(
      "chain 7 41 --without 12,30 --without 19,41",
      input: "12 7\n30 41\n7 19\n12 30\n41 19\n",
    ) == answered(["no chain joins 7 and 41"])
    expect run_command("chain 19 12 --without 19,12 --without 98,99", input: "12 7\n30 41\n7 19\n")
      == answered(["entry 19", "link 7 19 line 3", "entry 7", "link 12 7 line 1", "entry 12"])
  })
}

test "--without neither removes an entry nor adds one" with scenarios {
  without = "links --without 12,30 --without 55,55 --without 98,99"
  with_tool(() => {
    write_file("links", "30 12\n55 55\n")
    expect run_command("find {without}")
      == answered(["entry 12 cluster 12", "entry 30 cluster 30", "entry 55 cluster 55"])
    expect run_command("chain 12 30 {without}") == answered(["no chain joins 12 and 30"])
    expect run_command("chain 30 30 {without}") == answered(["entry 30"])
    expect run_command("chain 55 55 {without}") == answered(["entry 55"])
    expect run_command("chain 12 99 {without}") == refusal(2, "entry 99 is not in the input")
  })
}

test "--without leaves an entry's other links alone" with scenarios {
  links = "30 12\n55 55\n7 12\n"
  with_tool(() => {
    expect run_command("find --without 12,30 --without 55,55 --without 98,99", input: links)
      == answered([
        "entry 7 cluster 7",
        "entry 12 cluster 7",
        "entry 30 cluster 30",
        "entry 55 cluster 55",
        "link 7 12 cluster 7",
      ])
    expect run_command("chain 30 7 - --out - --without 12,30 --memory 1G", input: links)
      == answered(["no chain joins 30 and 7"])
  })
}

test "a bad line's number counts the lines that are left out" with scenarios {
  command = each("find", "chain 7 41")
  with_tool(() => {
    expect run_command("{command} --without 12,30", input: "12 7\n12 30\n30 12\n30 41\n19\n")
      == refusal(1, "line 5: expected two entry numbers")
  })
}

fn refusal_of_pair(shown: Str) -> CommandResult {
  reason = "must be two entry numbers with a comma and no spaces between them, such as 12,30"
  refusal(2, "--without {shown}: {reason} (see --help)")
}

test "the first bad pair is shown" with scenarios {
  with_tool(() => {
    expect run_command("find --without 1,2 --without 777 --without 888", input: "1 2\n")
      == refusal_of_pair("777")
    expect run_command("chain 1 2 --without=41,x9", input: "1 2\n") == refusal_of_pair(`"41,x9"`)
    expect run_command("find in --without '12 30'") == refusal_of_pair(`"12 30"`)
    expect run_command("find in --without ''") == refusal_of_pair(`""`)
  })
}

test "--without takes only two entry numbers and a comma" with scenarios {
  command = each("find", "chain 12 7")
  wrong_shapes = ["", "12", "12,", ",30", ",", "12,,30", "12,30,", "12,30,41"]
  wrong_numbers = ["+12,30", "-12,30", "12,-30", "0x1,2", "1.0,2", "a,b", "1,18446744073709551616"]
  quoted = ["''", "'12 30'", "'12, 30'", "'12 ,30'", "' 12,30'", "'12,30 '"]
  with_tool(() => {
    write_file("out", "old")
    for pair in wrong_shapes[..] + wrong_numbers + quoted {
      outcome = run_command("{command} in -o out --without 7,19 --without {pair}".trim())
      expect outcome.exit_code == 2
        and outcome.stdout == ""
        and outcome.stderr.contains("--without")
    }

    expect read_file("out") == "old"
  })
}

test "a pair that's split or forgotten is blamed, and not the operands that it upsets"
    with scenarios {
  with_tool(() => {
    for pair in [" 12 30", " 12, 30", " 12 ,30", " 12 , 30", "=12, 30"] {
      expected = refusal_of_pair(if pair.contains("12,") { `"12,"` } else { "12" })
      expect run_command("find in --without{pair}") == expected
      expect run_command("chain 12 7 in --without{pair}") == expected
      expect run_command("chain --without{pair} 12 7") == expected
    }

    expect run_command("chain --without 12 7") == refusal_of_pair("12")
    for rest in ["--without 12,30 other", "-- --without 12"] {
      expect run_command("find in {rest}").stderr.contains("too many arguments")
    }
  })
}

test "only find and chain have --without" with scenarios {
  with_tool(() => {
    for command in ["find", "chain"] {
      expect run_command("{command} --help").stdout.contains("--without A,B")
    }

    for command in ["demo", "make-up"] {
      outcome = run_command("{command} --without 12,30")
      expect outcome.exit_code == 2 and outcome.stdout == ""
    }
  })
}

test "with links left out, find agrees with the plain version and with chain" (
  pairs: List<(Person, Person)>,
  memory: Budget,
) with scenarios {
  set_time_limit(120s)
  links = fixtures.links_between(pairs)
  named = fixtures.any_disputed(links)
  without = named.map(link => " --without {link.first},{link.second}").join("")
  with_tool(() => {
    write_file("in", fixtures.text_of(links))
    found = run_command("find in -m {memory.size}{without}")
    expect found.exit_code == 0 and found.stderr == ""
    check_output(plain.without(links, named), found.stdout)

    Link { first, second } = links.first() else return
    names = Map.of_pairs(plain.clusters(plain.without(links, named)))
    shown = run_command("chain {first} {second} in -m {memory.size}{without}")
    expect shown.exit_code == 0
    expect shown.stdout.starts_with("entry") == (names.get(first) == names.get(second))
  })
}

test "files that a chain can't use" with scenarios {
  with_tool(() => {
    expect run_command("chain 12 7 x") == refusal(2, "\"x\": no such file or folder")
    expect run_command("chain 12 7 in -o x/out") == refusal(2, "\"x/out\": no such file or folder")
    expect run_command("chain 12 7 in --temp x")
      == refusal(2, "can't sort on disk: \"x\": no such file or folder")
    expect run_command("chain 12 7 in --out in") == refusal(2, "--out would overwrite the input")
    expect read_file("in") == family
  })
}

test "a missing folder is reported, ahead of a bad line if it's for --out" with scenarios {
  with_tool(() => {
    write_file("links", "12 7\nbad\n")
    expect run_command("chain 19 12 links --out missing/answer")
      == refusal(2, "\"missing/answer\": no such file or folder")
    write_file("links", "12 7\n")
    expect run_command("find links --temp missing")
      == refusal(2, "can't sort on disk: \"missing\": no such file or folder")
  })
}

test "files and budgets that can't be used" with scenarios {
  with_tool(() => {
    expect run_command("find x") == refusal(2, "\"x\": no such file or folder")
    expect run_command("find in -o x/out") == refusal(2, "\"x/out\": no such file or folder")
    expect run_command("find in --temp x")
      == refusal(2, "can't sort on disk: \"x\": no such file or folder")
    expect run_command("find in -o ./in") == refusal(2, "--out would overwrite the input")
    expect read_file("in") == family

    for size in ["1023", "0", "lots"] {
      outcome = run_command("find in -m {size}")
      expect outcome.exit_code == 2 and outcome.stderr.contains("at least 1K")
    }
  })
}

test "the demo finds the clusters of what make-up prints, in several rounds" with scenarios {
  links = fixtures.made_up_links(30, 1)
  with_tool(() => {
    demonstration = run_command("demo")
    check_output(links, demonstration.stdout)
    expect demonstration.stderr.contains("round 2 unwound")
    expect demonstration == run_command("find -v -m 1K", input: run_command("make-up").stdout)
  })
}

test "a larger demo gets a larger budget, unless it's given one" with scenarios {
  with_tool(() => {
    expect run_command("demo -n 512") == run_command("demo -n 512 -m 4K")
    expect run_command("demo -n 512 -m 1M").stderr.starts_with("finishing in memory")
  })
}

// It has one link more than the least budget holds, so it needs a round.
const seven_links = "5 1\n5 2\n3 4\n4 5\n7 8\n8 9\n9 7\n"

// It has enough links to be taken in batches, and two spans at the least budget for that.
const long_input = "{seven_links.repeat(600)}{"#".repeat(60_000)}\n{"#".repeat(9000)}\n9 2\n1 4\n"

// The source is where the links come from when the answer is printed.
table Work | command: Str      | links: Str  | source: Str {
  rounds   | "find -m 1K"      | seven_links | "-"
  batches  | "find -m 256K"    | long_input  | "in"
  chain    | "chain 1 3 -m 1K" | seven_links | "-"
}

test "whatever fails, the output file has the old answer or the whole new one" with scenarios {
  set_time_limit(120s)
  work = each(Work.all)
  with_tool(() => {
    write_file("in", work.links)
    write_file("out", family_answer.stdout)
    check_all_or_nothing("{work.command} in -o out")
  })
}

test "a disk that fails at any point never gives a wrong answer" with scenarios {
  set_time_limit(120s)
  work = each(Work.all)
  command = "{work.command} {work.source}"
  with_tool(() => {
    write_file("in", work.links)
    expected = run_command(command, input: work.links)
    outcome = simulate(() => run_command(command, input: work.links))
    expect expected.exit_code == 0
    expect outcome == expected
      or (outcome.exit_code != 0 and expected.stdout.starts_with(outcome.stdout))
  })
}

test "two runs at once, with one temporary folder and one output" with scenarios {
  set_time_limit(120s)
  with_tool(() => {
    write_file("other", seven_links)
    scenarios.check_concurrent("find in -m 1K -o out", "find other -m 1K -o out")
  })
}

test "a full disk is reported" with scenarios {
  with_tool(() => {
    set_disk_fault(:full)
    outcome = run_command("find in")
    expect outcome.exit_code == 2 and outcome.stdout == ""
    expect outcome.stderr.starts_with("clusters: can't sort on disk: ")
  })
}

test "Ctrl-C leaves the old output, and no unfinished file" with scenarios {
  (command, size) = (each("find", "chain 1 3"), each("1K", "14G"))
  with_tool(() => {
    write_file("out", "old")
    before = scenarios.main_host().run_function(() => io.list_names("."))
    process = start_command("{command} -m {size} -o out")
    process.type_text(seven_links)
    scenarios.wait(1s)
    process.signal(:int)
    expect process.wait_for_exit(1s) == 130 and process.stderr() == ""
    expect read_file("out") == "old"
    expect scenarios.main_host().run_function(() => io.list_names(".")) == before
  })
}

test "an --out that can't be saved is refused before the input ends" with scenarios {
  command = each("find", "chain 1 3")
  with_tool(() => {
    expect start_command("{command} -o x/out").wait_for_exit(1s) == 2
  })
}

test "a reader that goes away ends the tool with 141" with scenarios {
  command = each("find", "chain 12 3")
  with_tool(() => {
    process = start_command("{command} in")
    process.close_output()
    expect process.wait_for_exit(1m) == 141
  })
}
