// Which lines of input are read, skipped or refused.
import server/scenarios { read_file, run_command, write_file }
import ../input
import ./tool { answered, refusal, refusal_of_cr, with_tool }

test "a bad line is reported by its number, and there's no answer" with scenarios {
  with_tool(() => {
    expect run_command("find", input: "1 2\n\n3\n")
      == refusal(1, "line 3: expected two entry numbers")
    expect run_command("find -o out", input: "1 99999999999999999999")
      == refusal(1, "line 1: an entry number doesn't fit in 64 bits")
    expect read_file("out") == none
    expect run_command("chain 1 2", input: "1 2\n\n18446744073709551616 2\n")
      == refusal(1, "line 3: an entry number doesn't fit in 64 bits")

    longest = "#".repeat(input.max_line_bytes - 1)
    expect run_command("find", input: "{longest}\n{longest}#\n")
      == refusal(1, "line 2: the line is longer than 64 KiB")
  })
}

test "lines that end in a lone CR are refused, even behind a comment" with scenarios {
  with_tool(() => {
    write_file("links", "# links\r12 7\r7 19\r")
    expect run_command("find links") == refusal_of_cr(1)
    expect run_command("find", input: "1 2\n# second tree\r12 7\r7 19\r\n5 6\n") == refusal_of_cr(2)
    expect run_command("find -m 1K", input: "12 7\r7 19\r") == refusal_of_cr(1)
    expect run_command("find", input: "12 7\r".repeat(20_000)) == refusal_of_cr(1)
    expect run_command("find", input: "5\n# tree\r1 2\n")
      == refusal(1, "line 1: expected two entry numbers")

    write_file("links", "1 2\n# end\r")
    write_file("kept", "9 8\n")
    expect run_command("find links --out kept") == refusal_of_cr(2)
    expect run_command("find kept --out -")
      == answered(["entry 8 cluster 8", "entry 9 cluster 8", "link 9 8 cluster 8"])
  })
}

test "comments and blank lines may end in CR LF" with scenarios {
  with_tool(() => {
    expect run_command("find", input: "# links\r\n\r\n12 7\r\n  # more\r\n41,30\n# end")
      == answered([
        "entry 7 cluster 7",
        "entry 12 cluster 7",
        "entry 30 cluster 30",
        "entry 41 cluster 30",
        "link 12 7 cluster 7",
        "link 41 30 cluster 30",
      ])
  })
}

test "pooled files may each start with a byte-order mark" with scenarios {
  mark = "\u{feff}"
  files = ["12 7\r\n", "30,41\r\n", "# third tree\r\n55 55\r\n", "\r\n", " \t9 8\n", ""]
  with_tool(() => {
    write_file("links", files.map(text => "{mark}{text}").join(""))
    expect run_command("find links") == answered([
      "entry 7 cluster 7",
      "entry 8 cluster 8",
      "entry 9 cluster 8",
      "entry 12 cluster 7",
      "entry 30 cluster 30",
      "entry 41 cluster 30",
      "entry 55 cluster 55",
      "link 12 7 cluster 7",
      "link 9 8 cluster 8",
      "link 30 41 cluster 30",
    ])

    write_file("links", "12 7\n{mark}# second tree\n7 19\n{mark}19,30\n{mark}30 12\n12 30\n")
    expect run_command("chain 19 30 links --memory 1K --without 30,19") == answered([
      "entry 19",
      "link 7 19 line 3",
      "entry 7",
      "link 12 7 line 1",
      "entry 12",
      "link 30 12 line 5",
      "entry 30",
    ])
  })
}

test "any other byte-order mark is bad, unless it's in a comment" with scenarios {
  mark = "\u{feff}"
  with_tool(() => {
    expect run_command("find", input: "1 2\n{mark}3 4\n{mark}{mark}5 6\n")
      == refusal(1, "line 3: expected two entry numbers")
    expect run_command("find", input: "1 2\n{mark}3 4\n\n {mark}5 6\n")
      == refusal(1, "line 4: expected two entry numbers")
    expect run_command("find", input: "1 2\n{mark}# second tree\r12 7\n") == refusal_of_cr(2)
    expect run_command("find", input: "1 2\n# end{mark}12 7\n7 19\n") == answered([
      "entry 1 cluster 1",
      "entry 2 cluster 1",
      "entry 7 cluster 7",
      "entry 19 cluster 7",
      "link 1 2 cluster 1",
      "link 7 19 cluster 7",
    ])
  })
}

test "U+2028 doesn't end a comment, 12,345 is a link, and the last line needs no ending"
    with scenarios {
  highest = "18446744073709551615"
  with_tool(() => {
    expect run_command("find", input: "1 2\n# tree\u{2028}3 4\n12,345\n{highest} 2") == answered([
      "entry 1 cluster 1",
      "entry 2 cluster 1",
      "entry 12 cluster 12",
      "entry 345 cluster 12",
      "entry {highest} cluster 1",
      "link 1 2 cluster 1",
      "link {highest} 2 cluster 1",
      "link 12 345 cluster 12",
    ])
  })
}
