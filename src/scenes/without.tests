// What both commands answer when links are left out.
import server/scenarios { CommandResult, read_file, run_command, write_file }
import ../fixtures { Person }
import ../plain
import ../rows { Link }
import ./tool { Budget, answered, check_output, refusal, with_tool }

test "--without splits a cluster, however its link is written" with scenarios {
  highest = "18446744073709551615"
  with_tool(() => {
    write_file("links", "12 7\n12 30\n30 41\n")
    expected = answered([
      "entry 7 cluster 7",
      "entry 12 cluster 7",
      "entry 30 cluster 30",
      "entry 41 cluster 30",
      "link 12 7 cluster 7",
      "link 30 41 cluster 30",
    ])
    expect run_command("find links --without 12,30") == expected
    expect run_command("find --without=30,12 links -o out --temp .") == CommandResult {}
    expect read_file("out") == expected.stdout

    expect run_command(
      "find --without 030,012 --memory 1K --without {highest},0 --without 12,30",
      input: "12 30\r\n0 12\n30,12\n41 30\n 0012\t30 \n0 {highest}\n{highest} 55\n12 30",
    )
      == answered([
        "entry 0 cluster 0",
        "entry 12 cluster 0",
        "entry 30 cluster 30",
        "entry 41 cluster 30",
        "entry 55 cluster 55",
        "entry {highest} cluster 55",
        "link 0 12 cluster 0",
        "link 41 30 cluster 30",
        "link {highest} 55 cluster 55",
      ])
  })
}

test "a chain takes only the links that remain, and they keep their lines" with scenarios {
  with_tool(() => {
    write_file(
      "links",
      "12 7\n12 30\n30 41\n# second tree\n30,12\n7 19\n19 50\n60 50\n41 60\n12 70\n70 30\n",
    )
    expect run_command("chain 7 41 links --without 30,12") == answered([
      "entry 7",
      "link 12 7 line 1",
      "entry 12",
      "link 12 70 line 10",
      "entry 70",
      "link 70 30 line 11",
      "entry 30",
      "link 30 41 line 3",
      "entry 41",
    ])

    expect run_command(
      "chain 7 41 --without 12,30 --without 19,41",
      input: "12 7\n30 41\n7 19\n12 30\n41 19\n",
    ) == answered(["no chain joins 7 and 41"])
    expect run_command("chain 19 12 --without 19,12 --without 98,99", input: "12 7\n30 41\n7 19\n")
      == answered(["entry 19", "link 7 19 line 3", "entry 7", "link 12 7 line 1", "entry 12"])
  })
}

test "--without neither removes an entry nor adds one" with scenarios {
  without = "links --without 12,30 --without 55,55 --without 98,99"
  with_tool(() => {
    write_file("links", "30 12\n55 55\n")
    expect run_command("find {without}")
      == answered(["entry 12 cluster 12", "entry 30 cluster 30", "entry 55 cluster 55"])
    expect run_command("chain 12 30 {without}") == answered(["no chain joins 12 and 30"])
    expect run_command("chain 30 30 {without}") == answered(["entry 30"])
    expect run_command("chain 55 55 {without}") == answered(["entry 55"])
    expect run_command("chain 12 99 {without}") == refusal(2, "entry 99 is not in the input")
  })
}

test "--without leaves an entry's other links alone" with scenarios {
  links = "30 12\n55 55\n7 12\n"
  with_tool(() => {
    expect run_command("find --without 12,30 --without 55,55 --without 98,99", input: links)
      == answered([
        "entry 7 cluster 7",
        "entry 12 cluster 7",
        "entry 30 cluster 30",
        "entry 55 cluster 55",
        "link 7 12 cluster 7",
      ])
    expect run_command("chain 30 7 - --out - --without 12,30 --memory 1G", input: links)
      == answered(["no chain joins 30 and 7"])
  })
}

test "a bad line's number counts the lines that are left out" with scenarios {
  command = each("find", "chain 7 41")
  with_tool(() => {
    expect run_command("{command} --without 12,30", input: "12 7\n12 30\n30 12\n30 41\n19\n")
      == refusal(1, "line 5: expected two entry numbers")
  })
}

test "with links left out, find agrees with the plain version and with chain" (
  pairs: List<(Person, Person)>,
  memory: Budget,
) with scenarios {
  set_time_limit(120s)
  links = fixtures.links_between(pairs)
  named = fixtures.any_disputed(links)
  without = named.map(link => " --without {link.first},{link.second}").join("")
  with_tool(() => {
    write_file("in", fixtures.text_of(links))
    found = run_command("find in -m {memory.size}{without}")
    expect found.exit_code == 0 and found.stderr == ""
    check_output(plain.without(links, named), found.stdout)

    Link { first, second } = links.first() else return
    names = Map.of_pairs(plain.clusters(plain.without(links, named)))
    shown = run_command("chain {first} {second} in -m {memory.size}{without}")
    expect shown.exit_code == 0
    expect shown.stdout.starts_with("entry") == (names.get(first) == names.get(second))
  })
}
