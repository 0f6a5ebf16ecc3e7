// Runs that are stopped from outside.
import io
import server/scenarios { read_file, start_command, write_file }
import ./tool { seven_links, with_tool }

test "Ctrl-C leaves the old output, and no unfinished file" with scenarios {
  (command, size) = (each("find", "chain 1 3"), each("1K", "14G"))
  with_tool(() => {
    write_file("out", "old")
    before = scenarios.main_host().run_function(() => io.list_names("."))
    process = start_command("{command} -m {size} -o out")
    process.type_text(seven_links)
    scenarios.wait(1s)
    process.signal(:int)
    expect process.wait_for_exit(1s) == 130 and process.stderr() == ""
    expect read_file("out") == "old"
    expect scenarios.main_host().run_function(() => io.list_names(".")) == before
  })
}

test "a reader that goes away ends the tool with 141" with scenarios {
  command = each("find", "chain 12 3")
  with_tool(() => {
    process = start_command("{command} in")
    process.close_output()
    expect process.wait_for_exit(1m) == 141
  })
}
