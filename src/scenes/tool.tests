// What the scenes share. They run the real main on a simulated machine.
import server/scenarios { CommandResult }
import ../main
import ../plain
import ../rows { Entry, Link }

pub const family = "# Two families, and a stray\n12 7\n30,41\n\n7\t19\r\n55 55\n41 30\n19 3"

pub const family_answer = answered([
  "entry 3 cluster 3",
  "entry 7 cluster 3",
  "entry 12 cluster 3",
  "entry 19 cluster 3",
  "entry 30 cluster 30",
  "entry 41 cluster 30",
  "entry 55 cluster 55",
  "link 7 19 cluster 3",
  "link 12 7 cluster 3",
  "link 19 3 cluster 3",
  "link 30 41 cluster 30",
])

// It has one link more than the least budget holds, so it needs a round.
pub const seven_links = "5 1\n5 2\n3 4\n4 5\n7 8\n8 9\n9 7\n"

pub table Budget | size: Str {
  least          | "1K"
  small          | "1500"
  ample          | "8G"
}

pub fn with_tool(scene: fn()) {
  scenarios.run(main.main, autostart: false, files: [("in", family)], scene)
}

// A run that prints these lines, and succeeds.
pub fn answered(lines: [Str]) -> CommandResult { CommandResult { stdout: "{lines.join("\n")}\n" } }

pub fn refusal(exit_code: Int, message: Str) -> CommandResult {
  CommandResult { exit_code, stderr: "clusters: {message}\n" }
}

pub fn refusal_of_cr(line_number: Int) -> CommandResult {
  refusal(1, "line {line_number}: a line must end with LF or CR LF, not CR alone")
}

pub fn check_output(links: [Link], printed: Str) {
  var listed_entries = List<(Entry, Entry)>(), connecting = List<(Link, Entry)>()
  for line in printed.lines() {
    match line.words().list() {
      ["entry", entry, "cluster", cluster] => listed_entries.push((number(entry), number(cluster)))
      ["link", first, second, "cluster", cluster] => {
        connecting.push((Link { first: number(first), second: number(second) }, number(cluster)))
      }
      else => panic("an unexpected line: {line}")
    }
  }

  plain.check_answer(links, listed_entries, connecting)
  expect connecting.is_sorted_by(listed => listed.1)
}

fn number(word: Str) -> Entry { word.to_u64() else panic("not a number: {word}") }
