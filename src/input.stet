// Reads links as text: two entry numbers on each line, with spaces, tabs or a comma between them.
// Blank lines, and those that start with #, are skipped.
must only panic explicitly

import io
import ./rows { Entry, Link }

// Without a limit, a file with no line breaks would be held in memory whole. It counts the line
// ending.
pub const max_line_bytes = 1 << 16

const blanks = ascii_set(" \t")
const digits = ascii_set("0123456789")

pub table Problem | message: LogLine {
  not_a_link      | "expected two entry numbers"
  too_high        | "an entry number doesn't fit in 64 bits"
  too_long        | "the line is longer than 64 KiB"
}

pub data BadLine { number: Size, problem: Problem }

pub fn each_link<E>(take reader: io.Reader, visit: fn(Link) fails E | BadLine | io.Error) {
  var number: Size = 0
  reader.each_line(max_line_bytes, line => {
    number += 1
    parsed = parse_line(line) catch problem { fail BadLine { number, problem } }
    if parsed is some(link) { visit(link) }
  }) catch io.Error { reason: :too_large, line_number, .. } {
    fail BadLine { number: line_number, problem: :too_long }
  }
}

// Returns none for a line that's skipped.
fn parse_line(line: [u8]) -> Link? {
  start = line.skip(0, blanks)
  if start == line.size or line[start] == '#' { return none }

  first_end = line.skip(start, digits)
  var second_start = line.skip(first_end, blanks)
  if line.get(second_start) == ',' { second_start = line.skip(second_start + 1, blanks) }
  second_end = line.skip(second_start, digits)
  if first_end == start or second_end == second_start or line.skip(second_end, blanks) < line.size {
    fail Problem.not_a_link
  }

  Link {
    first: parse_entry(line[start..first_end]),
    second: parse_entry(line[second_start..second_end]),
  }
}

fn parse_entry(text: [u8]) -> Entry { text.parse_digits_u64(10) else fail Problem.too_high }
