import sim
import system { FakeDisk }
import ./fixtures { input_with }

with Fs, Disk, FileInfo, FileControl = FakeDisk.new()

table Gap | text: Str {
  space   | " "
  tab     | "\t"
  comma   | ","
  mixed   | " \t, "
}

test "a link reads back as it was written" (link: Link, gap: Gap, is_padded: Bool) {
  padding = if is_padded { " \t" } else { "" }
  expect parse_line("{padding}{link.first}{gap.text}{link.second}{padding}") == link
}

test "blank lines and comments are skipped" {
  expect parse_line(each("", " \t", "#", " # 1 2")) == none
}

test "anything else is refused" {
  line = each(
    "7",
    "7 ",
    "7,",
    ",7",
    ",7 8",
    "7,,8",
    "7 8 9",
    "7 8,",
    "7 8x",
    "7x 8",
    "-7 8",
    "7 +8",
    "7.0 8",
    "7 8 # note",
    "a b",
  )
  expect parse_line(line) fails :not_a_link
}

test "the ends of the range" {
  expect parse_line("18446744073709551615 000") == Link { first: Entry.max_value(), second: 0 }
  expect parse_line(each("18446744073709551616 0", "0 18446744073709551616")) fails :too_high
}

// The links that come before the first bad line, and that line.
data Reading { links: List<Link> = [], bad_line: BadLine? = none }

// The plain version leaves lines to the library, and has no fast path.
fn read_plainly(path: Path) -> Reading {
  var reading = Reading {}, number: Size = 0
  with_lone_cr = first_line_with_lone_cr(io.read(path))
  io.reader(path).each_line(max_line_bytes, line => {
    number += 1
    if number == with_lone_cr { fail Problem.lone_cr }

    // The library has already dropped the first line's mark.
    unmarked = if number > 1 and line.starts_with(byte_order_mark) { line[3..] } else { line }
    if parse_line(unmarked) is some(link) { reading.links.push(link) }
  }) catch failure {
    reading.bad_line = match failure {
      Problem(problem) => BadLine { number, problem }
      io.Error(e) if e.line_number == with_lone_cr => BadLine {
        number: e.line_number,
        problem: :lone_cr,
      }
      io.Error(e) => BadLine { number: e.line_number, problem: :too_long }
    }
  }

  reading
}

fn first_line_with_lone_cr(text: [u8]) -> Size? {
  var number: Size = 1, start = 0
  for at, byte in text {
    if byte == '\r' and text.get(at + 1) != '\n' and at - start < 65_536 { return number }
    if byte == '\n' { (number, start) = (number + 1, at + 1) }
  }

  none
}

fn check_reading(text: [u8], at_once: Int) {
  file = input_with(text)
  expected = read_plainly("in")
  var reader = LinkReader(file), reading = Reading {}
  var links = List.filled(at_once, Link { first: 0, second: 0 }), count = at_once
  while count == at_once {
    count = reader.read(edit links, Int.max_value()) catch BadLine(line) {
      expect line == expected.bad_line and expected.links.starts_with(reading.links)
      return
    }

    reading.links.extend(links[..count])
  }

  expect reading == expected
}

fn any_number() -> Text {
  List.filled_by(1 + Sim.below(sim.one_of([8, 19])), _ => "{Sim.below(10)}").join("")
}

fn any_line() -> Text {
  if Sim.below(10) == 0 { return sim.one_of(["\n", "\r\n", "# 1 2\n", " 1 , 2 \n"]) }
  "{any_number()}{sim.one_of(Gap.all).text}{any_number()}{sim.one_of(["\n", "\r\n"])}"
}

type LineCount = Int where 1 <= it <= 20
type AtOnce = Int where 1 <= it <= 5

test "generated lines read as in the plain version, even with one byte changed" (
  line_count: LineCount,
  at_once: AtOnce,
  stray: u8?,
) {
  var text = List.filled_by(line_count, _ => any_line()).join("").into_bytes()
  if stray is some(byte) { text[Sim.below(text.size)] = byte }
  check_reading(text, at_once)
}

table Ending | text: Str | is_allowed: Bool {
  lf         | "\n"      | true
  cr_lf      | "\r\n"    | true
  cr         | "\r"      | false
  cr_cr_lf   | "\r\r\n"  | false
}

type Content = link(Link) | comment | blank

fn Content.text(self) -> Text {
  match self {
    :link(link) => "{link.first} {link.second}"
    :comment => "# a tree"
    :blank => " "
  }
}

// It goes by the links that were written, and not by another reading of the text.
test "every link is read or the input is refused, whatever the lines end with" (
  lines: List<(Content, Ending)>,
) {
  file = input_with(lines.map(((content, ending)) => "{content.text()}{ending.text}").join(""))
  var reader = LinkReader(file), links = List<Link>()
  first_bad = lines.find_where(((_, ending)) => not ending.is_allowed)
  reader.each(link => links.push(link)) catch BadLine(line) {
    expect first_bad == line.number - 1 and line.problem == :lone_cr
    return
  }

  expect links
    == lines.filter_map(((content, _)) => if content is :link(link) { link } else { none })
  expect first_bad is none
}

test "each link has the number of its line, counting comments and blank lines" (
  lines: List<Content>,
  has_mark: Bool,
) {
  text = lines.map(content => content.text()).join(sim.one_of(["\n", "\r\n"]))
  file = input_with("{if has_mark { byte_order_mark } else { "" }}{text}")
  var reader = LinkReader(file), found = List<(Link, Size)>()
  reader.each_with_line((link, line) => found.push((link, line)))

  var expected = List<(Link, Size)>()
  for index, content in lines {
    if content is :link(link) { expected.push((link, index + 1)) }
  }

  expect found == expected
}

fn links_in(text: Str) -> List<Link> {
  file = input_with(text)
  var reader = LinkReader(file), links = List<Link>()
  reader.each(link => links.push(link))
  links
}

data MemberFile { has_mark: Bool, first: Content, rest: List<Content> }

fn MemberFile.text(self) -> Text {
  ending = sim.one_of(each_ending)
  rest = @rest.map(content => "{content.text()}{ending}").join("")
  "{if @has_mark { byte_order_mark } else { "" }}{@first.text()}{ending}{rest}"
}

test "files whose last lines are ended have the same links pooled as apart" (
  files: List<MemberFile>,
) {
  texts = files.map(file => file.text())
  expect links_in(texts.join("")) == texts.flat_map(text => links_in(text))
}

const usual_lines = "1 2\n".repeat(12)
const marked_later = "{usual_lines}{byte_order_mark}"

// Its claims would hold if it left every line to the slow way.
test "the fast path takes usual lines" {
  line = "1234567890123456{each(" ", "\t", ",")}7{each("\n", "\r\n")}"
  var links = [Link { first: 0, second: 0 }; 2]
  expect parse_usual_lines(line.repeat(5), 100, edit links) == (2, 2 * line.size)
  expect links[1] == Link { first: 1_234_567_890_123_456, second: 7 }
}

test "every pair of lengths" {
  for first in 0..=21 {
    for second in 0..=21 {
      line = "{"123456789012345678901"[..first]} {"109876543210987654321"[..second]}"
      check_reading("1 2\n{line}{each_ending[(first + second) % 2]}{usual_lines}", 3)
    }
  }
}

const each_ending: List<Text> = ["\n", "\r\n"]

test "any byte, in each part of a usual line" {
  at = each(4..12)
  for byte in 0..256 {
    var text = "1 2\n123 45\r\n{usual_lines}".into_bytes()
    text[at] = u8(byte)
    check_reading(text, 3)
  }
}

test "a lone CR anywhere in any kind of line" {
  line = each("", " \t", "# 1 2", "1 2", "1", "18446744073709551616 0")
  at = each(0..=line.size)
  check_reading("1 2\n{line[..at]}\r{line[at..]}{each("", "\n", "\r\n")}{usual_lines}", 3)
}

test "a byte-order mark, and a last line with no ending" {
  (mark, last) = (each("", byte_order_mark), each("", "3 4", "3 4\r", "\r", byte_order_mark))
  check_reading("{mark}{each("", usual_lines)}{last}", 3)
}

test "lines near the longest" {
  set_time_limit(120s)
  before = each("", byte_order_mark, usual_lines, marked_later)
  line = "#".repeat(max_line_bytes + each(-5..=1))
  check_reading("{before}{line}{each("", "\n", "\r\n", "\n1 2\n")}", 3)
}

test "a lone CR outranks a line's length, if it's among the first 65,536 bytes" {
  set_time_limit(120s)
  before = each("", byte_order_mark, usual_lines, marked_later)
  line = "#".repeat(max_line_bytes + each(-4, -3, -2, -1, 0))
  check_reading("{before}{line}\r{each("", "\n", "1 2\n")}", 3)
}

test "reading stops at the first line that starts at the end or after it" {
  file = input_with(usual_lines.repeat(2))
  end = each(0..=96)
  var reader = LinkReader(file), links = [Link { first: 0, second: 0 }; 30]
  expect reader.read(edit links, end) == end.ceil_div(4)
}
