// Reads links as text: two entry numbers on each line, with spaces, tabs or a comma between them.
// Blank lines, and those that start with #, are skipped. A line ends at LF or CR LF, and may start
// with a byte-order mark, as it does where files were pooled.
must only panic explicitly

import io
import masks
import ./decimal
import ./input_file { InputChanged, InputFile }
import ./rows { Entry, Link }

// Without a limit, a file with no line breaks would be held in memory whole. It counts the line
// ending.
pub const max_line_bytes = 1 << 16

const byte_order_mark = "\u{feff}"
const blanks = ascii_set(" \t")
const digits = ascii_set("0123456789")

pub table Problem | message: LogLine {
  not_a_link      | "expected two entry numbers"
  too_high        | "an entry number doesn't fit in 64 bits"
  too_long        | "the line is longer than 64 KiB"
  lone_cr         | "a line must end with LF or CR LF, not CR alone"
}

pub data BadLine { number: Size, problem: Problem }

// `line_count` is how many lines have been read.
pub unique type LinkReader {
  file: read InputFile,
  reader: io.Reader,
  pub readonly line_count: Size = 0,
}

pub fn LinkReader.new(file: InputFile) -> LinkReader { LinkReader { file, reader: file.reader() } }

// Reads the lines that start at `offset` or after it. The input has to have a size.
pub fn LinkReader.of_lines_from(file: InputFile, offset: Size) -> LinkReader {
  require offset > 0

  var reader = file.reader_at(offset - 1)
  while file.fill(edit reader, 1) > 0 {
    ending = reader.buffered().find('\n')
    reader.skip(ending.map(at => at + 1) else reader.buffered().size)
    if ending is not none { break }
  }

  LinkReader { file, reader }
}

pub fn LinkReader.position(self) -> Int { @reader.position() }

pub fn LinkReader.each<E>(edit self, visit: fn(Link) fails E | BadLine | InputChanged | io.Error) {
  var links = [Link { first: 0, second: 0 }; 64]
  loop {
    count = @read(edit links, Int.max_value())
    for link in links[..count] { visit(link) }
    if count < links.size { return }
  }
}

// Also gives each link's line number. It takes one link at a time, so that's the last line read.
pub inline fn LinkReader.each_with_line<E>(
  edit self,
  visit: fn(Link, Size) fails E | BadLine | InputChanged | io.Error,
) {
  var links = [Link { first: 0, second: 0 }]
  while @read(edit links, Int.max_value()) == 1 { visit(links[0], @line_count) }
}

// Reads the lines that start before the offset `end`, and returns how many links they had. It only
// stops sooner if `links` is full or the input has ended.
pub fn LinkReader.read(edit self, edit links: [Link], end: Int) -> Size {
  claim if succeeds { result <= links.size }

  var count: Size = 0
  while count < links.size and @reader.position() < end {
    text = @reader.buffered()
    (lines, bytes) = parse_usual_lines(text, end - @reader.position(), edit links[count..])
    if lines > 0 {
      @reader.skip(bytes)
      @line_count = Size.of(@line_count + lines) else panic("no input has 2^56 lines")
      count += lines
    } else if @file.fill(edit @reader, 1) == 0 {
      break
    } else if @read_any_line() is some(link) {
      links[count] = link
      count += 1
    }
  }

  count
}

// Returns none for a line that's skipped.
fn LinkReader.read_any_line(edit self) -> Link? {
  @line_count += 1
  size = @buffer_line()
  link = parse_any_line(@reader.buffered()[..size]) catch problem {
    fail BadLine { number: @line_count, problem }
  }

  @reader.skip(size)
  link
}

spec fn has_lone_cr_before(text: [u8], end: Int) -> Bool {
  any at in 0..min(end, text.size) { text[at] == '\r' and text.get(at + 1) != '\n' }
}

// Takes a line with its ending, or as much as shows that it's too long.
fn parse_any_line(line: [u8]) -> Link? {
  // What follows a lone CR may be meant as another line, so passing over it could lose a link.
  claim if succeeds { not has_lone_cr_before(line, line.size) }

  // That outranks a line's other problems. How much is buffered past the limit varies, so a CR
  // there doesn't count.
  claim if line.find_or_end('\n') >= line.size - 1 {
    (fails Problem.lone_cr) == has_lone_cr_before(line, max_line_bytes)
  }

  text = without_ending(line)
  if text.first_items(max_line_bytes).has('\r') { fail Problem.lone_cr }
  if line.size > max_line_bytes { fail Problem.too_long }
  parse_line(text.strip_prefix(byte_order_mark) else text)
}

fn without_ending(line: [u8]) -> [u8] {
  line.strip_suffix("\r\n") else line.strip_suffix("\n") else line
}

// Returns the size of the next line with its ending, or of as much as shows that it's too long.
fn LinkReader.buffer_line(edit self) -> Size {
  claim if succeeds { result <= @reader.buffered().size }

  var searched: Size = 0
  loop {
    text = @reader.buffered()
    if text[searched..].find('\n') is some(at) { return searched + at + 1 }
    searched = text.size
    if searched > max_line_bytes or @file.fill(edit @reader, searched + 1) == searched {
      return searched
    }
  }
}

// A usual line is two numbers of up to 16 digits with one byte between them, and fits in a window.
const window = 32

// Parsing a line may look this far past its start.
const reach = window + 8

// Where a line starts, counting from 0.
spec fn line_start(text: [u8], number: Int) -> Int {
  claim 0 <= result <= text.size

  if number <= 0 { return 0 }
  previous = line_start(text, number - 1)
  min(previous + text[previous..].find_or_end('\n') + 1, text.size)
}

// Parses lines until one isn't usual, is near the end of the text or doesn't start before `end`, or
// until `links` is full. Returns how many lines and how many bytes it took.
simd fn parse_usual_lines(text: [u8], end: Int, edit links: [Link]) -> (Size, Size) {
  require end > 0
  claim result.0 <= links.size and result.1 <= text.size

  // It takes whole lines, and reads each as the slow way would.
  claim result.1 == line_start(text, result.0) and (result.0 == 0 or text[result.1 - 1] == '\n')
  claim every i in 0..result.0 {
    reads_as(text[line_start(text, i)..line_start(text, i + 1)], links[i])
  }

  last_start = min(end - 1, text.size - reach)
  var at: Size = 0, count: Size = 0
  while at <= last_start and count < links.size {
    (link, size) = parse_usual_line(text[at..at + reach]) else break
    links[count] = link
    count += 1
    at += size
  }

  (count, at)
}

spec fn reads_as(line: [u8], link: Link) -> Bool {
  opaque

  line.size <= window and parse_any_line(line) returns found and found == link
}

// Also returns the line's size with its ending.
inline fn parse_usual_line(line: [u8]) -> (Link, Size)? {
  require line.size == reach
  claim if result is some((link, size)) {
    1 <= size <= window and line.find_or_end('\n') == size - 1 and reads_as(line[..size], link)
  }

  // The next line can't start until this is known, so it's found by the shortest route.
  newline = masks.bitmask_x32(k => line[k] == '\n').trailing_zeros()
  others = masks.bitmask_x32(k => line[k] -% '0' > 9)
  gap = others.trailing_zeros()
  ending = (others & (others -% 1)).trailing_zeros()
  second_size = ending - gap - 1
  if not (1 <= gap <= 16 and 1 <= second_size <= 16 and newline < window) { return none }
  if line[gap] != ' ' and line[gap] is not ('\t' | ',') { return none }
  if ending != newline and not (ending + 1 == newline and line[ending] == '\r') { return none }

  prove every k in 0..32 {
    if k < ending and k != gap { (others >> k) & 1 == 0 }
  } by bits

  prove line[newline] == '\n'
  link = Link {
    first: decimal.parse(line, 0, gap),
    second: decimal.parse(line, gap + 1, second_size),
  }

  proof two_numbers_are_a_link(line[..ending], gap, link)
  (link, Size(newline + 1))
}

// Two numbers with a space, a tab or a comma between them are read as those numbers.
pub proof fn two_numbers_are_a_link(line: [u8], gap: Size, link: Link) {
  require 0 < gap < line.size - 1, line[gap] is ' ' | '\t' | ','
  require decimal.are_digits(line[..gap]), value_of_digits(line[..gap], 10) == link.first
  require decimal.are_digits(line[gap + 1..]), value_of_digits(line[gap + 1..], 10) == link.second
  claim parse_line(line) == link

  prove every k in 0..line.size { k == gap or '0' <= line[k] <= '9' }
}

// Returns none for a line that's skipped.
fn parse_line(line: [u8]) -> Link? {
  start = line.skip(0, blanks)
  if start == line.size or line[start] == '#' { return none }

  first_end = line.skip(start, digits)
  var second_start = line.skip(first_end, blanks)
  if line.get(second_start) == ',' { second_start = line.skip(second_start + 1, blanks) }
  second_end = line.skip(second_start, digits)
  if first_end == start or second_end == second_start or line.skip(second_end, blanks) < line.size {
    fail Problem.not_a_link
  }

  Link {
    first: parse_entry(line[start..first_end]),
    second: parse_entry(line[second_start..second_end]),
  }
}

pub fn parse_entry(text: [u8]) -> Entry { text.parse_digits_u64(10) else fail Problem.too_high }
