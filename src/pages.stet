// Makes the text of answers and links.
import ./decimal
import ./first_round { Section }
import ./parts { Part }
import ./rows { Entry, Link }

// Writing a line may overwrite this many bytes.
const max_line_bytes = 96

// Some lines of an answer.
pub type Page { bytes: List<u8>, size: Size = 0 }

// It has room for at least one line.
pub fn Page.new(size: Size) -> Page { Page { bytes: List.filled(max(size, max_line_bytes), 0) } }

pub fn Page.is_full(self) -> Bool { @size + max_line_bytes > @bytes.size }

// Writes the lines, and empties the page.
pub fn Page.turn<E>(edit self, add: fn([u8]) fails E) {
  add(@bytes[..@size])
  @size = 0
}

// Adds a line for each of these records of a part, while they fit. Returns how many did.
pub fn Page.fill(edit self, section: Section, part: Part, offsets: [u32]) -> Size {
  for i, offset in offsets {
    if @is_full() { return i }
    (key, value) = (part.field(offset, 0), part.field(offset, 1))
    match section {
      :entries => @add_entry(key, value)
      :links => @add_link(Link { first: value, second: part.field(offset, 2) }, key)
    }
  }

  offsets.size
}

// Writes what's on the page, and then the lines for these records.
pub fn Page.write_with<E>(
  edit self,
  section: Section,
  part: Part,
  offsets: [u32],
  add: fn([u8]) fails E,
) {
  var rest = offsets
  loop {
    rest = rest[@fill(section, part, rest)..]
    @turn(add)
    if rest.is_empty() { return }
  }
}

pub inline fn Page.add_entry(edit self, entry: Entry, cluster: Entry) {
  edit line = @bytes[@size..@size + max_line_bytes]
  line[..6].copy_from("entry ")
  end = decimal.write(edit line, 6, entry)
  @size += end_line(edit line, end, cluster)
}

pub inline fn Page.add_link(edit self, link: Link, cluster: Entry) {
  edit line = @bytes[@size..@size + max_line_bytes]
  line[..5].copy_from("link ")
  end = put_link(edit line, 5, link)
  @size += end_line(edit line, end, cluster)
}

// Writes a link as a line of input.
pub fn write_link<E>(link: Link, add: fn([u8]) fails E) {
  var line = [u8(0); max_line_bytes]
  end = put_link(edit line, 0, link)
  line[end] = '\n'
  add(line[..end + 1])
}

// These two write at `at`, and return where they ended.
inline fn put_link(edit line: [u8], at: Size, link: Link) -> Size {
  gap = decimal.write(edit line, at, link.first)
  line[gap] = ' '
  decimal.write(edit line, gap + 1, link.second)
}

inline fn end_line(edit line: [u8], at: Size, cluster: Entry) -> Size {
  line[at..at + 9].copy_from(" cluster ")
  end = decimal.write(edit line, at + 9, cluster)
  line[end] = '\n'
  end + 1
}
