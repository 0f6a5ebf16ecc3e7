// Makes the text of answers and links.
import ./decimal
import ./first_round { Section }
import ./parts { Part }
import ./rows { Entry, Link }

// Writing a line may overwrite this many bytes.
const max_line_bytes = 96

// Some lines of an answer.
pub type Page { bytes: List<u8>, size: Size = 0 }

// It has room for at least one line.
pub fn Page.new(size: Size) -> Page { Page { bytes: List.filled(max(size, max_line_bytes), 0) } }

pub fn Page.is_full(self) -> Bool { @size + max_line_bytes > @bytes.size }

// Writes the lines, and empties the page.
pub fn Page.turn<E>(edit self, add: fn([u8]) fails E) {
  add(@bytes[..@size])
  @size = 0
}

// Adds a line for each of these records of a part, while they fit. Returns how many did.
pub fn Page.fill(edit self, section: Section, part: Part, offsets: [u32]) -> Size {
  match section {
    :entries => fill_with<2>(edit @bytes, edit @size, part, offsets, (edit line, record) => {
      (start_entry(edit line, record[0]), record[1])
    })
    :links => fill_with<3>(edit @bytes, edit @size, part, offsets, (edit line, record) => {
      (start_link(edit line, Link { first: record[1], second: record[2] }), record[0])
    })
  }
}

// `start_line` returns where it ended, and the line's cluster. That's often the same as the line
// before's, and then the rest of the line is copied.
inline fn fill_with<n>(
  edit text: [u8],
  edit size: Size,
  part: Part,
  offsets: [u32],
  start_line: fn(edit [u8], [u64; n]) -> (Size, Entry),
) -> Size {
  var at = size, count: Size = 0
  var latest: Entry = 0, ending_start = 0, ending_size = 0
  while count < offsets.size and at + max_line_bytes <= text.size {
    edit line = text[at..at + max_line_bytes]
    (middle, cluster) = start_line(edit line, part.record<n>(offsets[count]))
    if cluster == latest and count > 0 {
      text.copy32(ending_start, at + middle)
    } else {
      ending_size = end_line(edit line, middle, cluster) - middle
      (latest, ending_start) = (cluster, at + middle)
    }

    at += middle + ending_size
    count += 1
  }

  size = at
  count
}

// Writes what's on the page, and then the lines for these records.
pub fn Page.write_with<E>(
  edit self,
  section: Section,
  part: Part,
  offsets: [u32],
  add: fn([u8]) fails E,
) {
  var rest = offsets
  loop {
    rest = rest[@fill(section, part, rest)..]
    @turn(add)
    if rest.is_empty() { return }
  }
}

pub inline fn Page.add_entry(edit self, entry: Entry, cluster: Entry) {
  edit line = @bytes[@size..@size + max_line_bytes]
  end = start_entry(edit line, entry)
  @size += end_line(edit line, end, cluster)
}

pub inline fn Page.add_link(edit self, link: Link, cluster: Entry) {
  edit line = @bytes[@size..@size + max_line_bytes]
  end = start_link(edit line, link)
  @size += end_line(edit line, end, cluster)
}

// Writes a link as a line of input.
pub fn write_link<E>(link: Link, add: fn([u8]) fails E) {
  var line = [u8(0); max_line_bytes]
  end = put_link(edit line, 0, link)
  line[end] = '\n'
  add(line[..end + 1])
}

// These write a piece of a line, and return where they ended.
inline fn start_entry(edit line: [u8], entry: Entry) -> Size {
  line[..8].copy_from("entry   ")  // A whole word is the quickest to write.
  decimal.write(edit line, 6, entry)
}

inline fn start_link(edit line: [u8], link: Link) -> Size {
  line[..8].copy_from("link    ")
  put_link(edit line, 5, link)
}

inline fn put_link(edit line: [u8], at: Size, link: Link) -> Size {
  gap = decimal.write(edit line, at, link.first)
  line[gap] = ' '
  decimal.write(edit line, gap + 1, link.second)
}

inline fn end_line(edit line: [u8], at: Size, cluster: Entry) -> Size {
  line[at..at + 9].copy_from(" cluster ")
  end = decimal.write(edit line, at + 9, cluster)
  line[end] = '\n'
  end + 1
}
