// Writes answers and links as text.
import io
import ./decimal
import ./rows { Entry, Link }
import ./sorter
import ./tapes { Tape, Workspace }

// Lines are gathered this many at a time, so that they're written in large pieces.
const page_lines = 1024

// Writing a line may overwrite this many bytes.
const max_line_bytes = 96

pub data Totals { entries: Size, clusters: Size, links: Size }

// Lists every entry in order, and then the connecting links by cluster.
pub fn write_answer(
  take labels: Tape,
  workspace: Workspace,
  add: fn([u8]) fails io.Error,
) -> Totals {
  var totals = Totals { entries: labels.row_count, clusters: 0, links: 0 }, page = Page(page_lines)
  labels.each(label => {
    if page.is_full() { page.turn(add) }
    page.add_entry(label.key, label.value)
    if label.key == label.value { totals.clusters += 1 }
  })

  labels.rewind()
  sorter.by_value(labels, workspace).each(row => {
    if row.key != row.value {
      if page.is_full() { page.turn(add) }
      page.add_link(row.link, row.key)
      totals.links += 1
    }
  })

  page.turn(add)
  totals
}

// Some lines of an answer.
pub type Page { bytes: List<u8>, size: Size = 0 }

// It has room for at least this many lines.
pub fn Page.new(line_count: Size) -> Page {
  Page { bytes: List.filled(line_count * max_line_bytes, 0) }
}

fn Page.is_full(self) -> Bool { @size + max_line_bytes > @bytes.size }

// Writes the lines, and empties the page.
pub fn Page.turn(edit self, add: fn([u8]) fails io.Error) {
  add(@bytes[..@size])
  @size = 0
}

pub inline fn Page.add_entry(edit self, entry: Entry, cluster: Entry) {
  edit line = @bytes[@size..@size + max_line_bytes]
  line[..6].copy_from("entry ")
  end = decimal.write(edit line, 6, entry)
  @size += end_line(edit line, end, cluster)
}

pub inline fn Page.add_link(edit self, link: Link, cluster: Entry) {
  edit line = @bytes[@size..@size + max_line_bytes]
  line[..5].copy_from("link ")
  end = put_link(edit line, 5, link)
  @size += end_line(edit line, end, cluster)
}

// Writes a link as a line of input.
pub fn write_link(link: Link, add: fn([u8]) fails io.Error) {
  var line = [u8(0); max_line_bytes]
  end = put_link(edit line, 0, link)
  line[end] = '\n'
  add(line[..end + 1])
}

// These two write at `at`, and return where they ended.
inline fn put_link(edit line: [u8], at: Size, link: Link) -> Size {
  gap = decimal.write(edit line, at, link.first)
  line[gap] = ' '
  decimal.write(edit line, gap + 1, link.second)
}

inline fn end_line(edit line: [u8], at: Size, cluster: Entry) -> Size {
  line[at..at + 9].copy_from(" cluster ")
  end = decimal.write(edit line, at + 9, cluster)
  line[end] = '\n'
  end + 1
}
