// Writes answers and links as text.
import io
import ./bins { Bins }
import ./budget { Batching }
import ./decimal
import ./first_round { Section }
import ./parts { Part }
import ./rows { Entry, Link }
import ./sorter
import ./tapes { Tape, Workspace }

// Lines are gathered this many at a time, so that they're written in large pieces.
const page_lines = 1024

// Writing a line may overwrite this many bytes.
const max_line_bytes = 96

pub data Totals { entries: Size = 0, links: Size = 0 }

// Lists every entry in order, and then the connecting links by cluster.
pub fn write_answer(
  take labels: Tape,
  workspace: Workspace,
  add: fn([u8]) fails io.Error,
) -> Totals {
  var totals = Totals { entries: labels.row_count }, page = Page(page_lines)
  labels.each(label => {
    if page.is_full() { page.turn(add) }
    page.add_entry(label.key, label.value)
  })

  labels.rewind()
  sorter.by_value(labels, workspace).each(row => {
    if row.key != row.value {
      if page.is_full() { page.turn(add) }
      page.add_link(row.link, row.key)
      totals.links += 1
    }
  })

  page.turn(add)
  totals
}

// Lists one section of a long input's answer, and returns how many lines it had.
pub fn write_section(
  section: Section,
  take bins: Bins,
  plan: Batching,
  add: fn([u8]) fails io.Error,
) -> Size {
  var group = List<Part>(), pages = List.filled(plan.lane_count, Page(plan.page_lines))
  var line_count: Size = 0
  for bin in 0..bins.count() {
    bins.each_part(bin, (take part, _) => {
      line_count += part.order.size
      group.push(part)
      if group.size == plan.lane_count { write_group(section, edit group, edit pages, plan, add) }
    })
  }

  write_group(section, edit group, edit pages, plan, add)
  line_count
}

// Sorts and lists the parts on all cores, and empties the group.
fn write_group(
  section: Section,
  edit group: List<Part>,
  edit pages: [Page],
  plan: Batching,
  add: fn([u8]) fails io.Error,
) {
  group.parallel_each((_, edit part) => part.sort())

  var starts = List<(Size, Size)>()
  for i, part in group {
    for start in 0..part.order.size by plan.page_lines { starts.push((i, start)) }
  }

  for wave in starts.chunks(pages.size) {
    pages[..wave.size].parallel_each((i, edit page) => {
      part = group[wave[i].0]
      page.fill(section, part, part.order[wave[i].1..].first_items(plan.page_lines))
    })

    for edit page in pages[..wave.size] { page.turn(add) }
  }

  group.clear()
}

fn Page.fill(edit self, section: Section, part: Part, offsets: [u32]) {
  match section {
    :entries => for offset in offsets { @add_entry(part.field(offset, 0), part.field(offset, 1)) }
    :links => for offset in offsets {
      link = Link { first: part.field(offset, 1), second: part.field(offset, 2) }
      @add_link(link, part.field(offset, 0))
    }
  }
}

// Some lines of an answer.
pub type Page { bytes: List<u8>, size: Size = 0 }

// It has room for at least this many lines.
pub fn Page.new(line_count: Size) -> Page {
  Page { bytes: List.filled(line_count * max_line_bytes, 0) }
}

fn Page.is_full(self) -> Bool { @size + max_line_bytes > @bytes.size }

// Writes the lines, and empties the page.
pub fn Page.turn(edit self, add: fn([u8]) fails io.Error) {
  add(@bytes[..@size])
  @size = 0
}

pub inline fn Page.add_entry(edit self, entry: Entry, cluster: Entry) {
  edit line = @bytes[@size..@size + max_line_bytes]
  line[..6].copy_from("entry ")
  end = decimal.write(edit line, 6, entry)
  @size += end_line(edit line, end, cluster)
}

pub inline fn Page.add_link(edit self, link: Link, cluster: Entry) {
  edit line = @bytes[@size..@size + max_line_bytes]
  line[..5].copy_from("link ")
  end = put_link(edit line, 5, link)
  @size += end_line(edit line, end, cluster)
}

// Writes a link as a line of input.
pub fn write_link<E>(link: Link, add: fn([u8]) fails E) {
  var line = [u8(0); max_line_bytes]
  end = put_link(edit line, 0, link)
  line[end] = '\n'
  add(line[..end + 1])
}

// These two write at `at`, and return where they ended.
inline fn put_link(edit line: [u8], at: Size, link: Link) -> Size {
  gap = decimal.write(edit line, at, link.first)
  line[gap] = ' '
  decimal.write(edit line, gap + 1, link.second)
}

inline fn end_line(edit line: [u8], at: Size, cluster: Entry) -> Size {
  line[at..at + 9].copy_from(" cluster ")
  end = decimal.write(edit line, at + 9, cluster)
  line[end] = '\n'
  end + 1
}
