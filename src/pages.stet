// Makes the text of answers and links.
import ./balance { Balance }
import ./decimal
import ./first_round { Section }
import ./parts { Part }
import ./rows { Entry, Link }

// Writing a line may overwrite this many bytes, which is more than the longest line has.
const line_room = 96

spec fn entry_line(entry: Entry, cluster: Entry) -> [u8] {
  "entry " + signed_decimal(entry) + ending(cluster)
}

spec fn link_line(link: Link, cluster: Entry) -> [u8] {
  "link " + link_text(link) + ending(cluster)
}

spec fn link_text(link: Link) -> [u8] {
  signed_decimal(link.first) + " " + signed_decimal(link.second)
}

spec fn ending(cluster: Entry) -> [u8] { " cluster " + signed_decimal(cluster) + "\n" }

// The line for a record of a part.
spec fn line_of(section: Section, part: Part, offset: u32) -> [u8] {
  match section {
    :entries => entry_line(part.field_at(offset, 0), part.field_at(offset, 1))
    :links => link_line(
      Link { first: part.field_at(offset, 1), second: part.field_at(offset, 2) },
      part.field_at(offset, 0),
    )
  }
}

// Some lines of an answer. The balance is of all that it has ever had.
pub type Page { bytes: List<u8>, size: Size = 0, pub readonly balance: Balance = Balance() }
  claim @size <= @bytes.size

spec fn Page.text(self) -> [u8] { @bytes[..@size] }

// It has room for at least one line.
pub fn Page.new(size: Size) -> Page { Page { bytes: List.filled(max(size, line_room), 0) } }

pub fn Page.is_full(self) -> Bool { @size + line_room > @bytes.size }

// Writes the lines, and empties the page.
pub fn Page.turn<E>(edit self, add: fn([u8]) fails E) {
  add(@bytes[..@size])
  @size = 0
}

// Adds a line for each of these records of a part, while they fit. Returns how many did.
pub fn Page.fill(edit self, section: Section, part: Part, offsets: [u32]) -> Size {
  claim result == offsets.size or (result < offsets.size and @is_full())
  claim @text()
    == (old self).text() + offsets[..result].flat_map(offset => line_of(section, part, offset))

  match section {
    :entries => fill_with(edit @bytes, edit @size, edit @balance, :entries, part, offsets)
    :links => fill_with(edit @bytes, edit @size, edit @balance, :links, part, offsets)
  }
}

// A line's cluster is often the same as the line before's, and then the rest of the line is copied.
inline fn fill_with(
  edit text: [u8],
  edit size: Size,
  edit balance: Balance,
  section: Section,
  part: Part,
  offsets: [u32],
) -> Size {
  proved require size <= text.size
  claim result <= offsets.size and size <= text.size
  claim result == offsets.size or size + line_room > text.size
  claim text[..size]
    == (old text)[..old size] + offsets[..result].flat_map(offset => line_of(section, part, offset))

  var at = size, count: Size = 0
  var latest: Entry = 0, ending_start = 0, ending_size = 0
  while count < offsets.size and at + line_room <= text.size {
    invariant count == 0
      or (0 <= ending_start
        and ending_start + ending_size <= at
        and 0 <= ending_size <= 32
        and text[ending_start..ending_start + ending_size] == ending(latest))

    spec before = text[..at]
    edit line = text[at..at + line_room]
    (middle, cluster) = start_line(edit line, edit balance, section, part, offsets[count])
    if cluster == latest and count > 0 {
      text.copy32(ending_start, at + middle)
    } else {
      ending_size = end_line(edit line, middle, cluster) - middle
      (latest, ending_start) = (cluster, at + middle)
    }

    prove text[..at + middle + ending_size] == before + line_of(section, part, offsets[count])
    at += middle + ending_size
    count += 1
  }

  size = at
  count
}

// Returns where it ended, and the line's cluster.
inline fn start_line(
  edit line: [u8],
  edit balance: Balance,
  section: Section,
  part: Part,
  offset: u32,
) -> (Size, Entry) {
  claim result.0 <= 46 and result.0 <= line.size
  claim line[..result.0] + ending(result.1) == line_of(section, part, offset)

  match section {
    :entries => {
      record = part.record<2>(offset)
      balance.add_entry(record[0], record[1])
      (start_entry(edit line, record[0]), record[1])
    }
    :links => {
      record = part.record<3>(offset)
      balance.add_link(record[0])
      (start_link(edit line, Link { first: record[1], second: record[2] }), record[0])
    }
  }
}

// Writes what's on the page, and then the lines for these records.
pub fn Page.write_with<E>(
  edit self,
  section: Section,
  part: Part,
  offsets: [u32],
  add: fn([u8]) fails E,
) {
  var rest = offsets
  loop {
    rest = rest[@fill(section, part, rest)..]
    @turn(add)
    if rest.is_empty() { return }
  }
}

pub inline fn Page.add_entry(edit self, entry: Entry, cluster: Entry) {
  claim @text() == (old self).text() + entry_line(entry, cluster)

  edit line = @bytes[@size..@size + line_room]
  end = start_entry(edit line, entry)
  @size += end_line(edit line, end, cluster)
  @balance.add_entry(entry, cluster)
}

pub inline fn Page.add_link(edit self, link: Link, cluster: Entry) {
  claim @text() == (old self).text() + link_line(link, cluster)

  edit line = @bytes[@size..@size + line_room]
  end = start_link(edit line, link)
  @size += end_line(edit line, end, cluster)
  @balance.add_link(cluster)
}

pub inline fn Page.add_chain_entry(edit self, entry: Entry) {
  claim @text() == (old self).text() + "entry " + signed_decimal(entry) + "\n"

  edit line = @bytes[@size..@size + line_room]
  end = start_entry(edit line, entry)
  line[end] = '\n'
  @size += end + 1
}

pub inline fn Page.add_chain_link(edit self, link: Link, line_number: u64) {
  claim @text()
    == (old self).text() + "link " + link_text(link) + " line " + signed_decimal(line_number) + "\n"

  edit line = @bytes[@size..@size + line_room]
  middle = start_link(edit line, link)
  line[middle..middle + 6].copy_from(" line ")
  end = decimal.write(edit line, middle + 6, line_number)
  line[end] = '\n'
  @size += end + 1
}

// Writes a link as a line of input.
pub fn write_link<E>(link: Link, add: fn([u8]) fails E) {
  var line = [u8(0); line_room]
  end = put_link(edit line, 0, link)
  line[end] = '\n'
  add(line[..end + 1])
}

// These write a piece of a line, and return where they ended.
inline fn start_entry(edit line: [u8], entry: Entry) -> Size {
  claim result <= min(26, line.size) and line[..result] == "entry " + signed_decimal(entry)

  line[..8].copy_from("entry   ")  // A whole word is the quickest to write.
  decimal.write(edit line, 6, entry)
}

inline fn start_link(edit line: [u8], link: Link) -> Size {
  claim result <= min(46, line.size) and line[..result] == "link " + link_text(link)

  line[..8].copy_from("link    ")
  put_link(edit line, 5, link)
}

inline fn put_link(edit line: [u8], at: Size, link: Link) -> Size {
  claim result <= min(at + 41, line.size) and line[..result] == (old line)[..at] + link_text(link)

  gap = decimal.write(edit line, at, link.first)
  line[gap] = ' '
  decimal.write(edit line, gap + 1, link.second)
}

inline fn end_line(edit line: [u8], at: Size, cluster: Entry) -> Size {
  claim at < result <= min(at + 30, line.size)
    and line[..result] == (old line)[..at] + ending(cluster)

  line[at..at + 9].copy_from(" cluster ")
  end = decimal.write(edit line, at + 9, cluster)
  line[end] = '\n'
  end + 1
}
