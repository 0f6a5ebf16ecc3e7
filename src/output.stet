// Writes answers and links as text.
import io
import ./rows { Entry, Link }
import ./sorter
import ./tapes { Tape, TapeError, Workspace }

const piece_bytes = 1 << 16

pub data Totals { entries: Size, clusters: Size, links: Size }

// Lists every entry in order, and then the connecting links by cluster.
pub fn write_answer(
  take labels: Tape,
  workspace: Workspace,
  add: fn([u8]) fails io.Error,
) -> Totals {
  var totals = Totals { entries: labels.row_count, clusters: 0, links: 0 }, text = List<u8>()
  labels.each(label => {
    text.extend("entry ")
    put_entry(edit text, label.key)
    end_line(edit text, label.value, add)
    if label.key == label.value { totals.clusters += 1 }
  })

  labels.rewind()
  sorter.by_value(labels, workspace).each(row => {
    if row.key != row.value {
      text.extend("link ")
      put_link(edit text, row.link)
      end_line(edit text, row.key, add)
      totals.links += 1
    }
  })

  add(text)
  totals
}

inline fn end_line(edit text: List<u8>, cluster: Entry, add: fn([u8]) fails io.Error) {
  text.extend(" cluster ")
  put_entry(edit text, cluster)
  text.push('\n')
  if text.size >= piece_bytes {
    add(text)
    text.clear()
  }
}

// Writes a link as a line of input.
pub fn write_link(link: Link, add: fn([u8]) fails io.Error) {
  var line = List<u8>()
  put_link(edit line, link)
  line.push('\n')
  add(line)
}

fn put_link(edit text: List<u8>, link: Link) {
  put_entry(edit text, link.first)
  text.push(' ')
  put_entry(edit text, link.second)
}

fn put_entry(edit text: List<u8>, entry: Entry) {
  if Int.of(entry) is some(number) {
    text.extend_number(number, 10)
  } else {
    text.extend("{entry}")
  }
}
