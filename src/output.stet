// Writes the answer: every entry in order, and then the connecting links by cluster.
import file_changes { Writer }
import io
import ./bins { Bins, Cursor }
import ./clusters { Listing }
import ./first_round { Section }
import ./pages { Page }
import ./sorter
import ./tapes { Tape, Workspace }
import ./turns

const page_bytes = 1 << 16

// How many lines of each kind have been written.
pub data Totals { entries: Size = 0, links: Size = 0 }

// Writes from one core, since `add` can't be called on others.
pub fn write(take listing: Listing, edit totals: Totals, add: fn([u8]) fails io.Error) {
  match take listing {
    :labels(labels, workspace) => write_labels(labels, workspace, edit totals, add)
    :section(section, bins, _) => {
      var page = Page(page_bytes), cursor = Cursor(0, bins.count())
      while bins.next_sorted(edit cursor) is some(part) {
        page.write_with(section, part, part.order, add)
      }

      totals.count(section, bins)
    }
  }
}

// Writes the same from all cores.
pub fn save(take listing: Listing, edit totals: Totals, edit out: Writer) {
  match take listing {
    :labels(labels, workspace) =>
      write_labels(labels, workspace, edit totals, text => out.add(text))
    :section(section, bins, plan) => {
      turns.save_section(section, bins, plan, edit out)
      if section is :links { turns.await_sync(plan, edit out) }
      totals.count(section, bins)
    }
  }
}

fn Totals.count(edit self, section: Section, bins: Bins) {
  match section {
    :entries => @entries += bins.record_count()
    :links => @links += bins.record_count()
  }
}

fn write_labels(
  take labels: Tape,
  workspace: Workspace,
  edit totals: Totals,
  add: fn([u8]) fails io.Error,
) {
  var page = Page(page_bytes)
  labels.each(label => {
    if page.is_full() { page.turn(add) }
    page.add_entry(label.key, label.value)
    totals.entries += 1
  })

  labels.rewind()
  sorter.by_value(labels, workspace).each(row => {
    if row.key != row.value {
      if page.is_full() { page.turn(add) }
      page.add_link(row.link, row.key)
      totals.links += 1
    }
  })

  page.turn(add)
}
