// Finds the clusters of a graph that fits in memory.
import sorted/numbers
import ./budget
import ./radix
import ./rows { Entry, Link, Row }
import ./tapes { Tape, TapeWriter, Workspace }

// Takes edges, each of which joins its key and its value. Returns a label for each of their
// entries, in order. Where links form a loop, it keeps those with the lowest entries.
pub fn label_entries(take edges: List<Row>, workspace: Workspace) -> Tape {
  radix.sort_distinct(edit edges)
  for edit edge in edges { edge = edge.flipped() }
  radix.sort_distinct(edit edges)
  tape = Tape.of(edges, workspace)
  edges = []
  label_tape(tape, workspace)
}

// Does the same for edges on a tape, and keeps the earliest. It reads them twice, so that it only
// has to hold their entries.
pub fn label_tape(take edges: Tape, workspace: Workspace) -> Tape {
  require edges.row_count <= budget.max_sort_rows

  entries = distinct_entries(edit edges)

  // Each position leads to a lower one of its set, or to itself. Positions are in the same order as
  // entries, so a set's smallest member is the cluster's name. Any other stopped being the smallest
  // of a set just once, by one link.
  var sets = List.filled_by(entries.size, position => u32(position))
  var joined_by = List.filled(entries.size, Link { first: 0, second: 0 })
  edges.each(edge => {
    (one, other) = positions_of(entries, edge.key, edge.value)
    (first, second) = (smallest_in_set(edit sets, one), smallest_in_set(edit sets, other))
    if first != second {
      sets[max(first, second)] = min(first, second)
      joined_by[max(first, second)] = edge.link
    }
  })

  var labels = TapeWriter(workspace)
  for position, entry in entries {
    name = entries[smallest_in_set(edit sets, u32(position))]
    labels.push(
      if name == entry {
        rows.name_label(entry)
      } else {
        Row { key: entry, value: name, link: joined_by[position] }
      }
    )
  }

  labels.finish()
}

fn distinct_entries(edit edges: Tape) -> List<Entry> {
  var entries = List<Entry>()
  entries.reserve_exact(2 * edges.row_count)
  edges.each(edge => entries.extend([edge.key, edge.value]))
  edges.rewind()
  numbers.sort_u64s(edit entries)
  entries.dedup()
  entries.shrink_to_fit()
  entries
}

// Two binary searches, side by side and without branches, so that their waits for memory overlap.
fn positions_of(entries: [Entry], one: Entry, other: Entry) -> (u32, u32) {
  var first = 0, second = 0, size = entries.size
  while size > 1 {
    half = size / 2
    first += half * Int(entries[first + half] <= one)
    second += half * Int(entries[second + half] <= other)
    size -= half
  }

  (u32(first), u32(second))
}

// It halves the path as it goes, so that long ones aren't climbed again and again.
fn smallest_in_set(edit sets: [u32], start: u32) -> u32 {
  var position = start
  while sets[position] != position {
    sets[position] = sets[sets[position]]
    position = sets[position]
  }

  position
}
