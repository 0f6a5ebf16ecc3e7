// Finds the clusters of a graph that fits in memory.
import sorted/numbers
import ./budget
import ./radix
import ./rows { Entry, Row }
import ./tapes { Tape, TapeWriter, Workspace }

// Takes edges, each of which joins its key and its value. Returns a label for each of their
// entries, in order.
pub fn label_entries(take edges: List<Row>, workspace: Workspace) -> Tape {
  require edges.size <= budget.max_sort_rows

  entries = distinct_entries(edges)
  replace_keys_with_positions(edit edges, entries)
  for edit edge in edges { edge = edge.flipped() }
  replace_keys_with_positions(edit edges, entries)

  var sets = keep_connecting(edit edges, entries.size)
  radix.sort_distinct(edit edges)

  // Positions are in the same order as entries, so a set's smallest member is the cluster's name.
  var labels = TapeWriter(workspace), next_edge = 0
  for position, entry in entries {
    name = entries[smallest_in_set(edit sets, u32(position))]
    if name == entry {
      labels.push(rows.name_label(entry))
    } else {
      labels.push(Row { key: entry, value: name, link: edges[next_edge].link })
      next_edge += 1
    }
  }

  labels.finish()
}

fn distinct_entries(edges: [Row]) -> List<Entry> {
  var entries = List<Entry>()
  entries.reserve_exact(2 * edges.size)
  for edge in edges { entries.extend([edge.key, edge.value]) }
  numbers.sort_u64s(edit entries)
  entries.dedup()
  entries
}

// Sorting and scanning is several times as fast as searching for each key.
fn replace_keys_with_positions(edit edges: List<Row>, entries: [Entry]) {
  radix.sort_distinct(edit edges)
  var position = 0
  for edit edge in edges {
    while entries[position] != edge.key { position += 1 }
    edge.key = u64(position)
  }
}

// Keeps only the edges that join two sets. Each is keyed by the higher of the two sets' smallest
// members, so every position that isn't the smallest in its set ends up as the key of just one.
// Returns a union-find, in which each position leads to a lower one of its set, or to itself.
fn keep_connecting(edit edges: List<Row>, position_count: Size) -> List<u32> {
  var sets = List.filled_by(position_count, position => u32(position)), kept = 0
  for i in 0..edges.size {
    edge = edges[i]
    first = smallest_in_set(edit sets, u32(edge.key))
    second = smallest_in_set(edit sets, u32(edge.value))
    if first != second {
      sets[max(first, second)] = min(first, second)
      edges[kept] = Row { ..edge, key: max(first, second) }
      kept += 1
    }
  }

  edges.truncate(kept)
  sets
}

// It halves the path as it goes, so that long ones aren't climbed again and again.
fn smallest_in_set(edit sets: [u32], start: u32) -> u32 {
  var position = start
  while sets[position] != position {
    sets[position] = sets[sets[position]]
    position = sets[position]
  }

  position
}
