// Finds the clusters of a graph that fits in memory.
import ./answers { has_entry, is_answer }
import ./budget
import ./radix
import ./rows { Entry, Row }
import ./tapes { Tape, TapeWriter, Workspace }
import ./union_find { UnionFind }

// Takes edges, each of which joins its key and its value. Returns a label for each of their
// entries, in order. Where links form a loop, it keeps those with the lowest entries.
pub fn label_entries(take edges: List<Row>, workspace: Workspace) -> Tape {
  radix.sort_distinct(edit edges)
  for edit edge in edges { edge = edge.flipped() }
  radix.sort_distinct(edit edges)
  tape = Tape.of(edges, workspace)
  edges = []
  label_tape(tape, workspace)
}

// Does the same for edges on a tape, and keeps the earliest. It reads them twice, so that it only
// has to hold their entries.
pub fn label_tape(take edges: Tape, workspace: Workspace) -> Tape {
  require edges.row_count <= budget.max_sort_rows

  var found = UnionFind(all_entries(edit edges))
  edges.each(edge => found.join(edge))
  write_labels(found, workspace)
}

fn all_entries(edit edges: Tape) -> List<Entry> {
  var entries = List<Entry>()
  entries.reserve_exact(2 * edges.row_count)
  edges.each(edge => entries.extend([edge.key, edge.value]))
  edges.rewind()
  entries
}

fn write_labels(take found: UnionFind, workspace: Workspace) -> Tape {
  // Its entries are all in its edges if their tape read the same both times, which is only tested.
  claim if succeeds and every entry in old found.entries { has_entry(old found.edges, entry) } {
    is_answer(old found.edges, result.written)
  } by {
    union_find.labels_are_the_answer(old found)
  }

  claim if succeeds { result.written.map(label => label.key) == old found.entries }

  var labels = TapeWriter(workspace)
  for position in 0..found.entries.size {
    invariant labels.written == found.labels()[..position]

    labels.push(found.label(u32(position)))
  }

  labels.finish()
}
