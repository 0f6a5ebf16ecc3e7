// One round of shrinking the graph, and the way back.
//
// Each entry attaches to its lowest neighbor, if that's lower than itself. So a root is the lowest
// entry of its tree, and the root that's left at the end is the lowest of its cluster. A root that
// gains no child is next to a lower root afterward, and attaches in the next round. That at least
// halves the linked entries in every two rounds.
import ./roots
import ./rows { Entry, Row }
import ./sorter { Runs, Sorter }
import ./tapes { Tape, TapeWriter, Workspace }

pub data Round {
  edge_count: Size,   // How many distinct edges it began with.
  members: Tape,      // The entries that attached, in order.
  remaining: Sorter,  // The edges that still join two different roots.
}

pub fn shrink(take edges: Runs, workspace: Workspace) -> Round {
  (attachments, unused) = attach(edges, workspace)
  var members = roots.find_roots(attachments, workspace)
  edge_count = members.row_count + unused.row_count
  by_lower_end = relabel_higher_ends(unused, edit members, workspace)
  remaining = relabel_lower_ends(by_lower_end, edit members, workspace)
  Round { edge_count, members, remaining }
}

// Returns the attachments, and the edges that weren't used for one. An entry that's linked to
// itself and to nothing lower attaches to itself, so that it's remembered after its edges are gone.
fn attach(take edges: Runs, workspace: Workspace) -> (Runs, Tape) {
  var attachments = Sorter(workspace), unused = TapeWriter(workspace)
  var latest_child: Entry? = none
  edges.each(edge => {
    if latest_child == edge.key {
      unused.push(edge)
    } else {
      attachments.push(edge.flipped())  // An entry's first edge leads to its lowest neighbor.
      latest_child = edge.key
    }
  })

  (attachments.finish(), unused.finish())
}

// Returns rows whose key is an edge's lower end, and whose value is the root of its higher end.
fn relabel_higher_ends(take edges: Tape, edit members: Tape, workspace: Workspace) -> Runs {
  var by_lower_end = Sorter(workspace)
  edges.each(edge => {
    by_lower_end.push(Row {
      key: edge.value,
      value: root_of(edge.key, edit members),
      link: edge.link,
    })
  })

  members.rewind()
  by_lower_end.finish()
}

fn relabel_lower_ends(take by_lower_end: Runs, edit members: Tape, workspace: Workspace) -> Sorter {
  var remaining = Sorter(workspace)
  by_lower_end.each(row => {
    root = root_of(row.key, edit members)
    if root != row.value { remaining.push(rows.edge(root, row.value, row.link)) }
  })

  members.rewind()
  remaining
}

// The entries have to be asked for in order. One that isn't a member is a root.
inline fn root_of(entry: Entry, edit members: Tape) -> Entry {
  members.seek(entry)?.value else entry
}

// Takes a round's members, and the labels of the entries that it left linked. Returns the labels of
// all the entries that it began with.
pub fn unwind(take members: Tape, take later_labels: Tape, workspace: Workspace) -> Tape {
  var by_root = sorter.by_value(edit members, workspace), labels = Sorter(workspace)
  _ = take members  // This frees its disk space.
  var latest_name: Entry? = none
  by_root.each(row => {
    Row { key: root, value: entry, link } = row
    later_label = later_labels.seek(root)

    // A root with no later label had no edges left, so its cluster was complete.
    if later_label is none and latest_name != root {
      labels.push(rows.name_label(root))
      latest_name = root
    }

    if entry != root {
      labels.push(Row { key: entry, value: later_label?.value else root, link })
    }
  })

  later_labels.rewind()
  var all_labels = labels.finish()
  all_labels.add_tape(later_labels)
  all_labels.into_tape()
}
