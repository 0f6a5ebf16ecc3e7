// Shrinks the graph until it fits in memory, finishes there, and unwinds the rounds.
import ./finish
import ./rounds
import ./rows { Link }
import ./sorter { Sorter }
import ./tapes { Tape, Workspace }

pub type Progress =
  | shrank(round: Size, links: Size, attached: Size)
  | finishing(links: Size)
  | unwound(round: Size, entries: Size)

pub type Graph { workspace: Workspace, edges: Sorter }

pub fn Graph.new(workspace: Workspace) -> Graph { Graph { workspace, edges: Sorter(workspace) } }

pub inline fn Graph.add(edit self, link: Link) {
  @edges.push(rows.edge(link.first, link.second, link))
}

// Returns a label for each entry, in order.
pub fn Graph.label_entries(take self, report: fn(Progress)) -> Tape {
  var edges = take @edges, members_by_round = List<Tape>()
  while not edges.fits_in_memory() {
    rounds.Round { edge_count, members, remaining } = rounds.shrink(edges.finish(), @workspace)
    report(:shrank(members_by_round.size + 1, edge_count, members.row_count))
    members_by_round.push(members)
    edges = remaining
  }

  remainder = edges.into_unsorted()
  report(:finishing(remainder.size))
  var labels = finish.label_entries(remainder, @workspace)

  while members_by_round.pop() is some(members) {
    labels = rounds.unwind(members, labels, @workspace)
    report(:unwound(members_by_round.size + 1, labels.row_count))
  }

  labels
}
