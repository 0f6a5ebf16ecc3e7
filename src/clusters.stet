// Shrinks the graph until it fits in memory, finishes there, and unwinds the rounds.
import ./batches { Batches, Source }
import ./budget { Batching }
import ./disputes { Disputes }
import ./finish
import ./first_round { Unwound }
import ./input_file { InputFile }
import ./rounds
import ./rows { Link }
import ./sorter { Runs, Sorter }
import ./tapes { Tape, TapeWriter, Workspace }

pub type Progress =
  | shrank(round: Size, links: Size, attached: Size)
  | batched(links: Size, attached: Size)
  | finishing(links: Size)
  | unwound(round: Size, entries: Size)

// It's a label for each entry, sorted by entry and also by cluster, or else what's left of a first
// round that took batches.
pub type Answer = labels(by_entry: Tape, by_cluster: Runs) | batched(Unwound)

// Only a long input is taken in batches, and only if the budget has a plan for that.
pub fn find(
  file: InputFile,
  disputes: Disputes,
  workspace: Workspace,
  batching: Batching?,
  report: fn(Progress),
) -> Answer {
  source = Source(file, disputes, batching?.head_links else 0)
  var graph = Graph(workspace)
  if batching is some(plan) and source.head.size == plan.head_links {
    batches = Batches.read(source, workspace.folder, plan)
    if batches.shared_percent() <= max_shared_percent {
      return :batched(find_in_batches(batches, workspace.folder, plan, report))
    }

    batches.each_link(link => graph.add(link))
  } else {
    source.each_link(link => graph.add(link))
  }

  var labels = graph.label_entries(report)
  by_cluster = sorter.by_value(edit labels, workspace)
  :labels(labels, by_cluster)
}

// Beyond this, as when the lines are in no order, the first round would cost more than it saves.
const max_shared_percent = 66

fn find_in_batches(
  take batches: Batches,
  folder: Path,
  plan: Batching,
  report: fn(Progress),
) -> Unwound {
  link_count = batches.link_count()
  (round, remainder) = first_round.shrink(batches, folder, plan)
  report(:batched(link_count, round.attached))

  workspace = Workspace { folder, plan: plan.later }
  if remainder.count() <= plan.finish_rows {
    report(:finishing(remainder.count()))
    var edges = TapeWriter(workspace)
    remainder.each(edge => edges.push(edge))
    return round.unwind(finish.label_tape(edges.finish(), workspace))
  }

  var graph = Graph { ..Graph(workspace), earlier_rounds: 1 }
  remainder.each(edge => graph.edges.push(edge))
  round.unwind(graph.label_entries(report))
}

pub type Graph { workspace: Workspace, edges: Sorter, earlier_rounds: Size = 0 }

pub fn Graph.new(workspace: Workspace) -> Graph { Graph { workspace, edges: Sorter(workspace) } }

pub inline fn Graph.add(edit self, link: Link) {
  @edges.push(rows.edge(link.first, link.second, link))
}

// Returns a label for each entry, in order.
pub fn Graph.label_entries(take self, report: fn(Progress)) -> Tape {
  var edges = take @edges, members_by_round = List<Tape>()
  while not edges.fits_in_memory() {
    rounds.Round { edge_count, members, remaining } = rounds.shrink(edges.finish(), @workspace)
    report(:shrank(@earlier_rounds + members_by_round.size + 1, edge_count, members.row_count))
    members_by_round.push(members)
    edges = remaining
  }

  remainder = edges.into_unsorted()
  report(:finishing(remainder.size))
  var labels = finish.label_entries(remainder, @workspace)

  while members_by_round.pop() is some(members) {
    labels = rounds.unwind(members, labels, @workspace)
    report(:unwound(@earlier_rounds + members_by_round.size + 1, labels.row_count))
  }

  labels
}
