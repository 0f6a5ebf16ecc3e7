// The lines that --verbose and the demo print on standard error.
import ./chains
import ./clusters
import ./output { Totals }

pub fn find_progress(progress: clusters.Progress) -> Text {
  match progress {
    :shrank(round, sorted, attached) =>
      "round {round}: sorted {links(sorted)} on disk, and attached {entries(attached)}"
    :batched(sorted, attached) =>
      "round 1: sorted the ends of {links(sorted)} on disk, and attached {entries(attached)}"
    :finishing(left) => "finishing in memory with {links(left)}"
    :unwound(round, labeled) => "round {round} unwound: {entries(labeled)} labeled"
  }
}

pub fn chain_progress(progress: chains.Progress) -> Text {
  match progress {
    :sorted(count) => "sorted the ends of {links(count)} on disk"
    :searched(count, distance) => "searched {entries(count)}, up to {links(distance)} away from TO"
  }
}

pub fn summary(totals: Totals) -> Text {
  cluster_count = (totals.entries - totals.links).with_noun("cluster")
  "{entries(totals.entries)} in {cluster_count}, held together by {links(totals.links)}"
}

fn entries(count: Size) -> Text { count.with_noun("entry", "entries") }

fn links(count: Size) -> Text { count.with_noun("link") }
