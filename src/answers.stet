// What SPEC.md says of an answer, in terms for claims. None of this runs.
//
// A graph is a list of edges, each of which joins its key and its value.
part proofs/answers

import ./rows { Entry, Row }

pub spec fn are_linked(edges: [Row], one: Entry, other: Entry) -> Bool {
  any edge in edges {
    (edge.key == one and edge.value == other) or (edge.key == other and edge.value == one)
  }
}

pub spec data Chain { entries: List<Entry> }

spec fn leads(edges: [Row], chain: [Entry], from: Entry, to: Entry) -> Bool {
  chain.size > 0
    and chain[0] == from
    and chain[chain.size - 1] == to
    and every i in 1..chain.size { are_linked(edges, chain[i - 1], chain[i]) }
}

// A chain of these edges joins the two entries, or they're the same.
pub spec fn are_joined(edges: [Row], one: Entry, other: Entry) -> Bool {
  opaque

  any chain: Chain { leads(edges, chain.entries, one, other) }
}

pub spec fn has_entry(edges: [Row], entry: Entry) -> Bool {
  any edge in edges { edge.key == entry or edge.value == entry }
}

// NOTES.md's rules 1 to 4. The labels may be in any order.
pub spec fn is_answer(edges: [Row], labels: [Row]) -> Bool {
  opaque

  clusters_are_chains(edges, labels)
    and lists_each_once(edges, labels)
    and names_are_lowest(labels)
    and links_hold_together(edges, labels)
}

// 1. Two entries share a cluster exactly when a chain of links joins them.
spec fn clusters_are_chains(edges: [Row], labels: [Row]) -> Bool {
  every one in labels {
    every other in labels {
      (one.value == other.value) == are_joined(edges, one.key, other.key)
    }
  }
}

// 2. Every entry is listed once, and no other is.
pub spec fn lists_each_once(edges: [Row], labels: [Row]) -> Bool {
  (every j in 0..labels.size {
    every i in 0..j { labels[i].key != labels[j].key }
  })
    and (every label in labels { has_entry(edges, label.key) })
    and every edge in edges {
      (any label in labels { label.key == edge.key })
        and any label in labels { label.key == edge.value }
    }
}

// 3. A cluster is named for one of its entries, and has none that's lower.
pub spec fn names_are_lowest(labels: [Row]) -> Bool {
  every label in labels {
    label.value <= label.key
      and any name in labels { name.key == label.value and name.value == label.value }
  }
}

// 4. Every entry but a cluster's name lists one link, so a cluster has one fewer links than
//    entries.
// Each is a real link of that cluster, and those that are listed join every entry to its name.
spec fn links_hold_together(edges: [Row], labels: [Row]) -> Bool {
  every label in labels {
    are_joined(listed_edges(edges, labels), label.key, label.value)
      and lists_a_real_link(edges, label)
  }
}

spec fn lists_a_real_link(edges: [Row], label: Row) -> Bool {
  label.key == label.value or any edge in edges {
    edge.link == label.link and are_joined(edges, edge.key, label.key)
  }
}

spec fn listed_edges(edges: [Row], labels: [Row]) -> [Row] {
  edges.filter(edge => is_listed(edge, labels))
}

pub spec fn is_listed(edge: Row, labels: [Row]) -> Bool {
  any label in labels { label.key != label.value and label.link == edge.link }
}
