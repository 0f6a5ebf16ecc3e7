part of answers

proof fn by_chain(edges: [Row], chain: Chain, from: Entry, to: Entry) {
  require leads(edges, chain.entries, from, to)
  claim are_joined(edges, from, to)
}

pub proof fn joins_itself(edges: [Row], entry: Entry) {
  claim are_joined(edges, entry, entry)

  by_chain(edges, Chain { entries: [entry] }, entry, entry)
}

pub proof fn edge_joins(edges: [Row], one: Entry, other: Entry) {
  require are_linked(edges, one, other)
  claim are_joined(edges, one, other)

  by_chain(edges, Chain { entries: [one, other] }, one, other)
}

pub proof fn joins_back(edges: [Row], one: Entry, other: Entry) {
  require are_joined(edges, one, other)
  claim are_joined(edges, other, one)

  prove every chain: Chain {
    if leads(edges, chain.entries, one, other) { are_joined(edges, other, one) }
  } by {
    by_chain(edges, Chain { entries: chain.entries.reversed() }, other, one)
  }
}

pub proof fn joins_through(edges: [Row], one: Entry, middle: Entry, other: Entry) {
  require are_joined(edges, one, middle), are_joined(edges, middle, other)
  claim are_joined(edges, one, other)

  prove every first: Chain {
    every second: Chain {
      if leads(edges, first.entries, one, middle) and leads(edges, second.entries, middle, other) {
        are_joined(edges, one, other)
      }
    }
  } by {
    by_chain(edges, Chain { entries: first.entries + second.entries[1..] }, one, other)
  }
}

// Whatever is the same at both ends of every edge is the same along a chain.
proof fn same_along_chains(edges: [Row], name_of: fn(Entry) -> Entry, one: Entry, other: Entry) {
  require every edge in edges { name_of(edge.key) == name_of(edge.value) }
  require are_joined(edges, one, other)
  claim name_of(one) == name_of(other)

  prove every chain: Chain {
    if leads(edges, chain.entries, one, other) { name_of(one) == name_of(other) }
  } by {
    prove every i in 0..chain.entries.size { name_of(chain.entries[i]) == name_of(one) }
  }
}

pub proof fn more_edges_join_too(fewer: [Row], more: [Row]) {
  require every edge in fewer { more.has(edge) }
  claim every one: Entry {
    every other: Entry {
      if are_joined(fewer, one, other) { are_joined(more, one, other) }
    }
  }
}

// Some of the edges, which the labels list, join each entry to its name. No edge is between two
// clusters. Then the clusters are right.
pub proof fn spanning_edges_show_the_answer(edges: [Row], labels: [Row], spanning: [Row]) {
  require lists_each_once(edges, labels), names_are_lowest(labels)
  require every edge in spanning { edges.has(edge) and is_listed(edge, labels) }
  require every label in labels { are_joined(spanning, label.key, label.value) }
  require every label in labels {
    label.key == label.value or any edge in spanning {
      edge.link == label.link and are_joined(spanning, edge.key, label.key)
    }
  }

  require every edge in edges {
    every one in labels {
      every other in labels {
        if one.key == edge.key and other.key == edge.value { one.value == other.value }
      }
    }
  }

  claim is_answer(edges, labels)

  more_edges_join_too(spanning, edges)
  more_edges_join_too(spanning, listed_edges(edges, labels))
  prove every one in labels {
    every other in labels {
      (one.value == other.value) == are_joined(edges, one.key, other.key)
    }
  } by {
    if one.value == other.value {
      joins_back(edges, other.key, other.value)
      joins_through(edges, one.key, one.value, other.key)
    }

    if are_joined(edges, one.key, other.key) {
      same_along_chains(edges, entry => name_in(labels, entry), one.key, other.key)
    }
  }

  prove links_hold_together(edges, labels)
}

spec fn name_in(labels: [Row], entry: Entry) -> Entry {
  labels.first_where(label => label.key == entry)?.value else entry
}
