part of union_find

spec fn rise(entries: [Entry]) -> Bool {
  every j in 0..entries.size {
    every i in 0..j { entries[i] < entries[j] }
  }
}

spec fn lead_to(sets: [u32], smallest: [u32]) -> Bool {
  smallest.size == sets.size and are_smallest(smallest) and every p in 0..sets.size {
    sets[p] <= p and smallest[sets[p]] == smallest[p] and (sets[p] == p) == (smallest[p] == p)
  }
}

spec fn are_smallest(smallest: [u32]) -> Bool {
  every p in 0..smallest.size { smallest[p] <= p and smallest[smallest[p]] == smallest[p] }
}

spec fn stay_within_sets(edges: [Row], entries: [Entry], smallest: [u32]) -> Bool {
  smallest.size == entries.size and every edge in edges {
    any i in 0..entries.size {
      any j in 0..entries.size {
        entries[i] == edge.key and entries[j] == edge.value and smallest[i] == smallest[j]
      }
    }
  }
}

// The edges join each entry to the smallest of its set, and they're the ones that `joined_by` has.
spec fn span_the_sets(
  spanning: [Row],
  entries: [Entry],
  smallest: [u32],
  joined_by: [Link],
) -> Bool {
  smallest.size == entries.size
    and joined_by.size == entries.size
    and are_smallest(smallest)
    and (every p in 0..entries.size { are_joined(spanning, entries[p], entries[smallest[p]]) })
    and (every edge in spanning {
      any p in 0..entries.size { smallest[p] != p and joined_by[p] == edge.link }
    })
    and every p in 0..entries.size {
      smallest[p] == p or any edge in spanning {
        edge.link == joined_by[p] and are_joined(spanning, edge.key, entries[p])
      }
    }
}

spec fn merged(smallest: [u32], lower: u32, higher: u32) -> [u32] {
  smallest.map(position => if position == higher { lower } else { position })
}

proof fn merging_spans(
  spanning: [Row],
  entries: [Entry],
  smallest: [u32],
  joined_by: [Link],
  edge: Row,
  one: u32,
  other: u32,
) {
  require span_the_sets(spanning, entries, smallest, joined_by)
  require one < entries.size, other < entries.size, smallest[one] != smallest[other]
  require entries[one] == edge.key, entries[other] == edge.value

  spec lower = min(smallest[one], smallest[other])
  spec higher = max(smallest[one], smallest[other])
  claim span_the_sets(
    spanning + [edge],
    entries,
    merged(smallest, lower, higher),
    joined_by.with_item_at(higher, edge.link),
  )

  spec more = spanning + [edge]
  spec (first, second) = (entries[smallest[one]], entries[smallest[other]])
  answers.more_edges_join_too(spanning, more)
  answers.edge_joins(more, edge.key, edge.value)
  answers.joins_through(more, edge.key, edge.value, second)
  answers.joins_back(more, edge.key, first)

  // The new edge joins the two sets' smallest entries, and through them all the rest.
  answers.joins_through(more, first, edge.key, second)
  answers.joins_back(more, first, second)
  prove every p in 0..entries.size {
    if smallest[p] == higher { are_joined(more, entries[p], entries[lower]) }
  }
}
