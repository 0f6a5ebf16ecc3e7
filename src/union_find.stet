// Joins entries into clusters in memory, an edge at a time.
part proofs/union_find

import sorted/numbers
import ./answers { are_joined, has_entry, is_answer }
import ./rows { Entry, Link, Row }

// Each position leads to a lower one of its set, or to itself. Positions are in the same order as
// entries, so a set's smallest member is the cluster's name. Any other stopped being the smallest
// of a set just once, by one link.
pub type UnionFind {
  pub readonly entries: List<Entry>,
  sets: List<u32>,
  joined_by: List<Link>,
  pub readonly edges: ProofOnly<List<Row>> = proof_only([]),  // All that it's been given.
  spanning: ProofOnly<List<Row>> = proof_only([]),  // Those that joined two sets.
  smallest: ProofOnly<List<u32>>,  // Where each position leads in the end.
}
  claim rise(@entries) and @sets.size == @entries.size and @joined_by.size == @entries.size
  claim lead_to(@sets, @smallest)
  claim stay_within_sets(@edges, @entries, @smallest)
  claim every edge in @spanning { @edges.has(edge) }
  claim span_the_sets(@spanning, @entries, @smallest, @joined_by)

// The entries may come in any order, and more than once.
pub fn UnionFind.new(take entries: List<Entry>) -> UnionFind {
  claim result.edges.is_empty()
  claim every entry in result.entries { (old entries).has(entry) }
  claim every entry in old entries { result.entries.has(entry) }

  numbers.sort_u64s(edit entries)
  entries.dedup()
  entries.shrink_to_fit()
  sets = List.filled_by(entries.size, position => u32(position))
  joined_by = List.filled(entries.size, Link { first: 0, second: 0 })
  prove every entry in entries { are_joined([], entry, entry) } by {
    answers.joins_itself([], entry)
  }

  UnionFind { entries, smallest: proof_only(sets), sets, joined_by }
}

// It has to have both of the edge's entries.
pub inline fn UnionFind.join(edit self, edge: Row) {
  claim @edges == old @edges + [edge] and @entries == old @entries

  (one, other) = positions_of(@entries, edge.key, edge.value)
  if @entries[one] != edge.key or @entries[other] != edge.value {
    panic("an edge has an unknown entry")
  }

  first = smallest_in_set(edit @sets, one, @smallest)
  second = smallest_in_set(edit @sets, other, @smallest)
  @edges = proof_only(@edges + [edge])
  if first != second {
    (lower, higher) = (min(first, second), max(first, second))
    proof merging_spans(@spanning, @entries, @smallest, @joined_by, edge, one, other)
    @sets[higher] = lower
    @joined_by[higher] = edge.link
    @spanning = proof_only(@spanning + [edge])
    @smallest = proof_only(merged(@smallest, lower, higher))
  }
}

// A label for each entry, in order.
pub spec fn UnionFind.labels(self) -> [Row] {
  opaque

  claim result.size == @entries.size
  claim every position in 0..@entries.size {
    result[position]
      == label_of(@entries[position], @entries[@smallest[position]], @joined_by[position])
  }

  range_list(0, @entries.size).map(
    position => label_of(@entries[position], @entries[@smallest[position]], @joined_by[position])
  )
}

pub inline fn UnionFind.label(edit self, position: u32) -> Row {
  claim position < @entries.size
    and result == @labels()[position]
    and result.key == @entries[position]
  claim @labels() == (old self).labels() and @entries == old @entries and @edges == old @edges

  name = @entries[smallest_in_set(edit @sets, position, @smallest)]
  label_of(@entries[position], name, @joined_by[position])
}

inline fn label_of(entry: Entry, name: Entry, link: Link) -> Row {
  if name == entry { rows.name_label(entry) } else { Row { key: entry, value: name, link } }
}

// Once each of its entries has been in an edge, the labels keep all four rules.
pub proof fn labels_are_the_answer(found: UnionFind) {
  require every entry in found.entries { has_entry(found.edges, entry) }
  claim is_answer(found.edges, found.labels())

  spec labels = found.labels()

  answers.spanning_edges_show_the_answer(found.edges, labels, found.spanning)
}

// Two binary searches, side by side and without branches, so that their waits for memory overlap.
fn positions_of(entries: [Entry], one: Entry, other: Entry) -> (u32, u32) {
  proved require rise(entries)
  claim every i in 0..entries.size {
    (entries[i] != one or result.0 == i) and (entries[i] != other or result.1 == i)
  }

  var first = 0, second = 0, size = entries.size
  while size > 1 {
    invariant every i in 0..entries.size {
      (entries[i] != one or first <= i < first + size)
        and (entries[i] != other or second <= i < second + size)
    }

    half = size / 2
    first += half * Int(entries[first + half] <= one)
    second += half * Int(entries[second + half] <= other)
    size -= half
  }

  (u32(first), u32(second))
}

// It halves the path as it goes, so that long ones aren't climbed again and again.
fn smallest_in_set(edit sets: [u32], start: u32, smallest: ProofOnly<List<u32>>) -> u32 {
  proved require lead_to(sets, smallest)
  claim lead_to(sets, smallest) and start < sets.size and result == smallest[start]

  var position = start
  while sets[position] != position {
    invariant lead_to(sets, smallest) and (position < sets.size) == (start < sets.size)

    sets[position] = sets[sets[position]]
    position = sets[position]
  }

  position
}
