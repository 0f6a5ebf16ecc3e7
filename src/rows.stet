// Entries, links, and the rows that the rounds and the search for a chain sort. The batches' round
// sorts shorter records of its own, in bins.stet.

// The number of an entry in a family tree.
pub type Entry = u64

// A link as the input gave it, with its entries in the same order.
pub data Link { first: Entry, second: Entry }

// Two entries, and the input link that they stand for. Rounds relabel `key` and `value`, but `link`
// never changes, which is why every connecting link is a real one.
//
//   Kind        key               value              link
//   edge        the higher end    the lower end      the input link that it was relabeled from
//   attachment  a parent          its child          the link that joins the two
//   member      an entry          its root           the link by which it attached
//   label       an entry          its cluster        the link by which it joined the cluster
//
// The search for a chain relabels nothing, and keeps a line number as the value.
//
//   end         one of the two    the link's line    the link
pub data Row { key: Entry, value: Entry, link: Link }

// Rows are ordered by key, and then by value. Their links play no part.
pub inline fn Row.is_before(self, other: Row) -> Bool {
  claim result == ((@key, @value) < (other.key, other.value))

  (@key < other.key) | ((@key == other.key) & (@value < other.value))
}

// Swaps the key and the value, so that the row sorts by its other entry.
pub fn Row.flipped(self) -> Row { Row { key: @value, value: @key, link: @link } }

// The edge between two entries, which may be the same one.
pub fn edge(one: Entry, other: Entry, link: Link) -> Row {
  claim result.value <= result.key and result.link == link
  claim (result.key, result.value) == (one, other) or (result.key, result.value) == (other, one)

  Row { key: max(one, other), value: min(one, other), link }
}

// The label of the entry that a cluster is named for. It never joined another, so its link is only
// a filler. That's why a cluster has one fewer connecting links than entries.
pub fn name_label(name: Entry) -> Row {
  Row { key: name, value: name, link: Link { first: name, second: name } }
}

// A link as one of its entries sees it.
pub inline fn end(entry: Entry, link: Link, line: Size) -> Row {
  proved require entry == link.first or entry == link.second

  Row { key: entry, value: u64(line), link }
}

// The same link and line, as the other entry sees them.
pub inline fn Row.far_end(self) -> Row {
  claim result.value == @value and result.link == @link
  claim if @key == @link.first or @key == @link.second {
    (@key, result.key) == (@link.first, @link.second)
      or (@key, result.key) == (@link.second, @link.first)
  }

  Row { ..self, key: if @key == @link.first { @link.second } else { @link.first } }
}
