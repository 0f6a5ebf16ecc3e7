// The one kind of record that is sorted, in memory and on disk.

// The number of an entry in a family tree.
pub type Entry = u64

// A link as the input gave it, with its entries in the same order.
pub data Link { first: Entry, second: Entry }

// Two entries, and the input link that they stand for. Rounds relabel `key` and `value`, but `link`
// never changes, which is why every connecting link is a real one. Each stage says what its keys
// and values mean.
pub data Row { key: Entry, value: Entry, link: Link }

// Rows are ordered by key, and then by value. Their links play no part.
pub inline fn Row.is_before(self, other: Row) -> Bool {
  claim result == ((@key, @value) < (other.key, other.value))

  (@key < other.key) | ((@key == other.key) & (@value < other.value))
}

// Swaps the key and the value, so that the row sorts by its other entry.
pub fn Row.flipped(self) -> Row { Row { key: @value, value: @key, link: @link } }
