// Rows as temporary files hold them: one after another, each as four numbers of one width.
// `records.padding` has to follow the last.
import ./records { Width, mask_of, number_at, store_number }
import ./rows { Link, Row }

// It doesn't use a `Layout`, whose arrays of fields and fresh masks are slower for whole rows.
pub type RowLayout { pub readonly width: Width, mask: u64 }
  claim @mask == mask_of(@width)

pub inline fn RowLayout.new(width: Width) -> RowLayout {
  claim result.width == width

  RowLayout { width, mask: mask_of(width) }
}

// How many bytes this many rows take.
pub inline fn RowLayout.size(self, count: Size) -> Int { count * 4 * @width }

// The bits that are set in any of the row's numbers.
pub inline fn bits_of(row: Row) -> u64 { row.key | row.value | row.link.first | row.link.second }

pub inline fn RowLayout.fits(self, row: Row) -> Bool { bits_of(row) <= @mask }

pub spec fn row_at(bytes: [u8], position: Int, width: Width) -> Row {
  at = position * 4 * width
  Row {
    key: number_at(bytes, at, width),
    value: number_at(bytes, at + width, width),
    link: Link {
      first: number_at(bytes, at + 2 * width, width),
      second: number_at(bytes, at + 3 * width, width),
    },
  }
}

// It overwrites the start of what follows, so rows have to be stored in order.
pub inline fn RowLayout.store(self, edit bytes: [u8], position: Size, row: Row) {
  claim if bits_of(row) <= mask_of(@width) { row_at(bytes, position, @width) == row }
  claim every earlier in 0..position {
    row_at(bytes, earlier, @width) == row_at(old bytes, earlier, @width)
  }

  at = @size(position)
  store_number(edit bytes, at, proof_only(@width), row.key)
  store_number(edit bytes, at + @width, proof_only(@width), row.value)
  store_number(edit bytes, at + 2 * @width, proof_only(@width), row.link.first)
  store_number(edit bytes, at + 3 * @width, proof_only(@width), row.link.second)
}

pub inline fn RowLayout.load(self, bytes: [u8], position: Size) -> Row {
  claim result == row_at(bytes, position, @width)

  at = @size(position)
  words = bytes[at..at + 4 * 8]
  Row {
    key: words.load_le64(0) & @mask,
    value: words.load_le64(@width) & @mask,
    link: Link {
      first: words.load_le64(2 * @width) & @mask,
      second: words.load_le64(3 * @width) & @mask,
    },
  }
}

pub proof fn only_its_bytes_count(one: [u8], other: [u8], position: Int, width: Width) {
  require one.size == other.size, position >= 0, (position + 1) * 4 * width <= one.size
  require every at in 0..(position + 1) * 4 * width { one[at] == other[at] }
  claim row_at(one, position, width) == row_at(other, position, width)

  spec at = position * 4 * width
  records.only_its_bytes_count(one, other, at, width)
  records.only_its_bytes_count(one, other, at + width, width)
  records.only_its_bytes_count(one, other, at + 2 * width, width)
  records.only_its_bytes_count(one, other, at + 3 * width, width)
}
