// Rows as temporary files hold them: one after another, each a record of four fields of one width.
// `records.padding` has to follow the last.
import ./records { Layout, Width, number_at, padding }
import ./rows { Link, Row }

inline fn layout(width: Width) -> Layout { Layout { fields: 4, width } }

// How many bytes this many rows take.
pub inline fn size(count: Size, width: Width) -> Size { count * layout(width).size() }

// The bits that are set in any of the row's fields.
pub inline fn bits_of(row: Row) -> u64 { row.key | row.value | row.link.first | row.link.second }

pub inline fn fits(row: Row, width: Width) -> Bool { bits_of(row) <= records.mask_of(width) }

pub spec fn row_at(bytes: [u8], position: Int, width: Width) -> Row {
  at = position * 4 * width
  Row {
    key: number_at(bytes, at, width),
    value: number_at(bytes, at + width, width),
    link: Link {
      first: number_at(bytes, at + 2 * width, width),
      second: number_at(bytes, at + 3 * width, width),
    },
  }
}

// It overwrites the start of what follows, so rows have to be stored in order.
pub inline fn store(edit bytes: [u8], position: Size, width: Width, row: Row) {
  claim if fits(row, width) { row_at(bytes, position, width) == row }
  claim every earlier in 0..position {
    row_at(bytes, earlier, width) == row_at(old bytes, earlier, width)
  } by {
    only_its_bytes_count(bytes, old bytes, earlier, width)
  }

  fields = [row.key, row.value, row.link.first, row.link.second]
  layout(width).store(edit bytes, size(position, width), fields)
}

pub inline fn load(bytes: [u8], position: Size, width: Width) -> Row {
  claim result == row_at(bytes, position, width)

  fields = layout(width).load<4>(bytes, size(position, width))
  Row { key: fields[0], value: fields[1], link: Link { first: fields[2], second: fields[3] } }
}

pub proof fn only_its_bytes_count(one: [u8], other: [u8], position: Int, width: Width) {
  require one.size == other.size, position >= 0, (position + 1) * 4 * width <= one.size
  require every at in 0..(position + 1) * 4 * width { one[at] == other[at] }
  claim row_at(one, position, width) == row_at(other, position, width)

  spec at = position * 4 * width
  records.only_its_bytes_count(one, other, at, width)
  records.only_its_bytes_count(one, other, at + width, width)
  records.only_its_bytes_count(one, other, at + 2 * width, width)
  records.only_its_bytes_count(one, other, at + 3 * width, width)
}
