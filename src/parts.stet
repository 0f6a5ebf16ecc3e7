// Records that are few enough to sort in memory. A record's key is its first field.
import ./records { Layout }

// What sorting takes for each record, besides the record: two offsets and up to two counts.
pub const sorting_bytes = 16

// Up to this many records are left to insertion sort.
const max_insertion_count = 24

// The records stay where they were read. `order` has their offsets in `bytes`, and is what's
// sorted. `is_common` says that they all have one key, which other parts have too.
pub data Part { layout: Layout, bytes: List<u8>, order: List<u32>, is_common: Bool = false }

pub inline fn Part.field(self, offset: u32, field: Int) -> u64 {
  @bytes.load_le64(offset + field * @layout.width) & @layout.mask()
}

pub inline fn Part.record<n>(self, offset: u32) -> [u64; n] { @layout.load<n>(@bytes, offset) }

// Records with the same key stay in order.
pub fn Part.sort(edit self) {
  tested claim @order.is_sorted_by(offset => @field(offset, 0))

  var spare = List.filled(@order.size, u32(0))
  radix_sort(Keys { bytes: @bytes, mask: @layout.mask() }, edit @order, edit spare)
}

type Keys { bytes: [u8], mask: u64 }

inline fn Keys.at(self, offset: u32) -> u64 { @bytes.load_le64(offset) & @mask }

// Makes about as many buckets as there are records, so one pass does nearly all the work unless the
// keys are bunched.
simd fn radix_sort(keys: Keys, edit order: [u32], edit spare: [u32]) {
  require spare.size == order.size

  if order.size <= max_insertion_count { return insertion_sort(keys, edit order) }

  var lowest = u64.max_value(), highest = u64(0), descents = 0
  for offset in order {
    key = keys.at(offset)
    descents += Int(key < highest)
    lowest = min(lowest, key)
    highest = max(highest, key)
  }

  if descents == 0 { return }

  shift = max((highest - lowest).bit_width() - u64(order.size).bit_width(), 0)
  var next = List.filled(Int((highest - lowest) >> shift) + 1, u32(0))
  for offset in order { next[Int((keys.at(offset) - lowest) >> shift)] += 1 }

  var total = u32(0), fullest = u32(0)
  for edit place in next {
    fullest = max(fullest, place)
    (place, total) = (total, total + place)
  }

  spare.copy_from(order)
  for offset in spare {
    edit place = next[Int((keys.at(offset) - lowest) >> shift)]
    order[place] = offset
    place += 1
  }

  if shift == 0 { return }

  // One pass of insertion sort finishes all the small buckets between two large ones.
  var sorted = u32(0)
  if fullest > max_insertion_count {
    for (start, end) in large_buckets(next) {
      insertion_sort(keys, edit order[sorted..start])
      radix_sort(keys, edit order[start..end], edit spare[start..end])
      sorted = end
    }
  }

  insertion_sort(keys, edit order[sorted..])
}

// It frees the list of ends, so that only one is held however deep the sort goes.
fn large_buckets(take ends: List<u32>) -> List<(u32, u32)> {
  var large = List<(u32, u32)>(), start = u32(0)
  for end in ends {
    if end - start > max_insertion_count { large.push((start, end)) }
    start = end
  }

  large
}

fn insertion_sort(keys: Keys, edit order: [u32]) {
  for i in 1..order.size {
    offset = order[i]
    key = keys.at(offset)
    var place = i
    while place > 0 and key < keys.at(order[place - 1]) {
      order[place] = order[place - 1]
      place -= 1
    }

    order[place] = offset
  }
}
