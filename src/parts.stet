// Records that are few enough to sort in memory. A record's key is its first field.
import ./records { Layout }

// What sorting takes for each record, besides the record: two offsets and up to two counts.
pub const sorting_bytes = 16

// The most that `bytes` needs beyond its records.
const max_margin = 64

// Up to this many records are left to insertion sort.
const max_insertion_count = 24

// The records stay where they were read. `order` has their offsets in `bytes`, and is what's
// sorted. `is_common` says that they all have one key, which other parts have too.
//
// A lane uses one Part for all that it reads, since buffers of many sizes would fragment its heap.
pub type Part {
  pub readonly layout: Layout,
  pub bytes: List<u8> = [],
  pub order: List<u32> = [],
  pub is_common: Bool = false,
  spare: List<u32> = [],
  counts: List<u32> = [],
}

// It's empty, and has room for `count` records.
pub fn Part.new(layout: Layout, count: Size) -> Part {
  var part = Part { layout }
  part.bytes.reserve_exact(count * layout.size() + max_margin)
  part.order.reserve_exact(count)
  part.spare.reserve_exact(count)
  part.counts.reserve_exact(2 * count)
  part
}

// Makes room for this many bytes, which may be left as they were.
pub fn Part.make_room(edit self, size: Size) { grow_exactly(edit @bytes, size, 0) }

// Takes the records between two offsets.
pub fn Part.select(edit self, start: Size, end: Size) {
  step = u32(@layout.size())
  count = (end - start) / @layout.size()
  grow_exactly(edit @order, count, 0)
  @order.truncate(count)
  var offset = u32(start)
  for edit item in @order {
    item = offset
    offset += step
  }
}

// Doubling might go past the budget.
fn grow_exactly<T: Copy>(edit list: List<T>, size: Int, filler: T) {
  from filler

  if size <= list.size { return }
  list.reserve_exact(size - list.size)
  list.grow_to(size, filler)
}

// It's 0 where `field` would be out of bounds.
pub spec fn Part.field_at(self, offset: u32, field: Int) -> u64 {
  (@bytes.le64(offset + field * @layout.width) else 0) & @layout.mask()
}

pub inline fn Part.field(self, offset: u32, field: Int) -> u64 {
  claim result == @field_at(offset, field)

  @bytes.load_le64(offset + field * @layout.width) & @layout.mask()
}

pub inline fn Part.record<n>(self, offset: u32) -> [u64; n] { @layout.load<n>(@bytes, offset) }

// Records with the same key stay in order.
pub fn Part.sort(edit self) {
  tested claim @order.is_sorted_by(offset => @field(offset, 0))

  grow_exactly(edit @spare, @order.size, 0)
  keys = Keys { bytes: @bytes, mask: @layout.mask() }
  radix_sort(keys, edit @order, edit @spare[..@order.size], edit @counts)
}

type Keys { bytes: [u8], mask: u64 }

inline fn Keys.at(self, offset: u32) -> u64 { @bytes.load_le64(offset) & @mask }

// Makes about as many buckets as there are records, so one pass does nearly all the work unless the
// keys are bunched.
simd fn radix_sort(keys: Keys, edit order: [u32], edit spare: [u32], edit counts: List<u32>) {
  require spare.size == order.size

  if order.size <= max_insertion_count { return insertion_sort(keys, edit order) }

  var lowest = u64.max_value(), highest = u64(0), descents = 0
  for offset in order {
    key = keys.at(offset)
    descents += Int(key < highest)
    lowest = min(lowest, key)
    highest = max(highest, key)
  }

  if descents == 0 { return }

  shift = max((highest - lowest).bit_width() - u64(order.size).bit_width(), 0)
  counts.clear()
  grow_exactly(edit counts, Int((highest - lowest) >> shift) + 1, 0)
  edit next = counts[..]
  for offset in order { next[Int((keys.at(offset) - lowest) >> shift)] += 1 }

  var total = u32(0), fullest = u32(0)
  for edit place in next {
    fullest = max(fullest, place)
    (place, total) = (total, total + place)
  }

  spare.copy_from(order)
  for offset in spare {
    edit place = next[Int((keys.at(offset) - lowest) >> shift)]
    order[place] = offset
    place += 1
  }

  if shift == 0 { return }

  // One pass of insertion sort finishes all the small buckets between two large ones.
  var sorted = u32(0)
  if fullest > max_insertion_count {
    for (start, end) in large_buckets(next) {
      insertion_sort(keys, edit order[sorted..start])
      radix_sort(keys, edit order[start..end], edit spare[start..end], edit counts)
      sorted = end
    }
  }

  insertion_sort(keys, edit order[sorted..])
}

fn large_buckets(ends: [u32]) -> List<(u32, u32)> {
  var large = List<(u32, u32)>(), start = u32(0)
  for end in ends {
    if end - start > max_insertion_count { large.push((start, end)) }
    start = end
  }

  large
}

fn insertion_sort(keys: Keys, edit order: [u32]) {
  for i in 1..order.size {
    offset = order[i]
    key = keys.at(offset)
    var place = i
    while place > 0 and key < keys.at(order[place - 1]) {
      order[place] = order[place - 1]
      place -= 1
    }

    order[place] = offset
  }
}
