// Records that are few enough to sort in memory. A record's key is its first field.
part proofs/parts

import ./proofs/sorting { are_bounds, in_order, is_cut }
import ./records { Layout }

// What sorting takes for each record, besides the record: two offsets and up to two counts.
pub const sorting_bytes = 16

// The most that `bytes` needs beyond its records.
const max_margin = 64

// Up to this many records are left to insertion sort.
const max_insertion_count = 24

// The records stay where they were read. `order` has their offsets in `bytes`, and is what's
// sorted. `is_common` says that they all have one key, which other parts have too.
//
// A lane uses one Part for all that it reads, since buffers of many sizes would fragment its heap.
pub type Part {
  pub readonly layout: Layout,
  pub bytes: List<u8> = [],
  pub order: List<u32> = [],
  pub is_common: Bool = false,
  spare: List<u32> = [],
  counts: List<u32> = [],
}

// It's empty, and has room for `count` records.
pub fn Part.new(layout: Layout, count: Size) -> Part {
  var part = Part { layout }
  part.bytes.reserve_exact(count * layout.size() + max_margin)
  part.order.reserve_exact(count)
  part.spare.reserve_exact(count)
  part.counts.reserve_exact(2 * count)
  part
}

// Makes room for this many bytes, which may be left as they were.
pub fn Part.make_room(edit self, size: Size) { grow_exactly(edit @bytes, size, 0) }

// Takes the records between two offsets.
pub fn Part.select(edit self, start: Size, end: Size) {
  step = u32(@layout.size())
  count = (end - start) / @layout.size()
  grow_exactly(edit @order, count, 0)
  @order.truncate(count)
  var offset = u32(start)
  for edit item in @order {
    item = offset
    offset += step
  }
}

// Doubling might go past the budget.
fn grow_exactly<T: Copy>(edit list: List<T>, size: Int, filler: T) {
  from filler

  if size <= list.size { return }
  list.reserve_exact(size - list.size)
  list.grow_to(size, filler)
}

// It's 0 where `field` would be out of bounds.
pub spec fn Part.field_at(self, offset: u32, field: Int) -> u64 {
  (@bytes.le64(offset + field * @layout.width) else 0) & @layout.mask()
}

pub inline fn Part.field(self, offset: u32, field: Int) -> u64 {
  claim result == @field_at(offset, field)

  @bytes.load_le64(offset + field * @layout.width) & @layout.mask()
}

pub inline fn Part.record<n>(self, offset: u32) -> [u64; n] { @layout.load<n>(@bytes, offset) }

// Records with the same key stay in order.
pub fn Part.sort(edit self) {
  claim in_order(@order, offset => Int(@field_at(offset, 0))) and is_permutation(@order, old @order)
  claim @bytes == old @bytes and @layout == old @layout

  grow_exactly(edit @spare, @order.size, 0)
  keys = Keys { bytes: @bytes, mask: @layout.mask() }
  radix_sort(keys, edit @order, edit @spare[..@order.size], edit @counts)
}

type Keys { bytes: [u8], mask: u64 }

inline fn Keys.at(self, offset: u32) -> u64 {
  claim result == @rank(offset)

  @bytes.load_le64(offset) & @mask
}

// Makes about as many buckets as there are records, so one pass does nearly all the work unless the
// keys are bunched.
simd fn radix_sort(keys: Keys, edit order: [u32], edit spare: [u32], edit counts: List<u32>) {
  require spare.size == order.size
  claim is_sorted(keys, order) and is_permutation(order, old order)

  if order.size <= max_insertion_count { return insertion_sort(keys, edit order) }

  var lowest = u64.max_value(), highest = u64(0), descents = 0
  for i, offset in order {
    invariant every k in 0..i { lowest <= keys.rank(order[k]) <= highest }
    invariant descents >= 0 and (descents > 0 or is_sorted(keys, order[..i]))

    key = keys.at(offset)
    descents += Int(key < highest)
    lowest = min(lowest, key)
    highest = max(highest, key)
  }

  if descents == 0 { return }

  shift = max((highest - lowest).bit_width() - u64(order.size).bit_width(), 0)
  digit = Digit { keys, lowest, shift }
  counts.clear()
  grow_exactly(edit counts, Int((highest - lowest) >> shift) + 1, 0)
  edit ends = counts[..]
  fullest = find_starts(digit, order, edit ends)
  spec bounds = bounds_of(ends, order.size)
  spare.copy_from(order)
  distribute(digit, spare, edit order, edit ends)
  proof buckets_are_apart(digit, order, bounds)
  if shift == 0 { return }

  // One pass of insertion sort finishes all the small buckets between two large ones.
  var sorted = u32(0)
  if fullest > max_insertion_count {
    large = large_buckets(ends)
    for i, (start, end) in large {
      invariant is_permutation(order, old order) and is_sorted_up_to(keys, order, sorted)
      invariant every k in i..large.size {
        sorted <= large[k].0
          and is_apart(keys, order, large[k].0)
          and is_apart(keys, order, large[k].1)
      }

      spec first = order
      insertion_sort(keys, edit order[sorted..start])
      proof sorting.sorted_further(order, first, offset => keys.rank(offset), sorted, start)
      spec second = order
      radix_sort(keys, edit order[start..end], edit spare[start..end], edit counts)
      proof sorting.sorted_further(order, second, offset => keys.rank(offset), start, end)
      sorted = end
    }
  }

  insertion_sort(keys, edit order[sorted..])
}

// The highest bits in which some keys differ.
type Digit { keys: Keys, lowest: u64, shift: Int where 0 <= it < 64 }

inline fn Digit.bucket(self, offset: u32) -> Int {
  claim result == @bucket_of(offset)

  Int((@keys.at(offset) - @lowest) >> @shift)
}

// Finds where each bucket will start, and returns the size of the fullest.
inline fn find_starts(digit: Digit, order: [u32], edit starts: [u32]) -> u32 {
  proved require every start in starts { start == 0 }
  proved require every offset in order { 0 <= digit.bucket_of(offset) < starts.size }
  claim are_bounds(bounds_of(starts, order.size), order, offset => digit.bucket_of(offset))

  for i, offset in order {
    invariant every b in 0..starts.size {
      starts[b] == order[..i].count(each => digit.bucket_of(each) == b)
    }

    starts[digit.bucket(offset)] += 1
  }

  spec counts = starts
  var total = u32(0), fullest = u32(0)
  for b, edit place in starts {
    invariant total == order.count(each => digit.bucket_of(each) < b)
    invariant every k in 0..starts.size {
      starts[k] == if k < b { order.count(each => digit.bucket_of(each) < k) } else { counts[k] }
    }

    fullest = max(fullest, place)
    (place, total) = (total, total + place)
  }

  proof sorting.counts_are_bounds(
    bounds_of(starts, order.size),
    order,
    offset => digit.bucket_of(offset),
  )
  fullest
}

// Takes where each bucket starts, and leaves where it ends.
inline fn distribute(digit: Digit, from: [u32], edit order: [u32], edit next: [u32]) {
  proved require order.size == from.size
    and are_bounds(bounds_of(next, from.size), from, offset => digit.bucket_of(offset))
  claim is_permutation(order, from)
  claim every b in 0..next.size { next[b] == bounds_of(old next, from.size)[b + 1] }
  claim sorting.is_dealt(order, offset => digit.bucket_of(offset), bounds_of(old next, from.size))

  spec bounds = bounds_of(next, from.size)
  for i, offset in from {
    invariant every b in 0..next.size {
      next[b] == bounds[b] + from[..i].count(each => digit.bucket_of(each) == b)
        and bounds[b] <= next[b] <= bounds[b + 1]
    }

    invariant every b in 0..next.size {
      order[bounds[b]..next[b]] == from[..i].filter(each => digit.bucket_of(each) == b)
    }

    spec own = digit.bucket_of(offset)
    proof sorting.one_more_to_come(from, each => digit.bucket_of(each), i)
    prove next[own] < bounds[own + 1]
    edit place = next[digit.bucket(offset)]
    order[place] = offset
    place += 1
  }

  proof sorting.dealing_keeps_items(order, from, offset => digit.bucket_of(offset), bounds)
}

fn large_buckets(ends: [u32]) -> List<(u32, u32)> {
  claim every (start, end) in result {
    start <= end and (start == 0 or ends.has(start)) and ends.has(end)
  }

  claim every j in 0..result.size {
    every i in 0..j { result[i].1 <= result[j].0 }
  }

  var large = List<(u32, u32)>(), start = u32(0)
  for end in ends {
    if end - start > max_insertion_count { large.push((start, end)) }
    start = end
  }

  large
}

fn insertion_sort(keys: Keys, edit order: [u32]) {
  claim is_sorted(keys, order) and is_permutation(order, old order)

  for i in 1..order.size {
    offset = order[i]
    key = keys.at(offset)
    var place = i
    while place > 0 and key < keys.at(order[place - 1]) {
      invariant 0 <= place <= i and is_permutation(order.with_item_at(place, offset), old order)
      invariant every k in 0..i + 1 {
        every j in 0..k {
          j == place or k == place or keys.rank(order[j]) <= keys.rank(order[k])
        }
      }

      invariant every k in place + 1..i + 1 { key <= keys.rank(order[k]) }

      order[place] = order[place - 1]
      place -= 1
    }

    order[place] = offset
  }
}
