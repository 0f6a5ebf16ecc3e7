// Divides all keys into ranges that hold about the same number of records, judging by a sample.
import sorted/numbers
import ./budget { BinLimit }
import ./hashing { golden_multiplier }

// `highs` has the highest key of each range. To find a key's range quickly, the keys from `base` up
// are cut into equal cells, and `first_in_cell` has the range of each one's lowest key.
pub type Ranges {
  highs: List<u64>,
  base: u64,
  shift: Int where 0 <= it < 64,
  first_in_cell: List<u16>,
}
  claim rise(@highs) and @highs.last() == u64.max_value()
  claim every cell, range in @first_in_cell {
    range < @highs.size
      and (range == 0 or (cell > 0 and @highs[range - 1] < @base + (cell << @shift)))
  }

spec fn rise(keys: [u64]) -> Bool {
  every j in 0..keys.size {
    every i in 0..j { keys[i] <= keys[j] }
  }
}

pub spec fn Ranges.has(self, range: Int, key: u64) -> Bool {
  0 <= range < @highs.size and key <= @highs[range] and (range == 0 or @highs[range - 1] < key)
}

// So sorting each range sorts them all, and equal keys always meet.
pub proof fn lower_ranges_have_lower_keys(
  ranges: Ranges,
  lower: Int,
  one: u64,
  higher: Int,
  other: u64,
) {
  require ranges.has(lower, one), ranges.has(higher, other), lower < higher
  claim one < other
}

// Each range but the last ends at one of these keys.
pub fn Ranges.ending_at(take highs: List<u64>) -> Ranges {
  proved require rise(highs)
  claim result.highs.starts_with(old highs)

  (base, top) = (highs.first() else 0, highs.last() else 0)
  if top < u64.max_value() { highs.push(u64.max_value()) }

  // There are at least two cells for each range, so most have no more than one boundary.
  shift = max((top - base).bit_width() - u64(highs.size).bit_width() - 2, 0)
  var first_in_cell = List<u16>(), range = 0
  for cell in 0..=Int((top - base) >> shift) {
    invariant first_in_cell.size == cell
      and 0 <= range < highs.size
      and (range == 0 or (cell > 0 and highs[range - 1] < base + (cell << shift)))
    invariant every done, first in first_in_cell {
      first < highs.size
        and (first == 0 or (done > 0 and highs[first - 1] < base + (done << shift)))
    }

    while highs[range] < base + (u64(cell) << shift) { range += 1 }
    first_in_cell.push(u16(range))
  }

  Ranges { highs, base, shift, first_in_cell }
}

// Gives each range up to `share` of the sample's keys, or more if that would make too many ranges.
// A key that fills a share has a range to itself. No range has all of the sample, unless it's that.
pub fn Ranges.of_sample(take sample: List<u64>, share: Int, max_count: BinLimit) -> Ranges {
  numbers.sort_u64s(edit sample)
  half = sample.size.ceil_div(2)
  var tried = max(max(share, sample.size / max_count), 1)
  loop {
    highs = cut(sample, min(tried, half))
    if highs.size < max_count { return Ranges.ending_at(highs) }
    tried += tried / 16 + 1
  }
}

fn cut(sorted: [u64], share: Int) -> List<u64> {
  proved require rise(sorted)
  claim rise(result)

  var highs = List<u64>(), range_start = 0, start = 0
  while start < sorted.size {
    invariant rise(highs)
      and 0 <= start
      and every high in highs { start >= sorted.size or high < sorted[start] }

    key = sorted[start]
    var end = start + 1
    while end < sorted.size and sorted[end] == key { end += 1 }

    is_common = end - start >= share
    if (is_common or end - range_start > share) and key > 0 and highs.last() != key - 1 {
      highs.push(key - 1)
      range_start = start
    }

    if is_common {
      highs.push(key)
      range_start = end
    }

    start = end
  }

  highs
}

// Also ends a range halfway between two keys.
pub fn Ranges.cut_halfway(take self, lowest: u64, highest: u64) -> Ranges {
  require lowest <= highest
  claim result.highs.has(lowest + (highest - lowest) / 2)

  middle = lowest + (highest - lowest) / 2
  range = @range_of(middle)
  if @highs[range] == middle { return self }

  var highs = take @highs
  highs.truncate(highs.size - 1)
  highs.insert(range, middle)
  Ranges.ending_at(highs)
}

pub fn Ranges.count(self) -> Size { @highs.size }

pub fn Ranges.has_one_key(self, range: Int) -> Bool {
  claim every key: u64 {
    if result and @has(range, key) { key == @highs[range] }
  }

  @highs[range] == if range == 0 { 0 } else { @highs[range - 1] + 1 }
}

// Where keys are bunched, a cell has many ranges. `latest` remembers which of those was found last,
// since the next key is often in the same.
pub inline fn Ranges.find(self, key: u64, edit latest: Int) -> Int {
  claim @has(result, key)

  cell = Int(min(key.saturating_sub(@base) >> @shift, u64(@first_in_cell.size - 1)))
  var range = Int(@first_in_cell[cell])
  range += Int(@highs[range] < key)
  if key <= @highs[range] { return range }

  if not (latest > 0 and @highs[latest - 1] < key <= @highs[latest]) {
    latest = @search(key, range)
  }

  latest
}

pub fn Ranges.range_of(self, key: u64) -> Int {
  claim @has(result, key)

  @highs.partition_point(high => high < key)
}

// Takes longer and longer steps, since the range is usually close.
fn Ranges.search(self, key: u64, below: Int) -> Int {
  proved require 0 <= below < @highs.size and @highs[below] < key
  claim @has(result, key)

  var low = below, step = 1
  while low + step < @highs.size and @highs[low + step] < key {
    low += step
    step *= 2
  }

  low + @highs[low..min(low + step, @highs.size)].partition_point(high => high < key)
}

// Visits about one in every `stride` of the positions from `start` up to `end`. They're unevenly
// spaced, so that no pattern in the input keeps step with them. Which they are doesn't depend on
// how the positions are divided among calls.
pub inline fn each_sampled(start: Size, end: Size, stride: Int, visit: fn(Size)) {
  require stride > 0

  for window in start / stride..end.ceil_div(stride) {
    scrambled = (u64(window) *% golden_multiplier).mul_high(u64(stride))
    position = window * stride + Int(scrambled)
    if start <= position < end { visit(position) }
  }
}
