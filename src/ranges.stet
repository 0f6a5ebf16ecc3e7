// Divides all keys into ranges that hold about the same number of records, judging by a sample.
import sorted/numbers
import ./budget { BinLimit }

// `highs` has the highest key of each range. To find a key's range quickly, the keys from `base` up
// are cut into equal cells, and `first_in_cell` has the range of each one's lowest key.
pub type Ranges {
  highs: List<u64>,
  base: u64,
  shift: Int where 0 <= it < 64,
  first_in_cell: List<u16>,
}

// Each range but the last ends at one of these keys, which have to rise.
pub fn Ranges.ending_at(take highs: List<u64>) -> Ranges {
  (base, top) = (highs.first() else 0, highs.last() else 0)
  if top < u64.max_value() { highs.push(u64.max_value()) }

  // There are at least two cells for each range, so most have no more than one boundary.
  shift = max((top - base).bit_width() - u64(highs.size).bit_width() - 2, 0)
  var first_in_cell = List<u16>(), range = 0
  for cell in 0..=Int((top - base) >> shift) {
    while highs[range] < base + (u64(cell) << shift) { range += 1 }
    first_in_cell.push(u16(range))
  }

  Ranges { highs, base, shift, first_in_cell }
}

// Gives each range up to `share` of the sample's keys, or more if that would make too many ranges.
// A key that fills a share has a range to itself. No range has all of the sample, unless it's that.
pub fn Ranges.of_sample(take sample: List<u64>, share: Int, max_count: BinLimit) -> Ranges {
  numbers.sort_u64s(edit sample)
  half = sample.size.ceil_div(2)
  var tried = max(max(share, sample.size / max_count), 1)
  loop {
    highs = cut(sample, min(tried, half))
    if highs.size < max_count { return Ranges.ending_at(highs) }
    tried += tried / 16 + 1
  }
}

fn cut(sorted: [u64], share: Int) -> List<u64> {
  var highs = List<u64>(), range_start = 0, start = 0
  while start < sorted.size {
    key = sorted[start]
    var end = start + 1
    while end < sorted.size and sorted[end] == key { end += 1 }

    is_common = end - start >= share
    if (is_common or end - range_start > share) and key > 0 and highs.last() != key - 1 {
      highs.push(key - 1)
      range_start = start
    }

    if is_common {
      highs.push(key)
      range_start = end
    }

    start = end
  }

  highs
}

pub fn Ranges.count(self) -> Size { @highs.size }

pub fn Ranges.has_one_key(self, range: Int) -> Bool {
  @highs[range] == if range == 0 { 0 } else { @highs[range - 1] + 1 }
}

// Where keys are bunched, a cell has many ranges. `latest` remembers which of those was found last,
// since the next key is often in the same.
pub inline fn Ranges.find(self, key: u64, edit latest: Int) -> Int {
  cell = Int(min(key.saturating_sub(@base) >> @shift, u64(@first_in_cell.size - 1)))
  var range = Int(@first_in_cell[cell])
  range += Int(@highs[range] < key)
  if key <= @highs[range] { return range }

  if not (latest > 0 and @highs[latest - 1] < key <= @highs[latest]) {
    latest = @search(key, range)
  }

  latest
}

pub fn Ranges.range_of(self, key: u64) -> Int { @highs.partition_point(high => high < key) }

// Takes longer and longer steps, since the range is usually close.
fn Ranges.search(self, key: u64, below: Int) -> Int {
  var low = below, step = 1
  while low + step < @highs.size and @highs[low + step] < key {
    low += step
    step *= 2
  }

  low + @highs[low..min(low + step, @highs.size)].partition_point(high => high < key)
}

// Visits about one in every `stride` of the positions from `start` up to `end`. They're unevenly
// spaced, so that no pattern in the input keeps step with them. Which they are doesn't depend on
// how the positions are divided among calls.
pub inline fn each_sampled(start: Size, end: Size, stride: Int, visit: fn(Size)) {
  require stride > 0

  for window in start / stride..end.ceil_div(stride) {
    scrambled = (u64(window) *% 0x9e37_79b9_7f4a_7c15).mul_high(u64(stride))
    position = window * stride + Int(scrambled)
    if start <= position < end { visit(position) }
  }
}
