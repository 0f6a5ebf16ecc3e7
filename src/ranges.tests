import ./fixtures { Person }

type FewRanges = Int where budget.fewest_bins <= it <= 12

fn check_ranges(sample: [u64], share: Int, max_count: BinLimit) {
  ranges = Ranges.of_sample(sample.list(), share, max_count)
  expect ranges.count() <= max_count

  var latest = 0
  for key in sample.list() + [0, u64.max_value()] {
    for near in [key -% 1, key, key +% 1] {
      expect ranges.range_of(near) == ranges.highs.find_where(high => near <= high)
      expect ranges.find(near, edit latest) == ranges.highs.find_where(high => near <= high)
    }
  }

  // Otherwise dividing a range again and again might never end.
  if sample.first() is some(first) {
    range = ranges.range_of(first)
    expect ranges.has_one_key(range) or sample.any(key => ranges.range_of(key) != range)
  }
}

test "keys that are scattered" (sample: List<u64>, share: u8, max_count: FewRanges) {
  check_ranges(sample, share, max_count)
}

test "keys that repeat, and have every width" (
  people: List<Person>,
  share: u8,
  max_count: FewRanges,
) {
  check_ranges(people.map(fixtures.entry_of), share % 8, max_count)
}

test "ranges that cover nearly every key" { check_ranges([2, 17_870_283_321_406_128_129], 0, 5) }

test "even keys get even ranges, and a common key gets its own" {
  keys = List.filled_by(30, i => u64(10 * i))
  expect Ranges.of_sample(keys, 10, 9).highs == [99, 199, u64.max_value()]

  with_common = Ranges.of_sample(keys + List.filled(10, u64(55)), 10, 9)
  expect with_common.has_one_key(with_common.range_of(55))
}

test "cutting halfway keeps the other ends" (sample: List<u64>, one: u64, other: u64) {
  ranges = Ranges.of_sample(sample, 1, 9)
  middle = u64((i128(one) + i128(other)) / 2)
  expected = Set.of(ranges.highs + [middle]).keys().sorted()
  expect ranges.cut_halfway(min(one, other), max(one, other)).highs == expected
}

test "the sampled positions don't depend on how they're divided" (middle: u8, stride: u8) {
  var whole = List<Size>(), halves = List<Size>()
  step = Int(stride) + 1
  each_sampled(0, 300, step, position => whole.push(position))
  each_sampled(0, middle, step, position => halves.push(position))
  each_sampled(middle, 300, step, position => halves.push(position))
  expect halves == whole and 300 / step <= whole.size <= 300.ceil_div(step)
}
