// Sorts rows in memory, by radix and on all cores.
//
// The library's sorts take a second list as large as the first, and one 63-bit key. This one works
// in place, on both of a row's entries.
import parallel
import ./rows { Row }

// Up to this many rows are left to insertion sort.
const max_insertion_rows = 24

// Up to this many rows fit in a core's cache twice, and are distributed from a copy.
const max_cached_rows = 16_384

// More buckets than these would make a distribution miss the cache.
const cached_digit_bits = 13
const in_place_digit_bits = 9

// Sorts the rows, and keeps only one of any that have the same key and value.
pub fn sort_distinct(edit rows: List<Row>) {
  tested claim every i in 1..rows.size { rows[i - 1].is_before(rows[i]) }

  sort(edit rows)
  drop_repeats(edit rows)
}

// Repeats are rare after the first round, so nothing is moved until one is found. That's much
// faster than `dedup_by`.
fn drop_repeats(edit rows: List<Row>) {
  var kept = min(rows.size, 1)
  while kept < rows.size and rows[kept - 1].is_before(rows[kept]) { kept += 1 }
  for i in kept + 1..rows.size {
    row = rows[i]
    is_new = rows[i - 1].is_before(row)
    rows[kept] = row
    kept += Int(is_new)
  }

  rows.truncate(kept)
}

// The order of ties isn't kept, but it doesn't depend on the number of cores.
fn sort(edit rows: [Row]) {
  if rows.size <= max_insertion_rows {
    insertion_sort(edit rows)
  } else if rows.size <= max_cached_rows {
    digit = leading_digit(rows, min(u64(rows.size).bit_width(), cached_digit_bits)) else return
    bounds = bucket_bounds(rows, digit)
    distribute_from_copy(edit rows, digit, bounds)
    for bucket in 0..digit.bucket_count {
      if bounds[bucket + 1] - bounds[bucket] > max_insertion_rows {
        sort(edit rows[bounds[bucket]..bounds[bucket + 1]])
      }
    }

    insertion_sort(edit rows)  // One pass finishes all the small buckets.
  } else {
    digit = leading_digit(rows, in_place_digit_bits) else return
    bounds = bucket_bounds(rows, digit)
    distribute_in_place(edit rows, digit, bounds)
    parallel.parts(edit rows, bounds, (_, edit bucket) => sort(edit bucket))
  }
}

// The highest bits in which some rows differ. They come from the values if all the keys are equal.
type Digit { is_of_value: Bool, lowest: u64, shift: Int where 0 <= it < 64, bucket_count: Size }

inline fn Digit.bucket(self, row: Row) -> Int {
  Int(((if @is_of_value { row.value } else { row.key }) - @lowest) >> @shift)
}

// Returns none if the rows are all equal.
fn leading_digit(rows: [Row], bits: Int) -> Digit? {
  for is_of_value in [false, true] {
    var lowest = u64.max_value(), highest = u64(0)
    for row in rows {
      entry = if is_of_value { row.value } else { row.key }
      lowest = min(lowest, entry)
      highest = max(highest, entry)
    }

    if lowest < highest {
      spread = highest - lowest
      shift = max(spread.bit_width() - bits, 0)
      return Digit { is_of_value, lowest, shift, bucket_count: Int(spread >> shift) + 1 }
    }
  }

  none
}

// Returns where each bucket will start, and then where the last one will end.
fn bucket_bounds(rows: [Row], digit: Digit) -> List<Int> {
  var bounds = List.filled(digit.bucket_count + 1, 0)
  for row in rows { bounds[digit.bucket(row) + 1] += 1 }
  for i in 1..bounds.size { bounds[i] += bounds[i - 1] }
  bounds
}

fn distribute_from_copy(edit rows: [Row], digit: Digit, bounds: [Int]) {
  var next = copy bounds
  for row in rows.list() {
    edit place = next[digit.bucket(row)]
    rows[place] = row
    place += 1
  }
}

// Each swap puts one row in its bucket for good. The row that it displaces is left for the next
// sweep, so that no swap has to wait for the one before it.
fn distribute_in_place(edit rows: [Row], digit: Digit, bounds: [Int]) {
  var next = copy bounds, unplaced = rows.size
  while unplaced > 0 {
    for bucket in 0..digit.bucket_count {
      unplaced -= bounds[bucket + 1] - next[bucket]
      for i in next[bucket]..bounds[bucket + 1] {
        edit place = next[digit.bucket(rows[i])]
        rows.prefetch(place + 4)
        rows.swap(i, place)
        place += 1
      }
    }
  }
}

fn insertion_sort(edit rows: [Row]) {
  for i in 1..rows.size {
    row = rows[i]
    var place = i
    while place > 0 and row.is_before(rows[place - 1]) {
      rows[place] = rows[place - 1]
      place -= 1
    }

    rows[place] = row
  }
}
