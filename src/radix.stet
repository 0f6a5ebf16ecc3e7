// Sorts rows in memory, by radix and on all cores.
//
// The library's sorts take a second list as large as the first, and one 63-bit key. This one works
// in place, on both of a row's entries.
part proofs/radix

import parallel
import ./proofs/sorting { are_bounds, in_order }
import ./rows { Row }

// Up to this many rows are left to insertion sort.
const max_insertion_rows = 24

// Up to this many rows fit in a core's cache twice, and are distributed from a copy.
const max_cached_rows = 16_384

// More buckets than these would make a distribution miss the cache.
const cached_digit_bits = 13
const in_place_digit_bits = 9

// Sorts the rows, and keeps only one of any that have the same key and value.
pub fn sort_distinct(edit rows: List<Row>) {
  claim every i in 1..rows.size { rows[i - 1].is_before(rows[i]) }
  claim every row in rows { (old rows).has(row) }
  claim every row in old rows {
    any kept in rows { kept.key == row.key and kept.value == row.value }
  }

  sort(edit rows)
  drop_repeats(edit rows)
}

// Repeats are rare after the first round, so nothing is moved until one is found. That's much
// faster than `dedup_by`.
fn drop_repeats(edit rows: List<Row>) {
  proved require in_order(rows, rank)
  claim every i in 1..rows.size { rows[i - 1].is_before(rows[i]) }
  claim every row in rows { (old rows).has(row) }
  claim every row in old rows {
    any kept in rows { rank(kept) == rank(row) }
  }

  if rows.is_empty() { return }
  var kept = 1
  while kept < rows.size and rows[kept - 1].is_before(rows[kept]) { kept += 1 }

  if kept == rows.size { return }
  for i in kept + 1..rows.size {
    invariant 1 <= kept < i and rows.size == old rows.size

    // The row before this one is still as it was, though earlier ones have been overwritten.
    invariant every k in i - 1..rows.size { rows[k] == (old rows)[k] }
    invariant rank(rows[kept - 1]) == rank((old rows)[i - 1])

    row = rows[i]
    is_new = rows[i - 1].is_before(row)
    rows[kept] = row
    kept += Int(is_new)
  }

  rows.truncate(kept)
}

// The order of ties isn't kept, but it doesn't depend on the number of cores.
fn sort(edit rows: [Row]) {
  claim in_order(rows, rank) and is_permutation(rows, old rows)

  if rows.size <= max_insertion_rows {
    insertion_sort(edit rows)
  } else if rows.size <= max_cached_rows {
    digit = leading_digit(rows, min(u64(rows.size).bit_width(), cached_digit_bits)) else return
    bounds = bucket_bounds(rows, digit)
    distribute_from_copy(edit rows, digit, bounds)
    for bucket in 0..digit.bucket_count {
      invariant is_permutation(rows, old rows)

      if bounds[bucket + 1] - bounds[bucket] > max_insertion_rows {
        sort(edit rows[bounds[bucket]..bounds[bucket + 1]])
      }
    }

    insertion_sort(edit rows)  // One pass finishes all the small buckets.
  } else {
    digit = leading_digit(rows, in_place_digit_bits) else return
    bounds = bucket_bounds(rows, digit)
    distribute_in_place(edit rows, digit, bounds)
    sort_buckets(edit rows, digit, bounds)
  }
}

fn sort_buckets(edit rows: [Row], digit: Digit, bounds: [Int]) {
  proved require are_bounds(bounds, rows, row => bucket_of(digit, row))
    and is_dealt(rows, digit, bounds)
    and suits(digit, rows)
  claim in_order(rows, rank) and is_permutation(rows, old rows)

  parallel.parts(edit rows, bounds, (b, edit bucket) => {
    invariant every done in 0..b { in_order(rows[bounds[done]..bounds[done + 1]], rank) }

    sort(edit bucket)
  })

  proof sorted_buckets(rows, digit, bounds)
}

// The highest bits in which some rows differ. They come from the values if all the keys are equal.
type Digit { is_of_value: Bool, lowest: u64, shift: Int where 0 <= it < 64, bucket_count: Size }

inline fn Digit.bucket(self, row: Row) -> Int {
  claim result == bucket_of(self, row)

  Int(((if @is_of_value { row.value } else { row.key }) - @lowest) >> @shift)
}

// Returns none if the rows are all equal.
fn leading_digit(rows: [Row], bits: Int) -> Digit? {
  claim if result is some(digit) { suits(digit, rows) } else { in_order(rows, rank) }

  for tried, is_of_value in [false, true] {
    invariant tried < 1 or every row in rows {
      every other in rows { row.key == other.key }
    }

    invariant tried < 2 or every row in rows {
      every other in rows { row.value == other.value }
    }

    var lowest = u64.max_value(), highest = u64(0)
    for i, row in rows {
      invariant every k in 0..i {
        lowest <= (if is_of_value { rows[k].value } else { rows[k].key }) <= highest
      }

      entry = if is_of_value { row.value } else { row.key }
      lowest = min(lowest, entry)
      highest = max(highest, entry)
    }

    if lowest < highest {
      spread = highest - lowest
      shift = max(spread.bit_width() - bits, 0)
      return Digit { is_of_value, lowest, shift, bucket_count: Int(spread >> shift) + 1 }
    }
  }

  none
}

// Returns where each bucket will start, and then where the last one will end.
fn bucket_bounds(rows: [Row], digit: Digit) -> List<Int> {
  proved require suits(digit, rows)
  claim result.size == digit.bucket_count + 1
    and are_bounds(result, rows, row => bucket_of(digit, row))

  var bounds = List.filled(digit.bucket_count + 1, 0)
  for i, row in rows {
    invariant every b in 0..digit.bucket_count {
      bounds[b + 1] == rows[..i].count(each => bucket_of(digit, each) == b)
    }

    bounds[digit.bucket(row) + 1] += 1
  }

  spec counts = bounds
  for i in 1..bounds.size {
    invariant every b in 1..bounds.size {
      bounds[b] == counts[b] + if b < i { bounds[b - 1] } else { 0 }
    }

    bounds[i] += bounds[i - 1]
  }

  proof sorting.totals_are_bounds(bounds, rows, row => bucket_of(digit, row))
  bounds
}

fn distribute_from_copy(edit rows: [Row], digit: Digit, bounds: [Int]) {
  proved require are_bounds(bounds, rows, row => bucket_of(digit, row))
  claim is_permutation(rows, old rows)

  var next = copy bounds
  for i, row in rows.list() {
    invariant next.size == bounds.size
    invariant every b in 0..bounds.size - 1 {
      next[b] == bounds[b] + (old rows)[..i].count(each => bucket_of(digit, each) == b)
        and bounds[b] <= next[b] <= bounds[b + 1]
    }

    invariant every b in 0..bounds.size - 1 {
      rows[bounds[b]..next[b]] == (old rows)[..i].filter(each => bucket_of(digit, each) == b)
    }

    spec own = bucket_of(digit, row)
    proof sorting.one_more_to_come(old rows, each => bucket_of(digit, each), i)
    prove next[own] < bounds[own + 1]
    edit place = next[digit.bucket(row)]
    rows[place] = row
    place += 1
  }

  proof sorting.dealing_keeps_items(rows, old rows, row => bucket_of(digit, row), bounds)
}

// Each swap puts one row in its bucket for good. The row that it displaces is left for the next
// sweep, so that no swap has to wait for the one before it.
fn distribute_in_place(edit rows: [Row], digit: Digit, bounds: [Int]) {
  proved require bounds.size == digit.bucket_count + 1
    and are_bounds(bounds, rows, row => bucket_of(digit, row))
  claim is_permutation(rows, old rows) and is_dealt(rows, digit, bounds)
  claim are_bounds(bounds, rows, row => bucket_of(digit, row))

  var next = copy bounds, unplaced = rows.size
  spec total = bounds[..bounds.size - 1].sum() + rows.size
  while unplaced > 0 {
    invariant is_permutation(rows, old rows) and is_partly_dealt(rows, digit, bounds, next)

    for bucket in 0..digit.bucket_count {
      unplaced -= bounds[bucket + 1] - next[bucket]
      for i in next[bucket]..bounds[bucket + 1] {
        invariant next[..next.size - 1].sum() + unplaced + bounds[bucket + 1] - i == total

        place_row(edit rows, edit next, digit, i, proof_only(bounds), proof_only(bucket))
      }
    }
  }

  proof sorting.all_are_full(next, bounds)
}

inline fn place_row(
  edit rows: [Row],
  edit next: [Int],
  digit: Digit,
  i: Int,
  bounds: ProofOnly<List<Int>>,
  bucket: ProofOnly<Int>,
) {
  proved require is_partly_dealt(rows, digit, bounds, next)
  proved require 0 <= bucket < bounds.size - 1 and next[bucket] <= i < bounds[bucket + 1]
  claim is_permutation(rows, old rows)
    and is_partly_dealt(rows, digit, bounds, next)
    and next[bucket] <= i + 1
  claim next[..next.size - 1].sum() == (old next)[..next.size - 1].sum() + 1

  spec own = bucket_of(digit, rows[i])
  proof sorting.one_more_in_bucket(
    rows,
    row => bucket_of(digit, row),
    own,
    bounds[own],
    next[own],
    i,
  )
  edit place = next[digit.bucket(rows[i])]
  rows.prefetch(place + 4)
  rows.swap(i, place)
  place += 1
}

fn insertion_sort(edit rows: [Row]) {
  claim in_order(rows, rank) and is_permutation(rows, old rows)

  for i in 1..rows.size {
    row = rows[i]
    var place = i
    while place > 0 and row.is_before(rows[place - 1]) {
      invariant 0 <= place <= i and is_permutation(rows.with_item_at(place, row), old rows)
      invariant every k in 0..i + 1 {
        every j in 0..k { j == place or k == place or rank(rows[j]) <= rank(rows[k]) }
      }

      invariant every k in place + 1..i + 1 { rank(row) <= rank(rows[k]) }

      rows[place] = rows[place - 1]
      place -= 1
    }

    rows[place] = row
  }
}
