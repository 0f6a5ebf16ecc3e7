part of radix

// Rows are in the order of their ranks.
spec fn rank(row: Row) -> Int { (Int(row.key) << 64) + row.value }

proof fn sorted_buckets(rows: [Row], digit: Digit, bounds: [Int]) {
  require bounds.size > 0, bounds[0] == 0, bounds[bounds.size - 1] == rows.size
  require every b in 0..bounds.size - 1 {
    0 <= bounds[b] <= bounds[b + 1] <= rows.size and in_order(rows[bounds[b]..bounds[b + 1]], rank)
  }

  require is_dealt(rows, digit, bounds), suits(digit, rows)
  require every j in 0..bounds.size {
    every i in 0..j { bounds[i] <= bounds[j] }
  }

  claim in_order(rows, rank)

  prove every j in 0..rows.size {
    every i in 0..j { rank(rows[i]) <= rank(rows[j]) }
  } by {
    spec (one, other) = (sorting.bucket_at(bounds, i), sorting.bucket_at(bounds, j))
    if one == other {
      spec bucket = rows[bounds[one]..bounds[one + 1]]
      prove rank(bucket[i - bounds[one]]) <= rank(bucket[j - bounds[one]])
    }
  }
}

spec fn is_dealt(rows: [Row], digit: Digit, bounds: [Int]) -> Bool {
  sorting.is_dealt(rows, row => bucket_of(digit, row), bounds)
}

spec fn bucket_of(digit: Digit, row: Row) -> Int {
  opaque
  (Int(if digit.is_of_value { row.value } else { row.key }) - digit.lowest) >> digit.shift
}

// Every row has a bucket, and a lower bucket's rows come first.
spec fn suits(digit: Digit, rows: [Row]) -> Bool {
  (every row in rows { 0 <= bucket_of(digit, row) < digit.bucket_count })
    and (not digit.is_of_value or every row in rows {
      every other in rows { row.key == other.key }
    })
}

// The rows from each bucket's start up to its `next` are its own.
spec fn is_partly_dealt(rows: [Row], digit: Digit, bounds: [Int], next: [Int]) -> Bool {
  next.size == bounds.size
    and are_bounds(bounds, rows, row => bucket_of(digit, row))
    and (every b in 0..bounds.size - 1 { bounds[b] <= next[b] <= bounds[b + 1] })
    and every b in 0..bounds.size - 1 {
      every i in 0..rows.size {
        if bounds[b] <= i < next[b] { bucket_of(digit, rows[i]) == b }
      }
    }
}
