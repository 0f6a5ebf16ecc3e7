// What the proofs of both radix sorts need. Items are in order of `rank`, and each has a `bucket`.

pub spec fn in_order<T: Exact>(items: [T], rank: fn(T) -> Int) -> Bool {
  every j in 0..items.size {
    every i in 0..j { rank(items[i]) <= rank(items[j]) }
  }
}

// No item before `at` belongs after one from there on.
pub spec fn is_cut<T: Exact>(items: [T], rank: fn(T) -> Int, at: Int) -> Bool {
  every j in 0..items.size {
    every i in 0..j {
      if i < at <= j { rank(items[i]) <= rank(items[j]) }
    }
  }
}

// The bounds divide the items' places, and leave each bucket just enough.
pub spec fn are_bounds<T: Exact>(bounds: [Int], items: [T], bucket: fn(T) -> Int) -> Bool {
  bounds.size > 0
    and bounds[0] == 0
    and bounds[bounds.size - 1] == items.size
    and (every j in 0..bounds.size {
      every i in 0..j { bounds[i] <= bounds[j] }
    })
    and (every item in items { 0 <= bucket(item) < bounds.size - 1 })
    and every b in 0..bounds.size - 1 {
      bounds[b + 1] - bounds[b] == items.count(item => bucket(item) == b)
    }
}

pub proof fn totals_are_bounds<T: Exact>(bounds: [Int], items: [T], bucket: fn(T) -> Int) {
  require bounds.size > 0, bounds[0] == 0
  require every item in items { 0 <= bucket(item) < bounds.size - 1 }
  require every b in 0..bounds.size - 1 {
    bounds[b + 1] - bounds[b] == items.count(item => bucket(item) == b)
  }

  claim are_bounds(bounds, items, bucket)

  prove every b in 0..bounds.size { bounds[b] == items.count(item => bucket(item) < b) }
  prove every j in 0..bounds.size {
    every i in 0..j { bounds[i] <= bounds[j] }
  }
}

pub proof fn counts_are_bounds<T: Exact>(bounds: [Int], items: [T], bucket: fn(T) -> Int) {
  require bounds.size > 0, every item in items { 0 <= bucket(item) < bounds.size - 1 }
  require every b in 0..bounds.size - 1 { bounds[b] == items.count(item => bucket(item) < b) }
  require bounds[bounds.size - 1] == items.size
  claim are_bounds(bounds, items, bucket)
}

// Each bucket's places have only its own items.
pub spec fn is_dealt<T: Exact>(items: [T], bucket: fn(T) -> Int, bounds: [Int]) -> Bool {
  every b in 0..bounds.size - 1 {
    every i in 0..items.size {
      if bounds[b] <= i < bounds[b + 1] { bucket(items[i]) == b }
    }
  }
}

// Putting each bucket's items between its bounds loses none, and repeats none.
pub proof fn dealing_keeps_items<T: Exact>(
  dealt: [T],
  items: [T],
  bucket: fn(T) -> Int,
  bounds: [Int],
) {
  require dealt.size == items.size, are_bounds(bounds, items, bucket)
  require every b in 0..bounds.size - 1 {
    dealt[bounds[b]..bounds[b + 1]] == items.filter(item => bucket(item) == b)
  }

  claim is_permutation(dealt, items) and is_dealt(dealt, bucket, bounds)

  prove every b in 0..bounds.size - 1 {
    every i in 0..items.size {
      if bounds[b] <= i < bounds[b + 1] { bucket(dealt[i]) == b }
    }
  }

  prove every x in dealt + items { dealt.count_of(x) == items.count_of(x) } by {
    prove every b in 0..bounds.size {
      dealt[..bounds[b]].count_of(x) == if bucket(x) < b { items.count_of(x) } else { 0 }
    } by {
      if b > 0 {
        prove dealt[..bounds[b]] == dealt[..bounds[b - 1]] + dealt[bounds[b - 1]..bounds[b]]
        count_in_bucket(items, bucket, b - 1, x)
      }
    }
  }
}

proof fn count_in_bucket<T: Exact>(items: [T], bucket: fn(T) -> Int, b: Int, x: T) {
  claim items.filter(item => bucket(item) == b).count_of(x)
    == if bucket(x) == b { items.count_of(x) } else { 0 }
}

// The places from `start` up to `end` all have items of bucket `b`, and so does one other.
pub proof fn one_more_in_bucket<T: Exact>(
  items: [T],
  bucket: fn(T) -> Int,
  b: Int,
  start: Int,
  end: Int,
  at: Int,
) {
  require 0 <= start <= end <= items.size, every i in start..end { bucket(items[i]) == b }
  require 0 <= at < items.size, not (start <= at < end), bucket(items[at]) == b
  claim items.count(item => bucket(item) == b) > end - start

  if at < start {
    prove items[..start][at] == items[at]
  } else {
    prove items[end..][at - end] == items[at]
  }
}

// Some bucket has each place.
pub spec fn bucket_at(bounds: [Int], place: Int) -> Int {
  require bounds.size > 0, bounds[0] <= place < bounds[bounds.size - 1]
  claim 0 <= result < bounds.size - 1 and bounds[result] <= place < bounds[result + 1]

  if bounds[bounds.size - 2] <= place {
    bounds.size - 2
  } else {
    bucket_at(bounds[..bounds.size - 1], place)
  }
}

// No bucket is overfull, and together they have all that there's room for.
pub proof fn all_are_full(next: [Int], bounds: [Int]) {
  require next.size == bounds.size,
    bounds.size > 0,
    every b in 0..bounds.size - 1 { next[b] <= bounds[b + 1] }
  claim next[..next.size - 1].sum()
    <= bounds[..bounds.size - 1].sum() + bounds[bounds.size - 1] - bounds[0]
  claim if next[..next.size - 1].sum()
      == bounds[..bounds.size - 1].sum() + bounds[bounds.size - 1] - bounds[0] {
    every b in 0..bounds.size - 1 { next[b] == bounds[b + 1] }
  }

  if bounds.size > 1 {
    all_are_full(next[..next.size - 1], bounds[..bounds.size - 1])
  }
}

// `after` is `before` with the items from `start` up to `end` in another order.
pub spec fn is_reordered<T: Exact>(after: [T], before: [T], start: Int, end: Int) -> Bool {
  after.size == before.size
    and 0 <= start <= end <= after.size
    and after[..start] == before[..start]
    and after[end..] == before[end..]
    and is_permutation(after[start..end], before[start..end])
}

pub proof fn one_more_to_come<T: Exact>(items: [T], bucket: fn(T) -> Int, at: Int) {
  require 0 <= at < items.size
  claim items[..at].count(item => bucket(item) == bucket(items[at]))
    < items.count(item => bucket(item) == bucket(items[at]))
}

// Sorting the next stretch between two cuts leaves the later cuts as they were.
pub proof fn sorted_further<T: Exact>(
  after: [T],
  before: [T],
  rank: fn(T) -> Int,
  start: Int,
  end: Int,
) {
  require is_reordered(after, before, start, end), in_order(after[start..end], rank)
  require in_order(before[..start], rank), is_cut(before, rank, start)
  claim is_permutation(after, before) and in_order(after[..end], rank)
  claim every at in end..after.size + 1 {
    if is_cut(before, rank, at) { is_cut(after, rank, at) }
  }
}
