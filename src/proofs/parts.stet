part of parts

spec fn Keys.rank(self, offset: u32) -> Int {
  opaque

  claim 0 <= result <= u64.max_value()

  (@bytes.le64(offset) else 0) & @mask
}

spec fn Digit.bucket_of(self, offset: u32) -> Int {
  opaque

  (@keys.rank(offset) - @lowest) >> @shift
}

spec fn is_sorted(keys: Keys, order: [u32]) -> Bool { in_order(order, offset => keys.rank(offset)) }

spec fn is_apart(keys: Keys, order: [u32], at: Int) -> Bool {
  0 <= at <= order.size and is_cut(order, offset => keys.rank(offset), at)
}

spec fn is_sorted_up_to(keys: Keys, order: [u32], at: Int) -> Bool {
  is_apart(keys, order, at) and is_sorted(keys, order[..at])
}

spec fn bounds_of(starts: [u32], size: Int) -> [Int] {
  opaque

  claim result.size == starts.size + 1 and result[starts.size] == size
  claim every b in 0..starts.size { result[b] == starts[b] }

  starts.map(start => Int(start)) + [size]
}

// A lower bucket has lower keys. If no bits were shifted out, a bucket has only one.
proof fn buckets_are_apart(digit: Digit, order: [u32], bounds: [Int]) {
  require sorting.is_dealt(order, offset => digit.bucket_of(offset), bounds)
  require bounds.size > 0, bounds[0] == 0, bounds[bounds.size - 1] == order.size
  require every j in 0..bounds.size {
    every i in 0..j { bounds[i] <= bounds[j] }
  }

  claim every b in 0..bounds.size { is_apart(digit.keys, order, bounds[b]) }
  claim if digit.shift == 0 { is_sorted(digit.keys, order) }

  prove every j in 0..order.size {
    every i in 0..j {
      if digit.shift == 0 or sorting.bucket_at(bounds, i) != sorting.bucket_at(bounds, j) {
        digit.keys.rank(order[i]) <= digit.keys.rank(order[j])
      }
    }
  } by {
    prove sorting.bucket_at(bounds, i) <= sorting.bucket_at(bounds, j)
  }
}
