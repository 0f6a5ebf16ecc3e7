// The key of a note on a shared entry (sharing.stet). It's twice one of the entry's positions, plus
// one if that's a repeat, as all but one of them are. So notes sort by position.
pub inline fn of(position: u64, is_repeat: Bool) -> u64 {
  claim position_in(result) == position and marks_repeat(result) == is_repeat

  2 * position + u64(Int(is_repeat))
}

pub inline fn position_in(key: u64) -> Int { Int(key / 2) }

pub inline fn marks_repeat(key: u64) -> Bool { key % 2 == 1 }

// The positions from `start` up to `end` have the keys from `lowest_from(start)` to
// `highest_before(end)`.
pub inline fn lowest_from(start: Size) -> u64 { of(u64(start), false) }

pub inline fn highest_before(end: Int) -> u64 { of(u64(end - 1), true) }

expect (lowest_from(3), highest_before(5)) == (6, 9)
