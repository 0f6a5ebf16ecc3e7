part of decimal

// The digit in one byte of a word. The lowest byte has the first.
spec fn digit(word: u64, k: Int) -> Int {
  require 0 <= k < 8

  Int((word >> (8 * k)) & 15)
}

spec fn half_value(word: u64, k: Int) -> Int {
  require 0 <= k <= 4

  1000 * digit(word, k) + 100 * digit(word, k + 1) + 10 * digit(word, k + 2) + digit(word, k + 3)
}

spec fn word_value(word: u64) -> Int { 10_000 * half_value(word, 0) + half_value(word, 4) }

spec fn has_digits_of(word: u32, n: Int) -> Bool {
  word & 0xf0f0_f0f0 == 0x3030_3030
    and (every k in 0..4 { digit(word, k) <= 9 })
    and half_value(word, 0) == n
}

// Shifting out the bytes that follow some digits gives them leading zeros.
proof fn word_has_value(text: [u8], at: Size, count: Int) {
  require 1 <= count <= 8, at + 8 <= text.size, are_digits(text[at..at + count])
  claim word_value(text.load_le64(at) <<% (64 - 8 * count))
      == value_of_digits(text[at..at + count], 10) by {
    cases count
  }
}

proof fn eight_more_digits(text: [u8], start: Int, middle: Int) {
  require 0 <= start <= middle, middle + 8 <= text.size
  claim value_of_digits(text[start..middle + 8], 10)
    == 100_000_000 * value_of_digits(text[start..middle], 10)
      + value_of_digits(text[middle..middle + 8], 10)
}
