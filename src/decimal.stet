// Converts decimal numbers eight digits at a time, as the bytes of one word.

// The bytes from `at` have to be `size` digits. It may look at what follows them.
pub inline fn parse(text: [u8], at: Size, size: Int) -> u64 {
  require 1 <= size <= 16, at + max(size, 8) <= text.size

  if size <= 8 { return leading_digits(text.load_le64(at), size) }
  leading_digits(text.load_le64(at), size - 8) * 100_000_000
    + leading_digits(text.load_le64(at + size - 8), 8)
}

// Each step joins neighboring groups of digits. The products overflow into bits that are dropped.
inline fn leading_digits(word: u64, count: Int) -> u64 {
  require 1 <= count <= 8

  ones = (word <<% (64 - 8 * count)) & 0x0f0f_0f0f_0f0f_0f0f
  pairs = ((ones *% (1 + (10 << 8))) >> 8) & 0x00ff_00ff_00ff_00ff
  fours = ((pairs *% (1 + (100 << 16))) >> 16) & 0x0000_ffff_0000_ffff
  (fours *% (1 + (10_000 << 32))) >> 32
}

expect parse("12345678", 0, 3) == 123
expect parse("x9999999999999999", 1, 16) == 9_999_999_999_999_999
