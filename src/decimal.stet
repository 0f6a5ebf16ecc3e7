// Converts decimal numbers eight digits at a time, as the bytes of one word.

// The bytes from `at` have to be `size` digits. It may look at what follows them.
pub inline fn parse(text: [u8], at: Size, size: Int) -> u64 {
  require 1 <= size <= 16, at + max(size, 8) <= text.size

  if size <= 8 { return leading_digits(text.load_le64(at), size) }
  leading_digits(text.load_le64(at), size - 8) * 100_000_000
    + leading_digits(text.load_le64(at + size - 8), 8)
}

// Each step joins neighboring groups of digits. The products overflow into bits that are dropped.
inline fn leading_digits(word: u64, count: Int) -> u64 {
  require 1 <= count <= 8

  ones = (word <<% (64 - 8 * count)) & 0x0f0f_0f0f_0f0f_0f0f
  pairs = ((ones *% (1 + (10 << 8))) >> 8) & 0x00ff_00ff_00ff_00ff
  fours = ((pairs *% (1 + (100 << 16))) >> 16) & 0x0000_ffff_0000_ffff
  (fours *% (1 + (10_000 << 32))) >> 32
}

expect parse("12345678", 0, 3) == 123
expect parse("x9999999999999999", 1, 16) == 9_999_999_999_999_999

// Writing a number may overwrite this many bytes, however short it is.
pub const max_digits = 20

// Writes the number at `at`, and returns where it ends.
pub inline fn write(edit text: [u8], at: Size, number: u64) -> Size {
  require at + max_digits <= text.size
  claim at < result <= at + max_digits

  if number < word_limit { return write_short(edit text, at, number) }

  (upper, lowest) = (number / word_limit, number % word_limit)
  if upper < word_limit {
    end = write_short(edit text, at, upper)
    text.store_le64(end, eight_digits(lowest) | zeros)
    return end + 8
  }

  end = write_short(edit text, at, upper / word_limit)
  text.store_le64(end, eight_digits(upper % word_limit) | zeros)
  text.store_le64(end + 8, eight_digits(lowest) | zeros)
  end + 16
}

// The lowest number whose digits don't fit in a word.
const word_limit = 100_000_000

const zeros: u64 = 0x3030_3030_3030_3030

inline fn write_short(edit text: [u8], at: Size, number: u64) -> Size {
  require at + 8 <= text.size, number < word_limit

  digits = eight_digits(number)
  padding = min(digits.trailing_zeros(), 56) / 8  // The last digit stays, even if it's a zero.
  text.store_le64(at, (digits | zeros) >> (8 * padding))
  at + 8 - padding
}

// Returns a digit in each byte, with the highest in the lowest. Each step halves every group of
// digits at once, and divides by multiplying and shifting.
inline fn eight_digits(number: u64) -> u64 {
  require number < word_limit

  fours = (number / 10_000) | ((number % 10_000) << 32)
  hundreds = ((fours * 10_486) >> 20) & 0x0000_007f_0000_007f
  pairs = hundreds | ((fours - 100 * hundreds) << 16)
  tens = ((pairs * 103) >> 10) & 0x000f_000f_000f_000f
  tens | ((pairs - 10 * tens) << 8)
}
