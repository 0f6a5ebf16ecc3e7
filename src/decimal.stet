// Converts decimal numbers eight digits at a time, as the bytes of one word.
must not panic

// The bytes from `at` have to be `size` digits. It may look at what follows them.
pub inline fn parse(text: [u8], at: Size, size: Int) -> u64 {
  require 1 <= size <= 16, at + max(size, 8) <= text.size

  if size <= 8 { return leading_digits(text.load_le64(at), size) }
  leading_digits(text.load_le64(at), size - 8) * 100_000_000
    + leading_digits(text.load_le64(at + size - 8), 8)
}

// Each step joins neighboring groups of digits. The products overflow into bits that are dropped.
inline fn leading_digits(word: u64, count: Int) -> u64 {
  require 1 <= count <= 8

  ones = (word <<% (64 - 8 * count)) & 0x0f0f_0f0f_0f0f_0f0f
  pairs = ((ones *% (1 + (10 << 8))) >> 8) & 0x00ff_00ff_00ff_00ff
  fours = ((pairs *% (1 + (100 << 16))) >> 16) & 0x0000_ffff_0000_ffff
  (fours *% (1 + (10_000 << 32))) >> 32
}

expect parse("12345678", 0, 3) == 123
expect parse("x9999999999999999", 1, 16) == 9_999_999_999_999_999

// Writing a number may overwrite this many bytes, however short it is.
pub const max_digits = 20

// Writes the number at `at`, and returns where it ends.
pub inline fn write(edit text: [u8], at: Size, number: u64) -> Size {
  require at + max_digits <= text.size
  claim at < result <= at + max_digits

  if number < word_limit { return write_short(edit text, at, u32(number)) }

  upper = number / word_limit
  lowest = u32(number - upper * word_limit)
  if upper < word_limit {
    end = write_short(edit text, at, u32(upper))
    text.store_le64(end, eight_digits(lowest))
    return end + 8
  }

  end = write_short(edit text, at, u32(upper / word_limit))
  text.store_le64(end, eight_digits(u32(upper % word_limit)))
  text.store_le64(end + 8, eight_digits(lowest))
  end + 16
}

// The lowest number whose digits don't fit in a word.
const word_limit = 100_000_000

inline fn write_short(edit text: [u8], at: Size, number: u32) -> Size {
  require at + 8 <= text.size, number < word_limit

  // Only a zero has none of its low four bits set. The last digit stays, even if it's one.
  digits = eight_digits(number)
  padding_bits = ((digits & 0x0f0f_0f0f_0f0f_0f0f) | (1 << 56)).trailing_zeros() & 56
  text.store_le64(at, digits >> padding_bits)
  at + 8 - padding_bits / 8
}

inline fn eight_digits(number: u32) -> u64 {
  require number < word_limit

  u64(four_digits[number / 10_000]) | (u64(four_digits[number % 10_000]) << 32)
}

const four_digits: List<u32> = List.filled_by(10_000, n => n.zero_pad(4).bytes.load_le32(0))
