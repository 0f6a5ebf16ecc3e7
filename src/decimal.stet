// Converts decimal numbers eight digits at a time, as the bytes of one word.
must not panic

part proofs/decimal

pub spec fn are_digits(text: [u8]) -> Bool {
  every byte in text { '0' <= byte <= '9' }
}

// Reads the `size` digits from `at`. It may look at what follows them.
pub inline fn parse(text: [u8], at: Size, size: Int) -> u64 {
  require 1 <= size <= 16, at + max(size, 8) <= text.size
  proved require are_digits(text[at..at + size])
  claim result == value_of_digits(text[at..at + size], 10)

  if size <= 8 { return leading_digits(text, at, size) }
  proof eight_more_digits(text, at, at + size - 8)
  leading_digits(text, at, size - 8) * 100_000_000 + leading_digits(text, at + size - 8, 8)
}

inline fn leading_digits(text: [u8], at: Size, count: Int) -> u64 {
  require 1 <= count <= 8, at + 8 <= text.size
  proved require are_digits(text[at..at + count])
  claim result == value_of_digits(text[at..at + count], 10)

  proof word_has_value(text, at, count)
  join_digits(text.load_le64(at) <<% (64 - 8 * count))
}

// Each step joins neighboring groups of digits. The products overflow into bits that are dropped.
inline fn join_digits(word: u64) -> u64 {
  claim result == word_value(word)

  ones = word & 0x0f0f_0f0f_0f0f_0f0f
  pairs = ((ones *% (1 + (10 << 8))) >> 8) & 0x00ff_00ff_00ff_00ff
  fours = ((pairs *% (1 + (100 << 16))) >> 16) & 0x0000_ffff_0000_ffff
  (fours *% (1 + (10_000 << 32))) >> 32
}

expect parse("12345678", 0, 3) == 123
expect parse("x9999999999999999", 1, 16) == 9_999_999_999_999_999

// Writing a number may overwrite this many bytes, however short it is.
pub const max_digits = 20

// Writes the number at `at`, and returns where it ends.
pub inline fn write(edit text: [u8], at: Size, number: u64) -> Size {
  require at + max_digits <= text.size
  claim at < result <= at + max_digits
  claim text[..result] == (old text)[..at] + signed_decimal(number) by {
    one_decimal(text[at..result])
  }

  if number < word_limit { return write_short(edit text, at, u32(number)) }

  upper = number / word_limit
  lowest = u32(number - upper * word_limit)
  if upper < word_limit {
    end = write_short(edit text, at, u32(upper))
    return write_eight(edit text, end, lowest, proof_only(at))
  }

  end = write_short(edit text, at, u32(upper / word_limit))
  middle = write_eight(edit text, end, u32(upper % word_limit), proof_only(at))
  write_eight(edit text, middle, lowest, proof_only(at))
}

// The lowest number whose digits don't fit in a word.
const word_limit = 100_000_000

inline fn write_short(edit text: [u8], at: Size, number: u32) -> Size {
  require at + 8 <= text.size, number < word_limit
  claim at < result <= at + (if number < 10_000 { 4 } else { 8 })
  claim text[..at] == (old text)[..at]
  claim are_digits(text[at..result]) and value_of_digits(text[at..result], 10) == number
  claim if number == 0 { result == at + 1 } else { text[at] != '0' }

  // Only a zero has none of its low four bits set. The last digit stays, even if it's one.
  digits = eight_digits(number)
  padding_bits = ((digits & 0x0f0f_0f0f_0f0f_0f0f) | (1 << 56)).trailing_zeros() & 56
  text.store_le64(at, digits >> padding_bits)

  spec size = 8 - padding_bits / 8
  prove every k in 0..8 {
    if k < 8 - size { digit(digits, k) == 0 }
  }

  prove size == 1 or digit(digits, 8 - size) != 0
  prove every k in 0..size { text[at + k] == '0' + digit(digits, k + 8 - size) } by { cases size }
  prove word_value(text.load_le64(at) <<% (64 - 8 * size)) == number by { cases size }
  proof word_has_value(text, at, size)
  at + 8 - padding_bits / 8
}

// Adds eight more digits to the number that begins at `start`.
inline fn write_eight(edit text: [u8], at: Size, number: u32, start: ProofOnly<Size>) -> Size {
  require at + 8 <= text.size, number < word_limit
  proved require start < at
  claim result == at + 8 and text[..at] == (old text)[..at] and are_digits(text[at..result])
  claim value_of_digits(text[start..result], 10)
    == word_limit * value_of_digits((old text)[start..at], 10) + number

  digits = eight_digits(number)
  text.store_le64(at, digits)
  proof word_has_value(text, at, 8)
  proof eight_more_digits(text, start, at)
  at + 8
}

inline fn eight_digits(number: u32) -> u64 {
  require number < word_limit
  claim word_value(result) == number
  claim result & 0xf0f0_f0f0_f0f0_f0f0 == 0x3030_3030_3030_3030
  claim every k in 0..8 { digit(result, k) <= 9 }

  u64(four_digits.words[number / 10_000]) | (u64(four_digits.words[number % 10_000]) << 32)
}

type DigitTable { words: [u32; 10_000] }
  claim every n in 0..10_000 { has_digits_of(@words[n], n) }

const four_digits = DigitTable()

fn DigitTable.new() -> DigitTable {
  var words = [u32(0); 10_000]
  for n in 0..10_000 { words[n] = digits_of(n) }
  DigitTable { words }
}

fn digits_of(n: Int) -> u32 {
  require 0 <= n < 10_000
  claim has_digits_of(result, n)

  u32(0x3030_3030 + n / 1000 + ((n / 100 % 10) << 8) + ((n / 10 % 10) << 16) + ((n % 10) << 24))
}
