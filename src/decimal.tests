fn check_number(number: u64) {
  var text = [u8('#'); max_digits + 1]
  end = write(edit text, 1, number)
  expect text[..end] == "#{number}".bytes
  if end - 1 <= 16 { expect parse(text, 1, end - 1) == number }
}

test "a number is written as the library writes it, and reads back" (number: u64, shift: u8) {
  check_number(number >> (shift % 64))
}

test "the ends of every length" {
  for length in 0..20 {
    check_number(u64(10).pow(length))
    check_number(u64(10).pow(length) - 1)
  }

  check_number(u64.max_value())
}

test "every group of four digits, in each half of a word" {
  for group in 0..10_000 { check_number(u64(10_000 * group + 9999 - group)) }
}
