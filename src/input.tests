table Gap | text: Str {
  space   | " "
  tab     | "\t"
  comma   | ","
  mixed   | " \t, "
}

test "a link reads back as it was written" (link: Link, gap: Gap, is_padded: Bool) {
  padding = if is_padded { " \t" } else { "" }
  expect parse_line("{padding}{link.first}{gap.text}{link.second}{padding}") == link
}

test "blank lines and comments are skipped" {
  expect parse_line(each("", " \t", "#", " # 1 2")) == none
}

test "anything else is refused" {
  line = each(
    "7",
    "7 ",
    "7,",
    ",7",
    ",7 8",
    "7,,8",
    "7 8 9",
    "7 8,",
    "7 8x",
    "7x 8",
    "-7 8",
    "7 +8",
    "7.0 8",
    "7 8 # note",
    "a b",
  )
  expect parse_line(line) fails :not_a_link
}

test "the ends of the range" {
  expect parse_line("18446744073709551615 000") == Link { first: Entry.max_value(), second: 0 }
  expect parse_line(each("18446744073709551616 0", "0 18446744073709551616")) fails :too_high
}
