test "every puzzle's number can be typed, with or without zeros before it and spaces round it" {
  for number in 1..=9999 {
    for typed in ["{number}", " 0{number} ", "{"0".repeat(30)}{number}", "\u{a0}{number}\t"] {
      expect parse_number(typed) == number
    }
  }
}

test "nothing else is taken for a number" {
  typed = each(
    "0",
    "000",
    "10000",
    "-3",
    "+3",
    "2.5",
    "1e3",
    "0x10",
    "1,000",
    "1 2",
    "7th",
    "sxth",
    "٣",
    " ",
    "",
    "18446744073709551617",
  )
  expect parse_number(typed) is none
}
