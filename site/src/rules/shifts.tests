test "every shift's number reads back" {
  for number in 1..=9999 { expect parse_number("{number}") == number }
  expect parse_number(" 012 ") == 12
}

test "nothing else is a shift's number" {
  text = each(
    "",
    " ",
    "0",
    "10000",
    "1.5",
    "-1",
    "+1",
    "1e3",
    "1,000",
    "1 2",
    "abc",
    "12a",
    "9".repeat(30),
  )
  expect parse_number(text) is none
}

test number_after {
  1    => 2
  9998 => 9999
  9999 => 1
}
