type Usd = Decimal(2)

fn any_integer(text: Str) -> Int? { read_integer(text, Int.min_value(), Int.max_value()) }

test "an integer reads back, with or without commas" (number: Int) {
  expect any_integer("{number}") == number and any_integer(number.with_commas()) == number
}

test "a range includes both of its ends" {
  expect ["0", "1", "+09", "10"].map(text => read_integer(text, 1, 9)) == [none, 1, 9, none]
}

test "what only looks like a number is refused" {
  text = each(
    "",
    "-",
    ".",
    "--1",
    "-+1",
    "1,5",
    "0,500",
    ",500",
    "1234,567",
    "1.2.3",
    "2e1",
    "1 2",
    "99999999999999999999",
  )
  expect any_integer(text) is none and read_decimal<Usd>(text, -9_999_999, 9_999_999) is none
}

test "a decimal is exact, and is never rounded" {
  expect read_decimal<Usd>("1,234.5", 0, 9_999) == 1234.50
    and read_decimal<Usd>("-.5", -1, 1) == -0.50
  expect read_decimal<Usd>("1.005", 0, 9) is none and read_decimal<Usd>("9.01", 0, 9) is none
  expect any_integer("2.5") is none
}
