// Reads numbers as people type them in English, such as -3, 1,200 and 2.50.

import decimal

pub fn read_integer(text: Str, low: Int, high: Int) -> Int? {
  claim if result is some(value) { low <= value <= high }

  number = try (try ungrouped(text)).to_int()
  if low <= number <= high { number } else { none }
}

pub fn read_decimal<Number: Decimal>(text: Str, low: Number, high: Number) -> Number? {
  claim if result is some(value) { low <= value <= high }

  number = Number.units(try decimal.read(try ungrouped(text), Number.places))
  if low <= number <= high { number } else { none }
}

// Returns a number without its commas, or none if they don't mark thousands, since 1,5 isn't 15.
// It also refuses an exponent, since 2e4 is likelier to be a part's code.
fn ungrouped(text: Str) -> Text? {
  unsigned = text.strip_prefix("-") else text.trim_prefix("+")
  (whole, fraction) = unsigned.cut('.')
  groups = whole.split(',').list()
  if not groups.all(is_digits) or not is_digits(fraction else "") { return none }
  if groups.size > 1 and not marks_thousands(groups) { return none }
  text.replace(",", "")
}

fn marks_thousands(groups: [Str]) -> Bool {
  require groups.size > 1

  1 <= groups[0].size <= 3
    and not groups[0].starts_with("0")
    and groups[1..].all(group => group.size == 3)
}

fn is_digits(text: Str) -> Bool { text.bytes.all(byte => byte.is_digit()) }
