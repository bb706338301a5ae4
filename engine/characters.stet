// Finds the characters at and before a byte of the line, and says which are letters or numbers.

import unicode

pub fn char_at(line: Str, at: Int) -> Char? { (try line.bytes.decode_char(at)).0 }

pub fn char_before(line: Str, at: Size) -> Char? {
  claim result == previous_character(line, at)

  for start in reverse 0..at {
    if char_at(line, start) is some(char) { return char }
  }

  none
}

pub fn is_digit(char: Char?) -> Bool { char is some(found) and found.is_digit() }

// This includes fractions such as ½, and the digits of other scripts.
pub fn is_numeral(char: Char?) -> Bool {
  char is some(found) and unicode.category(found) is :decimal_number | :other_number
}

// Says whether the character that begins at this byte is a letter or a digit. A combining accent
// counts as part of its letter, and a selector as part of whatever it follows.
pub fn is_alphanumeric_at(line: Str, at: Size) -> Bool {
  var start: Int = at
  while is_selector(char_at(line, start)) and char_before(line, start) is some(previous) {
    start -= previous.utf8_size()
  }

  char = char_at(line, start) else return false

  // These are the only letters and digits that a selector turns into emoji.
  if char is 'ℹ' | '0'..='9' and is_selector(char_at(line, start + char.utf8_size())) {
    return false
  }

  unicode.is_letter(char)
    or unicode.category(char) is :decimal_number | :nonspacing_mark | :spacing_mark
}

pub fn is_alphanumeric_before(line: Str, at: Size) -> Bool {
  char_before(line, at) is some(char) and is_alphanumeric_at(line, at - char.utf8_size())
}

// A selector shows the symbol before it as text or as an emoji. Unicode counts it as an accent.
pub fn is_selector(char: Char?) -> Bool { char is some('\u{fe0e}' | '\u{fe0f}') }

pub spec fn character(line: Str, at: Int) -> Char? {
  if 0 <= at < line.size <= Size.max_items() and line.bytes.decode_char(at) is some((char, _)) {
    char
  } else {
    none
  }
}

pub spec fn previous_character(line: Str, at: Int) -> Char? {
  if at <= 0 {
    none
  } else {
    character(line, at - 1) else previous_character(line, at - 1)
  }
}
