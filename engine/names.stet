// Keeps stray punctuation from the ends of a name, which is a text field's unquoted value.

import ./words { Span, Word, end_of_closing, start_of_opening, value_of }

// Returns the bytes of the punctuation that opens or closes a quotation, as in `("urgent").`
pub fn punctuation_of_quotations(line: Str, words: [Word]) -> Set<Size> {
  var bytes = Set<Size>()
  for index, word in words {
    if not word.is_quoted { continue }
    for at in start_of_opening(line, words, index)..word.span.start { bytes.add(at) }
    for at in word.span.end..end_of_closing(line, words, index) { bytes.add(at) }
  }

  bytes
}

// Returns the name in a value that runs from `first` to `last`. It's none if one of those words
// would be left with nothing, since a shorter run of words gives that name.
pub fn tidy(line: Str, value: Span, first: Word, last: Word, of_quotations: Set<Size>) -> Span? {
  claim if value.start < value.end <= line.size and result is some(name) {
    value.start <= name.start < name.end <= value.end
  }

  var room = value
  while room.start < room.end and of_quotations.has(room.start) { room.start += 1 }
  while room.start < room.end and of_quotations.has(room.end - 1) { room.end -= 1 }
  if room == value { return value }

  head = try room.shared_with(first.span)
  tail = try room.shared_with(last.span)
  value_of(line, Word.plain(line, head), Word.plain(line, tail), 0, 0)
}
