// Keeps stray punctuation from the ends of a name, which is a text field's unquoted value.

import ./spans { Span }
import ./words { Word, end_of_closing, is_closing_punctuation, start_of_opening, value_of }

// Returns the bytes of the punctuation that opens or closes a quotation, as in `("urgent").`
pub fn punctuation_of_quotations(line: Str, words: [Word]) -> Set<Size> {
  var bytes = Set<Size>()
  for index, word in words {
    if not word.is_quoted { continue }
    for at in start_of_opening(line, words, index)..word.span.start { bytes.add(at) }
    for at in word.span.end..end_of_closing(line, words, index) { bytes.add(at) }
  }

  bytes
}

// Returns the name in a value that runs from `first` to `last`. It's none if one of those words
// would be left with nothing, since a shorter run of words gives that name.
pub fn tidy(line: Str, value: Span, first: Word, last: Word, of_quotations: Set<Size>) -> Span? {
  claim if result is some(name) { value.start <= name.start < name.end <= value.end }

  rest = try without_bytes(line, value, first, last, of_quotations)
  head = try rest.shared_with(first.span)
  tail = try rest.shared_with(last.span)
  name = try without_stray_words(line, rest, head, tail)
  if name.overlaps(head) and name.overlaps(tail) { name } else { none }
}

// Takes these bytes off the ends of a value, and then any punctuation that's left around it.
fn without_bytes(line: Str, value: Span, first: Word, last: Word, bytes: Set<Size>) -> Span? {
  var room = value
  while room.start < room.end and bytes.has(room.start) { room.start += 1 }
  while room.start < room.end and bytes.has(room.end - 1) { room.end -= 1 }
  if room == value { return value }

  head = try room.shared_with(first.span)
  tail = try room.shared_with(last.span)
  value_of(line, Word.plain(line, head), Word.plain(line, tail), 0, 0)
}

// If a value's first or last word is only punctuation, keeps just those of its brackets that
// enclose the rest, as in "Ann ( Sales )."
fn without_stray_words(line: Str, value: Span, head: Span, tail: Span) -> Span? {
  if is_stray(value.of(line)) { return none }

  var name = value
  if is_stray(head.of(line)) { name.start = head.end }
  if is_stray(tail.of(line)) { name.end = tail.start }
  if name == value { return value }

  var room = copy name
  while room.start > value.start and line[room.start - 1] is '(' | '[' { room.start -= 1 }
  while room.end < value.end and line[room.end] is ')' | ']' { room.end += 1 }

  paired = paired_brackets(line, room)
  while name.start > room.start and paired.has(name.start - 1) { name.start -= 1 }
  while name.end < room.end and paired.has(name.end) { name.end += 1 }
  name
}

fn is_stray(text: Str) -> Bool {
  text.chars.all(
    char => char.is_space() or char is '-' | '–' | '—' | '(' | '[' or is_closing_punctuation(char)
  )
}

// Returns where a stretch has brackets whose partners are in it too. No pair crosses a bracket that
// has no partner.
fn paired_brackets(line: Str, stretch: Span) -> Set<Size> {
  var paired = Set<Size>(), unclosed = List<Size>()
  for at in stretch.start..stretch.end {
    if line[at] is '(' | '[' { unclosed.push(at) }
    if line[at] is not (')' | ']') { continue }

    if unclosed.pop() is some(start) and (line[start], line[at]) is ('(', ')') | ('[', ']') {
      paired.add(start)
      paired.add(at)
    } else {
      unclosed.clear()
    }
  }

  paired
}
