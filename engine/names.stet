// Keeps stray punctuation from the ends of a name, which is a text field's unquoted value.

import ./punctuation { is_stray, value_of, with_brackets_of_one_kind }
import ./spans { Span }
import ./words { Word }

// Returns the name in a value that runs from `first` to `last`. It's none if one of those words
// would be left with nothing, since a shorter run of words gives that name.
pub fn without_stray_ends(
  line: Str,
  value: Span,
  first: Word,
  last: Word,
  of_quotations: Set<Size>,
) -> Span? {
  claim if result is some(name) { value.start <= name.start < name.end <= value.end }

  rest = try without_bytes(line, value, first, last, of_quotations)
  head = try rest.shared_with(first.span)
  tail = try rest.shared_with(last.span)
  name = try without_stray_words(line, rest, head, tail)
  if name.overlaps(head) and name.overlaps(tail) { name } else { none }
}

// Takes these bytes off the ends of a value, and then any punctuation that's left around it.
fn without_bytes(line: Str, value: Span, first: Word, last: Word, bytes: Set<Size>) -> Span? {
  var room = value
  while room.start < room.end and bytes.has(room.start) { room.start += 1 }
  while room.start < room.end and bytes.has(room.end - 1) { room.end -= 1 }
  if room == value { return value }

  head = try room.shared_with(first.span)
  tail = try room.shared_with(last.span)
  value_of(line, Word.plain(line, head), Word.plain(line, tail), 0, 0)
}

// If a value's first or last word is only punctuation, keeps just those of its brackets that
// enclose the rest, as in "Ann ( Sales )."
fn without_stray_words(line: Str, value: Span, head: Span, tail: Span) -> Span? {
  if is_stray(value.of(line)) { return none }

  var name = value
  if is_stray(head.of(line)) { name.start = head.end }
  if is_stray(tail.of(line)) { name.end = tail.start }
  if name == value { return value }

  with_brackets_of_one_kind(line, name, value)
}
