// Says what counts as punctuation, and which of it goes with a word, a value or a quotation.

import unicode
import ./spans { Span }
import ./words { Word, is_unquoted }

// Kinds of punctuation

pub fn is_separator(char: Char) -> Bool { char is ',' | ';' }

// One of these may follow a leading cue or a negation, as in "due:Friday".
pub fn is_label_sign(char: Char) -> Bool { char is ':' | '=' }

// A negation may touch the text before it after one of these. A hyphen isn't one, or
// "forget-me-not" would be a negation.
pub fn is_joining_sign(char: Char) -> Bool {
  is_label_sign(char) or is_opening_bracket(char) or is_long_dash(char)
}

fn is_long_dash(char: Char) -> Bool { char is '–' | '—' }

fn is_opening_bracket(char: Char) -> Bool { char is '(' | '[' }
fn is_closing_bracket(char: Char) -> Bool { char is ')' | ']' }

fn are_of_one_kind(opening: Char, closing: Char) -> Bool {
  (opening, closing) is ('(', ')') | ('[', ']')
}

fn is_opening(char: Char) -> Bool { is_opening_bracket(char) or char is '¿' | '¡' }

fn is_closing(char: Char) -> Bool {
  is_closing_bracket(char) or is_separator(char) or char is '.' | ':' | '!' | '?' | '…'
}

// Says whether a text is only such punctuation as can't be a word at the end of a name.
pub fn is_stray(text: Str) -> Bool {
  text.chars.all(
    char => char.is_space()
      or char == '-'
      or is_long_dash(char)
      or is_opening_bracket(char)
      or is_closing(char)
  )
}

pub fn has_closing_bracket(text: Str) -> Bool {
  text.bytes.any(byte => is_closing_bracket(Char(byte)))
}

// The punctuation around a word or a value

pub fn without_opening(text: Str) -> Str { unicode.split_prefix_where(text, is_opening).1 }
pub fn without_closing(text: Str) -> Str { unicode.split_suffix_where(text, is_closing).0 }

pub fn without_separators(word: Str) -> Str {
  claim result.bytes == before_separators(word)

  var end = word.size
  while end > 0 and is_separator(Char(word[end - 1])) { end -= 1 }

  word[..end]
}

pub spec fn before_separators(text: [u8]) -> [u8] {
  claim result.is_prefix_of(text) and every at in result.size..text.size { text[at] is ',' | ';' }

  if text.last() is some(',' | ';') { before_separators(text[..text.size - 1]) } else { text }
}

// Returns a word without the punctuation around it. One that's all punctuation, such as "!!",
// loses only its separators.
pub fn core_of(line: Str, word: Span) -> Span {
  claim word.start <= result.start <= result.end <= word.end

  text = without_separators(word.of(line))
  rest = without_opening(text)
  core = without_closing(rest)
  if core.is_empty() {
    return Span { start: word.start, end: word.start + text.size }
  }

  start = word.start + text.size - rest.size
  Span { start, end: start + core.size }
}

// Returns the text of a value that runs from `first` to `last`, without the punctuation around it.
// `before` and `after` are the sizes of any cues that are attached to those words.
pub fn value_of(line: Str, first: Word, last: Word, before: Size, after: Size) -> Span? {
  claim if first.is_inside(line) and last.is_inside(line) and result is some(value) {
    first.span.start <= value.start < value.end <= last.span.end
      and (before == 0 or first.core.start + before <= value.start)
      and (after == 0 or value.end <= last.core.end - after)
  }

  var core = Span { start: first.core.start + before, end: last.core.end - after }
  if core.start >= core.end { return none }

  var room = Span { start: first.span.start, end: last.span.end }
  if after > 0 { room.end = core.end }
  if before > 0 {
    room.start = core.start

    // A bracket may open after the cue, as in "due:(Friday)".
    end = min(first.core.end, core.end)
    rest = without_opening(line[core.start..end])
    if not rest.is_empty() { core.start = end - rest.size }
  }

  with_brackets_of_any_kind(line, core, room)
}

// Brackets
//
// A value takes back a bracket whose partner is inside it, and there are two ways to find partners.
// A bracket in one of the value's own words may pair with either kind, so "Ann (Sales]" is kept
// whole. One in a word that's only punctuation needs its own kind, so "Ann ( Sales ]" loses its
// "]".

// Takes back from `room` each bracket that has a partner of either kind in `core`, as in "f(x)".
fn with_brackets_of_any_kind(line: Str, core: Span, room: Span) -> Span {
  claim if room.contains(core) { room.contains(result) and result.contains(core) }

  var unopened = 0, unclosed = 0
  for byte in core.of(line).bytes {
    if is_opening_bracket(Char(byte)) {
      unclosed += 1
    } else if is_closing_bracket(Char(byte)) {
      if unclosed > 0 { unclosed -= 1 } else { unopened += 1 }
    }
  }

  var whole = core
  for at in reverse room.start..core.start {
    if unopened > 0 and is_opening_bracket(Char(line[at])) {
      whole.start = at
      unopened -= 1
    }
  }

  for at in core.end..room.end {
    if unclosed > 0 and is_closing_bracket(Char(line[at])) {
      whole.end = at + 1
      unclosed -= 1
    }
  }

  whole
}

// Takes back from `room` the brackets that touch `core` and have a partner of their own kind, as in
// "Ann ( Sales )".
pub fn with_brackets_of_one_kind(line: Str, core: Span, room: Span) -> Span {
  var widest = copy core
  while widest.start > room.start and is_opening_bracket(Char(line[widest.start - 1])) {
    widest.start -= 1
  }

  while widest.end < room.end and is_closing_bracket(Char(line[widest.end])) { widest.end += 1 }

  paired = pairs_of_one_kind(line, widest)
  var whole = core
  while whole.start > widest.start and paired.has(whole.start - 1) { whole.start -= 1 }
  while whole.end < widest.end and paired.has(whole.end) { whole.end += 1 }
  whole
}

// Returns where a stretch has brackets whose partners are in it too. No pair crosses a bracket that
// has no partner.
fn pairs_of_one_kind(line: Str, stretch: Span) -> Set<Size> {
  var paired = Set<Size>(), unclosed = List<Size>()
  for at in stretch.start..stretch.end {
    char = Char(line[at])
    if is_opening_bracket(char) { unclosed.push(at) }
    if not is_closing_bracket(char) { continue }

    if unclosed.pop() is some(start) and are_of_one_kind(Char(line[start]), char) {
      paired.add(start)
      paired.add(at)
    } else {
      unclosed.clear()
    }
  }

  paired
}

// A quotation's punctuation
//
// That's the opening punctuation that runs up to its first mark, and the closing punctuation that
// runs on from its last. A line is split at those marks, so each run is either whole words or the
// edge of a longer one. The first two functions find the runs, and the rest are built on them.

fn opening_before(line: Str, word: Word) -> Span {
  end = word.span.start
  Span { start: end - unicode.split_suffix_where(line[..end], is_opening).1.size, end }
}

fn closing_after(line: Str, word: Word) -> Span {
  start = word.span.end
  Span { start, end: start + unicode.split_prefix_where(line[start..], is_closing).0.size }
}

// Returns the bytes of every quotation's punctuation.
pub fn of_quotations(line: Str, words: [Word]) -> Set<Size> {
  var bytes = Set<Size>()
  for word in words {
    if not word.is_quoted { continue }
    for run in [opening_before(line, word), closing_after(line, word)] {
      for at in run.start..run.end { bytes.add(at) }
    }
  }

  bytes
}

// Where a quotation's opening punctuation is.
pub type Opening =
  | absent
  // It's all of the word before, as in `for ("Ann")`.
  | own_word
  // It's the end of the word before, from this byte on, as in `for:("Ann")`.
  | ends_word(Size)

// A word that isn't a quotation has its punctuation inside it, so for that it's absent.
pub fn opening_of(line: Str, words: [Word], index: Size) -> Opening {
  if index == 0 or not words[index].is_quoted { return :absent }
  run = opening_before(line, words[index])
  if run.start == run.end { return :absent }
  if is_within(words[index - 1], run) { :own_word } else { :ends_word(run.start) }
}

// Returns the index after this word and the words that are only its closing punctuation.
pub fn end_with_closing(line: Str, words: [Word], index: Size) -> Size {
  claim index < result <= words.size and is_unquoted(words, index + 1, result)

  run = closing_after(line, words[index])
  var end = index + 1
  while end < words.size and is_within(words[end], run) { end += 1 }

  end
}

fn is_within(word: Word, run: Span) -> Bool { not word.is_quoted and run.contains(word.span) }
