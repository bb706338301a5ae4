// Splits a line into words. A quotation is one word, however many spaces it holds.

part quotations, word_rules

import unicode
import ./characters {
  char_at, char_before, character, is_alphanumeric_at, is_alphanumeric_before, is_digit, is_numeral,
  previous_character,
}
import ./spans { Span }

pub data Word {
  span: Span,
  // The word without the punctuation or the quotation marks around it.
  core: Span,
  is_quoted: Bool,
}

pub fn Word.plain(line: Str, span: Span) -> Word {
  Word { span, core: core_of(line, span), is_quoted: false }
}

pub fn Word.is_only_separators(self) -> Bool { not @is_quoted and @core.start == @core.end }

pub fn Word.ends_in_separator(self, line: Str) -> Bool { is_separator(Char(line[@span.end - 1])) }

// Says whether the word with this index is just closing punctuation, and touches the one before it.
pub fn closes_previous(line: Str, words: [Word], index: Size) -> Bool {
  word = words.get(index) else return false
  not word.is_quoted
    and words.get(index - 1)?.span.end == word.span.start
    and without_closing_punctuation(word.span.of(line)).is_empty()
}

// Says whether the word with this index has a word of just opening punctuation touching its start.
pub fn follows_opening(line: Str, words: [Word], index: Size) -> Bool {
  previous = words.get(index - 1) else return false
  not previous.is_quoted
    and previous.span.end == words[index].span.start
    and without_opening_punctuation(previous.span.of(line)).is_empty()
}

pub fn split(line: Str) -> List<Word> {
  claim are_laid_out(result, line)

  // Nothing is left out but the spaces outside quotations.
  claim hold_text_before(result, line, line.size)

  // The cores of the quoted words are the quoted text, and nothing else.
  claim every word in result { word.marks_quoted_text(line) and word.sheds_only_marks(line) }

  scanner = Scanner.new(line)
  var words = List<Word>(), at = 0
  while char_at(line, at) is some(char) {
    invariant line.is_boundary(at) and (at == line.size or open_quotation(line, at) is none)
    invariant are_in_order(words) and hold_text_before(words, line, at)
    invariant every word in words {
      word.span.end <= at
        and word.is_inside(line)
        and word.marks_quoted_text(line)
        and word.sheds_only_marks(line)
    }

    decreases line.size - at

    proof step_over_character(line, at)
    if char.is_space() {
      at += char.utf8_size()
    } else {
      word = scanner.quotation_at(at) else scanner.plain_word_at(at)
      words.push(word)
      at = word.span.end
    }
  }

  words
}

// Returns a word without the punctuation around it. One that's all punctuation, such as "!!",
// loses only its separators.
fn core_of(line: Str, word: Span) -> Span {
  claim word.start <= result.start <= result.end <= word.end

  text = without_separators(word.of(line))
  rest = without_opening_punctuation(text)
  core = without_closing_punctuation(rest)
  if core.is_empty() {
    return Span { start: word.start, end: word.start + text.size }
  }

  start = word.start + text.size - rest.size
  Span { start, end: start + core.size }
}

// Returns the text of a value that runs from `first` to `last`, without the punctuation around it.
// `before` and `after` are the sizes of any cues that are attached to those words.
pub fn value_of(line: Str, first: Word, last: Word, before: Size, after: Size) -> Span? {
  claim if first.is_inside(line) and last.is_inside(line) and result is some(value) {
    first.span.start <= value.start < value.end <= last.span.end
      and (before == 0 or first.core.start + before <= value.start)
      and (after == 0 or value.end <= last.core.end - after)
  }

  var core = Span { start: first.core.start + before, end: last.core.end - after }
  if core.start >= core.end { return none }

  var room = Span { start: first.span.start, end: last.span.end }
  if after > 0 { room.end = core.end }
  if before > 0 {
    room.start = core.start

    // A bracket may open after the cue, as in "due:(Friday)".
    end = min(first.core.end, core.end)
    rest = without_opening_punctuation(line[core.start..end])
    if not rest.is_empty() { core.start = end - rest.size }
  }

  with_own_brackets(line, core, room)
}

// Takes back from `room` each bracket whose partner is inside `core`, as in "f(x)".
fn with_own_brackets(line: Str, core: Span, room: Span) -> Span {
  claim if room.contains(core) { room.contains(result) and result.contains(core) }

  var unopened = 0, unclosed = 0
  for byte in core.of(line).bytes {
    match byte {
      '(' | '[' => unclosed += 1
      ')' | ']' if unclosed > 0 => unclosed -= 1
      ')' | ']' => unopened += 1
      else => {}
    }
  }

  var whole = core
  for at in reverse room.start..core.start {
    if unopened > 0 and line[at] is '(' | '[' {
      whole.start = at
      unopened -= 1
    }
  }

  for at in core.end..room.end {
    if unclosed > 0 and line[at] is ')' | ']' {
      whole.end = at + 1
      unclosed -= 1
    }
  }

  whole
}

pub fn without_opening_punctuation(text: Str) -> Str {
  unicode.split_prefix_where(text, is_opening_punctuation).1
}

fn is_opening_punctuation(char: Char) -> Bool { char is '(' | '[' | '¿' | '¡' }

// Returns where the opening punctuation that runs up to the word with this index begins.
pub fn start_of_opening(line: Str, words: [Word], index: Size) -> Size {
  start = words[index].span.start
  start - unicode.split_suffix_where(line[..start], is_opening_punctuation).1.size
}

pub fn without_closing_punctuation(text: Str) -> Str {
  unicode.split_suffix_where(text, is_closing_punctuation).0
}

pub fn is_closing_punctuation(char: Char) -> Bool {
  is_separator(char) or char is ')' | ']' | '.' | ':' | '!' | '?' | '…'
}

// Returns where the closing punctuation that runs on from the word with this index ends.
pub fn end_of_closing(line: Str, words: [Word], index: Size) -> Size {
  end = words[index].span.end
  end + unicode.split_prefix_where(line[end..], is_closing_punctuation).0.size
}

pub fn without_separators(word: Str) -> Str {
  claim result.bytes == before_separators(word)

  var end = word.size
  while end > 0 and is_separator(Char(word[end - 1])) { end -= 1 }

  word[..end]
}

fn is_separator(char: Char) -> Bool { char is ',' | ';' }

// A word runs to a space or a quotation, or to just after a separator that isn't inside a number.
fn Scanner.plain_word_at(self, start: Size) -> Word {
  spec starts_word = character(@line, start) is not none
    and open_quotation(@line, start) is none
    and not can_open(@line, start)
  claim if starts_word { result.span.start == start and result.is_whole(@line) }

  var end = start
  while char_at(@line, end) is some(char) {
    invariant if starts_word {
      start <= end
        and @line.is_boundary(end)
        and open_quotation(@line, end) is none
        and every at in start..end { not is_quoted_at(@line, at) }
    }

    decreases @line.size - end

    proof step_over_character(@line, end)
    if end > start and (char.is_space() or @opens_quotation(end, char)) { break }
    ends_word = is_separator(char) and not is_between_digits(@line, end)
    end += char.utf8_size()
    if ends_word { break }
  }

  Word.plain(@line, Span { start, end })
}

fn is_between_digits(line: Str, separator_at: Size) -> Bool {
  is_digit(char_before(line, separator_at)) and is_digit(char_at(line, separator_at + 1))
}
