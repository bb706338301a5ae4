// Splits a line into words. A quotation is one word, however many spaces it holds.

part word_rules

import unicode

// A stretch of the line, in bytes, from `start` up to but not including `end`.
pub data Span { start: Size, end: Size }

// Returns this stretch of `line`, which has to be the line that the span came from.
pub fn Span.of(self, line: Str) -> Str {
  require line.slice(@start, @end) is not none

  line[@start..@end]
}

pub fn Span.overlaps(self, other: Span) -> Bool { max(@start, other.start) < min(@end, other.end) }
pub fn Span.contains(self, other: Span) -> Bool { @start <= other.start and other.end <= @end }

pub fn Span.shared_with(self, other: Span) -> Span? {
  if not @overlaps(other) { return none }
  Span { start: max(@start, other.start), end: min(@end, other.end) }
}

pub data Word {
  span: Span,
  // The word without the punctuation or the quotation marks around it.
  core: Span,
  is_quoted: Bool,
}

pub fn Word.plain(line: Str, span: Span) -> Word {
  Word { span, core: core_of(line, span), is_quoted: false }
}

pub fn Word.is_only_separators(self) -> Bool { not @is_quoted and @core.start == @core.end }

pub fn Word.ends_in_separator(self, line: Str) -> Bool { is_separator(Char(line[@span.end - 1])) }

// Says whether the word with this index is just closing punctuation, and touches the one before it.
pub fn closes_previous(line: Str, words: [Word], index: Size) -> Bool {
  word = words.get(index) else return false
  not word.is_quoted
    and words.get(index - 1)?.span.end == word.span.start
    and without_closing_punctuation(word.span.of(line)).is_empty()
}

// Says whether the word with this index has a word of just opening punctuation touching its start.
pub fn follows_opening(line: Str, words: [Word], index: Size) -> Bool {
  previous = words.get(index - 1) else return false
  not previous.is_quoted
    and previous.span.end == words[index].span.start
    and without_opening_punctuation(previous.span.of(line)).is_empty()
}

pub fn split(line: Str) -> List<Word> {
  claim are_laid_out(result, line)

  // Nothing is left out but the spaces outside quotations.
  claim hold_text_before(result, line, line.size)

  // The cores of the quoted words are the quoted text, and nothing else.
  claim every word in result { word.marks_quoted_text(line) and word.sheds_only_marks(line) }

  scanner = Scanner.new(line)
  var words = List<Word>(), at = 0
  while char_at(line, at) is some(char) {
    invariant line.is_boundary(at) and (at == line.size or open_quotation(line, at) is none)
    invariant are_in_order(words) and hold_text_before(words, line, at)
    invariant every word in words {
      word.span.end <= at
        and word.is_inside(line)
        and word.marks_quoted_text(line)
        and word.sheds_only_marks(line)
    }

    decreases line.size - at

    proof step_over_character(line, at)
    if char.is_space() {
      at += char.utf8_size()
    } else {
      word = scanner.quotation_at(at) else scanner.plain_word_at(at)
      words.push(word)
      at = word.span.end
    }
  }

  words
}

// Returns what phrases are compared by. It ignores case, the amount of space between words, how an
// accent was typed, and whether an apostrophe or an inch mark was curled.
pub fn key(phrase: Str) -> Text {
  folded = unicode.name_key(unicode.words(phrase).join(" "))
  if not folded.chars.any(char => char is '’' | '‘' | '”') { return folded }
  folded.replace("’", "'").replace("‘", "'").replace("”", `"`)
}

// Returns a word without the punctuation around it. One that's all punctuation, such as "!!",
// loses only its separators.
fn core_of(line: Str, word: Span) -> Span {
  claim word.start <= result.start <= result.end <= word.end

  text = without_separators(word.of(line))
  rest = without_opening_punctuation(text)
  core = without_closing_punctuation(rest)
  if core.is_empty() {
    return Span { start: word.start, end: word.start + text.size }
  }

  start = word.start + text.size - rest.size
  Span { start, end: start + core.size }
}

// Returns the text of a value that runs from `first` to `last`, without the punctuation around it.
// `before` and `after` are the sizes of any cues that are attached to those words.
pub fn value_of(line: Str, first: Word, last: Word, before: Size, after: Size) -> Span? {
  claim if first.is_inside(line) and last.is_inside(line) and result is some(value) {
    first.span.start <= value.start < value.end <= last.span.end
      and (before == 0 or first.core.start + before <= value.start)
      and (after == 0 or value.end <= last.core.end - after)
  }

  var core = Span { start: first.core.start + before, end: last.core.end - after }
  if core.start >= core.end { return none }

  var room = Span { start: first.span.start, end: last.span.end }
  if after > 0 { room.end = core.end }
  if before > 0 {
    room.start = core.start

    // A bracket may open after the cue, as in "due:(Friday)".
    end = min(first.core.end, core.end)
    rest = without_opening_punctuation(line[core.start..end])
    if not rest.is_empty() { core.start = end - rest.size }
  }

  with_own_brackets(line, core, room)
}

// Takes back from `room` each bracket whose partner is inside `core`, as in "f(x)".
fn with_own_brackets(line: Str, core: Span, room: Span) -> Span {
  claim if room.contains(core) { room.contains(result) and result.contains(core) }

  var unopened = 0, unclosed = 0
  for byte in core.of(line).bytes {
    match byte {
      '(' | '[' => unclosed += 1
      ')' | ']' if unclosed > 0 => unclosed -= 1
      ')' | ']' => unopened += 1
      else => {}
    }
  }

  var whole = core
  for at in reverse room.start..core.start {
    if unopened > 0 and line[at] is '(' | '[' {
      whole.start = at
      unopened -= 1
    }
  }

  for at in core.end..room.end {
    if unclosed > 0 and line[at] is ')' | ']' {
      whole.end = at + 1
      unclosed -= 1
    }
  }

  whole
}

pub fn without_opening_punctuation(text: Str) -> Str {
  unicode.split_prefix_where(text, is_opening_punctuation).1
}

fn is_opening_punctuation(char: Char) -> Bool { char is '(' | '[' | '¿' | '¡' }

// Returns where the opening punctuation that runs up to the word with this index begins.
pub fn start_of_opening(line: Str, words: [Word], index: Size) -> Size {
  start = words[index].span.start
  start - unicode.split_suffix_where(line[..start], is_opening_punctuation).1.size
}

pub fn without_closing_punctuation(text: Str) -> Str {
  unicode.split_suffix_where(text, is_closing_punctuation).0
}

pub fn is_closing_punctuation(char: Char) -> Bool {
  is_separator(char) or char is ')' | ']' | '.' | ':' | '!' | '?' | '…'
}

// Returns where the closing punctuation that runs on from the word with this index ends.
pub fn end_of_closing(line: Str, words: [Word], index: Size) -> Size {
  end = words[index].span.end
  end + unicode.split_prefix_where(line[end..], is_closing_punctuation).0.size
}

pub fn without_separators(word: Str) -> Str {
  claim result.bytes == before_separators(word)

  var end = word.size
  while end > 0 and is_separator(Char(word[end - 1])) { end -= 1 }

  word[..end]
}

fn is_separator(char: Char) -> Bool { char is ',' | ';' }

// Knowing where the last closing single quote is saves a search from each apostrophe.
type Scanner { line: Str, closing_single_quotes: Set<Size>, last_single_quote: Size? }
  claim every at: Size { @closing_single_quotes.has(at) == can_close(@line, at, '\'') }
  claim is_last_closing_single_quote(@line, @last_single_quote)

fn Scanner.new(line: Str) -> Scanner {
  claim result.line == line

  closing = closing_single_quotes(line)
  Scanner { line, closing_single_quotes: Set.of(closing), last_single_quote: closing.max() }
}

// A word runs to a space or a quotation, or to just after a separator that isn't inside a number.
fn Scanner.plain_word_at(self, start: Size) -> Word {
  spec starts_word = character(@line, start) is not none
    and open_quotation(@line, start) is none
    and not can_open(@line, start)
  claim if starts_word { result.span.start == start and result.is_whole(@line) }

  var end = start
  while char_at(@line, end) is some(char) {
    invariant if starts_word {
      start <= end
        and @line.is_boundary(end)
        and open_quotation(@line, end) is none
        and every at in start..end { not is_quoted_at(@line, at) }
    }

    decreases @line.size - end

    proof step_over_character(@line, end)
    if end > start and (char.is_space() or @opens_quotation(end, char)) { break }
    ends_word = is_separator(char) and not is_between_digits(@line, end)
    end += char.utf8_size()
    if ends_word { break }
  }

  Word.plain(@line, Span { start, end })
}

// A quotation that isn't closed runs to the end of the line, since it's still being typed.
fn Scanner.quotation_at(self, start: Size) -> Word? {
  claim (result is not none) == can_open(@line, start)
  claim if open_quotation(@line, start) is none and result is some(word) {
    word.span.start == start and word.is_whole(@line)
  }

  mark = try char_at(@line, start)
  if not @opens_quotation(start, mark) { return none }

  proof step_over_character(@line, start)
  inside = start + mark.utf8_size()
  var core = Span { start: inside, end: inside }, end = inside, depth = 1
  while char_at(@line, end) is some(char) {
    invariant core.start == inside and inside <= end and core.end == end and depth >= 1
    invariant if open_quotation(@line, start) is none {
      open_quotation(@line, end) == (mark, depth) and every at in start..end {
        if character(@line, at) is not none { is_quoted_at(@line, at) == (at >= inside) }
      }
    }

    decreases @line.size - end

    proof step_over_character(@line, end)
    if opens_inner_quotation(char, mark) { depth += 1 }
    if @closes_quotation(end, char, mark) { depth -= 1 }
    end += char.utf8_size()
    if depth == 0 { break }
    core.end = end
  }

  proof step_over_character(@line, end)
  Word { span: Span { start, end }, core, is_quoted: true }
}

fn Scanner.opens_quotation(self, at: Size, char: Char) -> Bool {
  claim if character(@line, at) == char { result == can_open(@line, at) }

  if char is not '\'' | '‘' { return opens_double(@line, at, char) }

  // Inside a word, or with nothing to close it, it's an apostrophe.
  not is_alphanumeric_before(@line, at)
    and not is_unit_mark(@line, at)
    and @last_single_quote is some(last)
    and last > at
}

// A straight mark after a number stands for inches.
fn opens_double(line: Str, at: Size, char: Char) -> Bool {
  char is '“' | '„' | '«' or (char == '"' and not is_numeral(char_before(line, at)))
}

// Says whether a single quote stands for feet, as in 6½', or is the second mark of 12''.
fn is_unit_mark(line: Str, at: Size) -> Bool {
  is_numeral(char_before(line, if at > 0 and line[at - 1] == '\'' { at - 1 } else { at }))
}

fn Scanner.closes_quotation(self, at: Size, char: Char, opening_mark: Char) -> Bool {
  claim if character(@line, at) == char { result == can_close(@line, at, opening_mark) }

  match opening_mark {
    '"' | '“' | '„' | '«' => closes_double(char, opening_mark)
    else => @closing_single_quotes.has(at)
  }
}

// Only these marks can be told from the ones that close them, so only these nest.
fn opens_inner_quotation(char: Char, opening_mark: Char) -> Bool {
  char == opening_mark and char is '“' | '„' | '«'
}

table closes_double(char: Char, opening_mark: Char) -> Bool {
  '"' | '"'        => true
  '“' | '„'        => true
  '”' | '“' or '„' => true
  '»' | '«'        => true
  _   | _          => false
}

// Returns where a single quote ends a word, unless that's between a pair of double marks. Those are
// paired first, since a single quote is far likelier to be an apostrophe than they are to be stray.
fn closing_single_quotes(line: Str) -> List<Size> {
  claim every at: Size { result.has(at) == can_close(line, at, '\'') }

  var found = List<Size>(), since_mark = List<Size>(), mark: Char? = none, depth = 0
  for at in 0..line.size {
    invariant open_double_quotation(line, at) == mark.map(opening => (opening, depth))
    invariant every earlier: Size {
      found.has(earlier)
        == (earlier < at
          and ends_word(line, earlier)
          and open_double_quotation(line, earlier) is none)
    }

    invariant every earlier: Size {
      since_mark.has(earlier)
        == (earlier < at and ends_word(line, earlier) and stays_open(line, earlier, at))
    }

    char = char_at(line, at) else continue
    if char is '\'' | '’' and not is_alphanumeric_at(line, at + char.utf8_size()) {
      if mark is none { found.push(at) } else { since_mark.push(at) }
    } else if mark is some(opening) {
      if opens_inner_quotation(char, opening) { depth += 1 }
      if closes_double(char, opening) {
        depth -= 1
        if depth == 0 { mark = none }
        since_mark.clear()
      }
    } else if opens_double(line, at, char) and not is_alone_in_single_quotes(line, at, char) {
      mark = char
      depth = 1
    }
  }

  found + since_mark
}

fn is_alone_in_single_quotes(line: Str, at: Size, char: Char) -> Bool {
  char_before(line, at) is some('\'' | '‘')
    and char_at(line, at + char.utf8_size()) is some('\'' | '’')
}

fn is_between_digits(line: Str, separator_at: Size) -> Bool {
  is_digit(char_before(line, separator_at)) and is_digit(char_at(line, separator_at + 1))
}

fn char_at(line: Str, at: Int) -> Char? { (try line.bytes.decode_char(at)).0 }

pub fn char_before(line: Str, at: Size) -> Char? {
  claim result == previous_character(line, at)

  for start in reverse 0..at {
    if char_at(line, start) is some(char) { return char }
  }

  none
}

fn is_digit(char: Char?) -> Bool { char is some(found) and found.is_digit() }

// This includes fractions such as ½, and the digits of other scripts.
fn is_numeral(char: Char?) -> Bool {
  char is some(found) and unicode.category(found) is :decimal_number | :other_number
}

// Says whether the character that begins at this byte is a letter or a digit. A combining accent
// counts as part of its letter, and a selector as part of whatever it follows.
pub fn is_alphanumeric_at(line: Str, at: Size) -> Bool {
  var start: Int = at
  while is_selector(char_at(line, start)) and char_before(line, start) is some(previous) {
    start -= previous.utf8_size()
  }

  char = char_at(line, start) else return false

  // These are the only letters and digits that a selector turns into emoji.
  if char is 'ℹ' | '0'..='9' and is_selector(char_at(line, start + char.utf8_size())) {
    return false
  }

  unicode.is_letter(char)
    or unicode.category(char) is :decimal_number | :nonspacing_mark | :spacing_mark
}

pub fn is_alphanumeric_before(line: Str, at: Size) -> Bool {
  char_before(line, at) is some(char) and is_alphanumeric_at(line, at - char.utf8_size())
}

// A selector shows the symbol before it as text or as an emoji. Unicode counts it as an accent.
pub fn is_selector(char: Char?) -> Bool { char is some('\u{fe0e}' | '\u{fe0f}') }
