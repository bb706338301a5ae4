// Finds the cues around a value. A cue is either whole words, as in "by Friday" and "5 kg", or is
// attached to the value's own word, as in "#home", "due:Friday", "5kg" and "20% off".

import unicode
import ./characters { is_alphanumeric_at, is_alphanumeric_before, is_selector }
import ./keys { key }
import ./punctuation { has_closing_bracket, is_label_sign }
import ./spans { Span }
import ./words { Word, is_unquoted, split }

pub type Side = leading | trailing

// The cues for one side of a field's values.
pub type Cues {
  pub readonly side: Side,
  keys: Set<Text> = Set(),
  pub readonly max_words: Size = 0,
  pub readonly max_chars: Size = 0,
}

pub fn Cues.new(side: Side) -> Cues { Cues { side } }

// Where a cue stands in relation to its value.
pub table Placement | gap: Str {
  attached          | ""
  apart             | " "
}

// Returns false for a cue that could never match, because it's blank, would open a quotation or has
// stray punctuation.
pub fn Cues.add(edit self, cue: Str) -> Bool {
  alone = Cues.of_one(@side, cue) else return false
  if not alone.can_match(cue, :attached) and not alone.can_match(cue, :apart) { return false }
  @add_all(alone)
  true
}

pub fn Cues.add_all(edit self, others: Cues) {
  @keys.add_all(others.keys)
  @max_words = max(@max_words, others.max_words)
  @max_chars = max(@max_chars, others.max_chars)
}

// Returns a set of just this cue, or none if it's blank or would open a quotation.
pub fn Cues.of_one(side: Side, cue: Str) -> Cues? {
  cue_key = key(match side {
    :leading => punctuation.without_opening(unicode.trim(cue))
    :trailing => punctuation.without_closing(unicode.trim(cue))
  })

  if cue_key.is_empty() or split(side.sample_line(cue, :attached)).any(word => word.is_quoted) {
    return none
  }

  // Away from its value, the mark in `" wide` would open a quotation, and hide the cue's words.
  word_count = split(cue.replace("'", "’").replace("‘", "’").replace(`"`, "”")).size

  // A label's sign may be a word of its own, as in "due = Friday".
  sign_words = if side is :leading { 1 } else { 0 }
  Cues {
    side,
    keys: Set.of([cue_key]),
    max_words: word_count + sign_words,
    // This leaves room for accents that are typed apart from their letters, and for a colon.
    max_chars: unicode.nfd(cue_key).char_count() + 1,
  }
}

// Says whether these cues are found in a line that has just `cue` and a value. Whether a cue can
// match depends on all the rules for splitting, punctuation and cutting a word, so it's tried on a
// sample, and those rules aren't repeated here.
pub fn Cues.can_match(self, cue: Str, placement: Placement) -> Bool {
  sample = @side.sample_line(cue, placement)
  words = split(sample)
  @flank(sample, words, if @side is :leading { words.size - 1 } else { 0 })
}

// The value is a digit, since a letter can be attached to one, as in "5kg", and a mark after one
// doesn't open a quotation, as in `12"`.
fn Side.sample_line(self, cue: Str, placement: Placement) -> Text {
  match self {
    :leading => "{cue}{placement.gap}1"
    :trailing => "1{placement.gap}{cue}"
  }
}

// Returns the most words that these cues can add to a value, with one attached and one apart.
pub fn Cues.reach(self) -> Size { 2 * @max_words }

// Says whether the word with this index has a cue on this side, attached or apart.
fn Cues.flank(self, line: Str, words: [Word], index: Size) -> Bool {
  edge = if @side is :leading { words[index].span.start } else { words[index].core.end }
  @attachments(line, words, index).any(one => one.is_whole_cue())
    or not @lengths_beside(line, words, index, edge).is_empty()
}

// Returns false if no value that has the word with this index at its edge has a cue on this side.
pub fn Cues.may_flank(self, line: Str, words: [Word], index: Size) -> Bool {
  if @keys.is_empty() { return false }

  // A cue may start after a bracket that only some values keep, as in "Ann (sales) said".
  closing = line[words[index].core.end..words[index].span.end]
  (@side is :trailing and has_closing_bracket(closing)) or @flank(line, words, index)
}

// Returns how many words each cue takes beside the word with this index. The cue has to reach all
// the way to `edge`, so it includes any punctuation on the way, as in "stop by, Friday".
pub fn Cues.lengths_beside(self, line: Str, words: [Word], index: Size, edge: Size) -> List<Size> {
  claim every length in result { @side.is_unquoted_beside(words, index, length) }
  claim every length in result {
    if @side is :leading { length <= index } else { index + length < words.size }
  }

  claim every length in result { @lie_beside(line, words, index, length, edge) }

  var lengths = List<Size>()
  for length in 1..=@max_words {
    invariant @side.is_unquoted_beside(words, index, length - 1)

    farthest = words.get(if @side is :leading { index - length } else { index + length }) else break
    if farthest.is_quoted { break }
    if @side is :trailing and farthest.is_only_separators() { continue }

    stretch = match @side {
      :leading => Span { start: farthest.core.start, end: edge }
      :trailing => Span { start: edge, end: farthest.core.end }
    }

    if @has(unicode.trim(stretch.of(line))) { lengths.push(length) }
  }

  lengths
}

// Returns how many words each cue takes that's attached to the quotation with this index, as in
// `@"Ann"`. Text that touches a quotation is a word of its own.
pub fn Cues.lengths_touching(self, line: Str, words: [Word], index: Size) -> List<Size> {
  claim every length in result { @side.is_unquoted_beside(words, index, length) }
  claim every length in result {
    if @side is :leading { length <= index } else { index + length < words.size }
  }

  claim every length in result {
    edge = if @side is :leading { words[index].span.start } else { words[index].span.end }
    @lie_beside(line, words, index, length, edge)
  }

  Span { start, end } = words[index].span
  (edge, neighbor_edge) = match @side {
    :leading => (start, words.get(index - 1)?.span.end)
    :trailing => (end, words.get(index + 1)?.span.start)
  }

  if neighbor_edge == edge { @lengths_beside(line, words, index, edge) } else { [] }
}

// Whether one of the cues is typed between these two bytes.
pub spec fn Cues.lie_between(self, line: Str, start: Int, end: Int) -> Bool {
  any stretch: Span {
    start <= stretch.start and stretch.end <= end and @lie_at(line, stretch)
  }
}

spec fn Cues.lie_at(self, line: Str, stretch: Span) -> Bool {
  opaque

  text = line.slice(stretch.start, stretch.end) else return false
  @has_as_typed(text) == true or @has_once_trimmed(text) == true
}

// Only claims call these two. They're optional so that claims needn't assume that `has` returns.
fn Cues.has_as_typed(self, text: Str) -> Bool? { @has(text) }
fn Cues.has_once_trimmed(self, text: Str) -> Bool? { @has(unicode.trim(text)) }

// Whether a cue is typed between `edge` and the far end of the words on this side of `index`.
spec fn Cues.lie_beside(
  self,
  line: Str,
  words: [Word],
  index: Int,
  length: Int,
  edge: Int,
) -> Bool {
  match @side {
    :leading =>
      words.get(index - length) is some(word) and @lie_between(line, word.core.start, edge)
    :trailing => words.get(index + length) is some(word) and @lie_between(line, edge, word.core.end)
  }
}

spec fn Side.is_unquoted_beside(self, words: [Word], index: Int, length: Int) -> Bool {
  match self {
    :leading => is_unquoted(words, index - length, index)
    :trailing => is_unquoted(words, index + 1, index + 1 + length)
  }
}

// A cue that takes `size` bytes of a value's own word, and perhaps further words. The default is to
// have no cue.
pub data Attachment {
  size: Size = 0,
  further_words: Size = 0,
  // Whether it leaves out the cue's further words, as someone does who pins just "20%".
  is_partial: Bool = false,
}

pub fn Attachment.is_whole_cue(self) -> Bool { @size > 0 and not @is_partial }

// Returns the ways that a cue is attached to this side of the word with this index, and lastly
// none.
pub fn Cues.attachments(self, line: Str, words: [Word], index: Size) -> List<Attachment> {
  claim every one in result { @side.is_unquoted_beside(words, index, one.further_words) }
  claim every one in result {
    if @side is :leading {
      one.further_words <= index
    } else {
      index + one.further_words < words.size
    }
  }

  claim every one in result {
    core = words[index].core
    edge = if @side is :leading { core.start + one.size } else { core.end - one.size }
    not one.is_whole_cue() or @lie_beside(line, words, index, one.further_words, edge)
  }

  core = words[index].core
  var chars = core.of(line).char_list(), found = List<Attachment>(), size = 0
  if @side is :trailing { chars.reverse() }
  for count in 1..min(@max_chars + 1, chars.size) {
    size += chars[count - 1].utf8_size()
    (piece, edge) = match @side {
      :leading => (Span { start: core.start, end: core.start + size }, core.start + size)
      :trailing => (Span { start: core.end - size, end: core.end }, core.end - size)
    }

    if not @side.can_cut(line, edge, chars[count - 1], chars[count]) { continue }

    if @has(piece.of(line)) {
      prove @lie_at(line, piece)
      prove @lie_beside(line, words, index, 0, edge)
      found.push(Attachment { size })
    }

    for further_words in @lengths_beside(line, words, index, edge) {
      found.push(Attachment { size, further_words })
      found.push(Attachment { size, is_partial: true })
    }
  }

  found.push(Attachment {})
  found
}

pub fn Cues.has(self, text: Str) -> Bool {
  is_label = @side is :leading and text.bytes.last() is some(byte) and is_label_sign(Char(byte))
  @keys.has(key(text)) or (is_label and @keys.has(key(text[..text.size - 1])))
}

// Says whether a word can be cut at this byte, which is between these characters. "Today" and
// "to-do" don't have a "to".
fn Side.can_cut(self, line: Str, at: Size, cue_edge: Char, value_edge: Char) -> Bool {
  // A selector may be in the middle of an emoji, as well as at its end.
  has_selector = is_selector(cue_edge) or is_selector(value_edge)
  if has_selector and unicode.grapheme_start(line, at) != at { return false }

  is_alphanumeric = match self {
    :leading => is_alphanumeric_before(line, at)
    :trailing => is_alphanumeric_at(line, at)
  }

  not is_alphanumeric or (not cue_edge.is_digit() and value_edge.is_digit())
}
