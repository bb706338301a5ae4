// Finds the cues around a value. A cue is either whole words, as in "by Friday" and "5 kg", or is
// attached to the value's own word, as in "#home", "due:Friday" and "5kg".

import unicode
import ./words {
  Span, Word, is_alphanumeric, is_unquoted, key, split, without_closing_punctuation,
  without_opening_punctuation,
}

pub type Side = leading | trailing

// The cues for one side of a field's values.
pub type Cues {
  pub readonly side: Side,
  keys: Set<Text> = Set(),
  max_words: Size = 0,
  max_chars: Size = 0,
}

pub fn Cues.new(side: Side) -> Cues { Cues { side } }

// Returns false for a cue that could never match, because it's blank or would open a quotation.
pub fn Cues.add(edit self, cue: Str) -> Bool {
  (core, sample) = match @side {
    :leading => (without_opening_punctuation(unicode.trim(cue)), "{cue}1")
    :trailing => (without_closing_punctuation(unicode.trim(cue)), "1{cue}")
  }

  cue_key = key(core)
  if cue_key.is_empty() or split(sample).any(word => word.is_quoted) { return false }

  // A label's sign may be a word of its own, as in "due = Friday".
  sign_words = if @side is :leading { 1 } else { 0 }
  @max_words = max(@max_words, split(cue).size + sign_words)

  // This leaves room for accents that are typed apart from their letters, and for a colon.
  @max_chars = max(@max_chars, unicode.nfd(cue_key).char_count() + 1)
  @keys.add(cue_key)
  true
}

// Returns the length in words of each cue that stands next to a value, whose word on this side has
// this index.
pub fn Cues.lengths_beside(self, line: Str, words: [Word], index: Size, value: Span) -> List<Size> {
  claim every length in result { @side.is_unquoted_beside(words, index, length) }
  claim every length in result {
    if @side is :leading { length <= index } else { index + length < words.size }
  }

  var lengths = List<Size>()
  for length in 1..=@max_words {
    invariant @side.is_unquoted_beside(words, index, length - 1)

    farthest = words.get(if @side is :leading { index - length } else { index + length }) else break
    if farthest.is_quoted { break }
    if @side is :trailing and farthest.is_only_separators() { continue }

    // The stretch keeps any punctuation that parts it from the value, as in "stop by, Friday".
    stretch = match @side {
      :leading => Span { start: farthest.core.start, end: words[index - 1].span.end }
      :trailing => Span { start: max(words[index].core.end, value.end), end: farthest.core.end }
    }

    if @has(stretch.of(line)) { lengths.push(length) }
  }

  lengths
}

spec fn Side.is_unquoted_beside(self, words: [Word], index: Int, length: Int) -> Bool {
  match self {
    :leading => is_unquoted(words, index - length, index)
    :trailing => is_unquoted(words, index + 1, index + 1 + length)
  }
}

// Returns the size in bytes of each cue that's attached to this side of a word.
pub fn Cues.sizes_attached(self, word: Str) -> List<Size> {
  var chars = word.char_list(), sizes = List<Size>(), size = 0
  if @side is :trailing { chars.reverse() }
  for count in 1..min(@max_chars + 1, chars.size) {
    size += chars[count - 1].utf8_size()
    cue = if @side is :leading { word.first_bytes(size) } else { word.last_bytes(size) }
    if can_touch(chars[count - 1], chars[count]) and @has(cue) { sizes.push(size) }
  }

  sizes
}

fn Cues.has(self, text: Str) -> Bool {
  is_label = @side is :leading and (text.ends_with(":") or text.ends_with("="))
  @keys.has(key(text)) or (is_label and @keys.has(key(text[..text.size - 1])))
}

// Says whether a word can be cut between these characters. "Today" and "to-do" don't have a "to".
fn can_touch(cue_edge: Char, value_edge: Char) -> Bool {
  not is_alphanumeric(cue_edge) or (not cue_edge.is_digit() and value_edge.is_digit())
}
