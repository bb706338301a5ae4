// Finds the words that negations cover, as in "not light blue", and keeps them from the fields.

import ./candidates { Slot }
import ./cues { Cues }
import ./paths { Phrase }
import ./pins { Anchor }
import ./words { Span, Word, follows_opening }

// A negation's own words run from `first` up to `next`, and those that it covers up to `end`. Its
// span is that of its own words.
pub data Negation { first: Size, next: Size, end: Size, span: Span }

// The negations that cover each word of a line. It's empty if the line has none.
pub type Negations { covering: List<List<Negation>> = [] }

// Pins play no part here, or pinning "light" to the free text would bring back "blue".
pub fn find<Record>(listed: Cues, slots: [Slot<Record>], line: Str, words: [Word]) -> Negations {
  var typed = List<(Size, Size)>()
  for next, word in words {
    for length in listed.lengths_beside(line, words, next, word.span.start) {
      typed.push((next - length, next))
    }
  }

  if typed.is_empty() { return Negations {} }

  ends = phrase_ends(slots, line, words)
  var covering = List.filled(words.size, List<Negation>())
  for (first, next) in typed {
    end = ends[next]
    if end == next { continue }

    span = Span { start: words[first].span.start, end: words[next - 1].span.end }
    for word in first..end { covering[word].push(Negation { first, next, end, span }) }
  }

  Negations { covering }
}

// Returns the end of the longest phrase that begins at each word, or that word if none does. A text
// field could run on over any words, so only its shortest phrase counts.
fn phrase_ends<Record>(slots: [Slot<Record>], line: Str, words: [Word]) -> List<Size> {
  var longest = List<Size>.filled_by(words.size, word => word)
  for field, slot in slots {
    phrases = slot.cued_candidates(field, line, words, []).map(candidate => candidate.phrase)
    for first, rivals in phrases.group_by(phrase => phrase.first) {
      ends = rivals.map(phrase => phrase.end)
      end = (if slot.shape.is_text { ends.min() } else { ends.max() })
        else panic("no group is empty")
      longest[first] = max(longest[first], end)

      // A bracket before a quotation is a word of its own, as in `not ("Ann" said)`.
      if words[first].is_quoted and follows_opening(line, words, first) {
        longest[first - 1] = max(longest[first - 1], end)
      }
    }
  }

  longest
}

// Says whether a field may take this phrase. `text_value` is its value, if that's a text field's.
// A pin frees its own words, but not a cue beside them.
pub fn Negations.allow(self, phrase: Phrase, text_value: Span?, anchors: [Anchor]) -> Bool {
  @covering.is_empty() or every word in phrase.first..phrase.end {
    @covering[word].all(negation => negation.is_part_of(phrase, text_value))
      or anchors.any(anchor => anchor.first <= word < anchor.end)
  }
}

// Says whether the phrase gives the negation a meaning of its own, as "not started" and "no 12"
// may. A text field's value doesn't, since any words would do for that.
fn Negation.is_part_of(self, phrase: Phrase, text_value: Span?) -> Bool {
  phrase.first <= @first
    and @next < phrase.end
    and not (text_value is some(value) and value.overlaps(@span))
}
