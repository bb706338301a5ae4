// Finds the words that negations cover, as in "not light blue", and keeps them from the fields.

import ./candidates { Slot }
import ./cues { Cues }
import ./paths { Phrase }
import ./words { Word }

// A negation's own words run from `first` up to `next`, and those that it covers up to `end`.
pub data Negation { first: Size, next: Size, end: Size }

// The negations that cover each word of a line. It's empty if the line has none.
pub type Negations { covering: List<List<Negation>> = [] }

// Pins play no part here, or pinning "light" to the free text would bring back "blue".
pub fn find<Record>(listed: Cues, slots: [Slot<Record>], line: Str, words: [Word]) -> Negations {
  var typed = List<(Size, Size)>()
  for next, word in words {
    for length in listed.lengths_beside(line, words, next, word.span.start) {
      typed.push((next - length, next))
    }
  }

  if typed.is_empty() { return Negations {} }

  ends = phrase_ends(slots, line, words)
  var covering = List.filled(words.size, List<Negation>())
  for (first, next) in typed {
    end = ends[next]
    if end == next { continue }
    for word in first..end { covering[word].push(Negation { first, next, end }) }
  }

  Negations { covering }
}

// Returns the end of the longest phrase that begins at each word, or that word if none does. A text
// field could run on over any words, so only its shortest phrase counts.
fn phrase_ends<Record>(slots: [Slot<Record>], line: Str, words: [Word]) -> List<Size> {
  var longest = List<Size>.filled_by(words.size, word => word)
  for field, slot in slots {
    phrases = slot.cued_candidates(field, line, words, []).map(candidate => candidate.phrase)
    for first, rivals in phrases.group_by(phrase => phrase.first) {
      ends = rivals.map(phrase => phrase.end)
      end = (if slot.shape.is_text { ends.min() } else { ends.max() })
        else panic("no group is empty")
      longest[first] = max(longest[first], end)
    }
  }

  longest
}

// Says whether a field may take this phrase.
pub fn Negations.allow(self, phrase: Phrase) -> Bool {
  @covering.is_empty() or every word in phrase.first..phrase.end { @covering[word].is_empty() }
}
