// Finds every phrase of a line that a field could take.

import ./outlook { Quota }
import ./paths { Phrase }
import ./words { Span, Word }

// A phrase scores more than its words would apart, so that "New York" isn't a new thing in York.
const first_word_score = 10
const further_word_score = 12

// What has to be known of a field to find its phrases, apart from its values.
pub data Shape { name: Text, quota: Quota = Quota {}, max_words: Size = 0, weight: i32 = 0 }

// A field whose type is hidden, so that a form can list fields of different types. Each value that
// it finds comes as a function that puts it in the record.
pub data Slot<Record> { shape: Shape, fills_for: fn(Str, Size) -> List<fn(edit Record)> }

// `fill` is none for a word that's left to the free text.
pub data Candidate<Record> { phrase: Phrase, value: Span, fill: (fn(edit Record))? }

// The free text is numbered after the last slot, and can take any word. The order of the candidates
// that begin at a word breaks ties between readings.
pub fn find<Record>(slots: [Slot<Record>], line: Str, words: [Word]) -> List<Candidate<Record>> {
  var found = List<Candidate<Record>>()
  for field, slot in slots {
    for first in 0..words.size { found.append(slot.candidates_at(field, line, words, first)) }
  }

  for first, word in words {
    phrase = Phrase { first, end: first + 1, field: slots.size, score: 0 }
    found.push(Candidate {
      phrase,
      value: if word.is_quoted { word.core } else { word.span },
      fill: none,
    })
  }

  found
}

// Returns the candidates whose values begin in the word `first`.
fn Slot.candidates_at(
  self,
  field: Size,
  line: Str,
  words: [Word],
  first: Size,
) -> List<Candidate<Record>> {
  var found = List<Candidate<Record>>()
  for last in first..min(first + @shape.max_words, words.size) {
    if words[last].is_quoted { break }
    if words[first].is_only_separators() or words[last].is_only_separators() { continue }

    value = Span { start: words[first].core.start, end: words[last].core.end }
    score = first_word_score + further_word_score * (last - first) + @shape.weight
    phrase = Phrase { first, end: last + 1, field, score }
    for fill in @fills_for(value.of(line), last + 1 - first) {
      found.push(Candidate { phrase, value, fill })
    }
  }

  found
}
