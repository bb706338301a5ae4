// The terms of the claims on negations.

part of negations

// The listed negation that begins in the word `first` and ends before the word `next`.
pub spec fn NegationList.negation_between(
  self,
  line: Str,
  words: [Word],
  first: Int,
  next: Int,
) -> Negation? {
  if 0 <= first < next < words.size <= Size.max_items() and next - first <= @cues.max_words {
    Negation { first, next, span: try @negation_span(line, words[first..next]) }
  } else {
    none
  }
}

// Whether `found` has the negation between these words, if there is one.
spec fn NegationList.has_found_negation(
  self,
  found: [Negation],
  line: Str,
  words: [Word],
  first: Int,
  next: Int,
) -> Bool {
  if @negation_between(line, words, first, next) is some(negation) { found.has(negation) }
}

// Whether some field has a phrase that begins at `next`, and doesn't end before `word`. Of a text
// field's phrase, only the first word counts here.
pub spec fn is_in_reach<Record>(
  slots: [Slot<Record>],
  line: Str,
  words: [Word],
  next: Int,
  word: Int,
) -> Bool {
  any field, slot in slots { can_reach(slot, field, line, words, next, word) }
}

spec fn can_reach<Record>(
  slot: Slot<Record>,
  field: Size,
  line: Str,
  words: [Word],
  next: Int,
  word: Int,
) -> Bool {
  unpinned_candidates(slot, field, line, words) is some(found) and any candidate in found {
    candidate.is_cued_enough(slot.shape)
      and candidate.phrase.first == next
      and word < candidate.phrase.end
      and (word <= next or not slot.shape.is_text)
  }
}

// Only claims call this. It's optional so that they needn't assume that it returns.
fn unpinned_candidates<Record>(
  slot: Slot<Record>,
  field: Size,
  line: Str,
  words: [Word],
) -> List<Candidate<Record>>? {
  slot.candidates(field, line, words, [])
}

spec fn has_negation_over(covering: [List<Negation>], negation: Negation, word: Int) -> Bool {
  covering.get(word) is some(noted) and noted.has(negation)
}

pub spec fn Negations.are_complete<Record>(
  self,
  listed: NegationList,
  slots: [Slot<Record>],
  line: Str,
  words: [Word],
) -> Bool {
  every next in 0..words.size {
    every first in 0..next {
      every word in first..words.size {
        if listed.negation_between(line, words, first, next) is some(negation)
            and is_in_reach(slots, line, words, next, word) {
          has_negation_over(@covering, negation, word)
        }
      }
    }
  }
}

// Whether the phrase has the exception from each negation that covers any of its words.
pub spec fn Negations.spare(self, phrase: Phrase, text_value: Span?) -> Bool {
  every word, noted in @covering {
    every negation in noted {
      if phrase.holds(word) {
        phrase.first <= negation.first
          and negation.next < phrase.end
          and if text_value is some(value) { not value.overlaps(negation.span) }
      }
    }
  }
}
