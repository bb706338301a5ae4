// The terms of the claims on negations.

part of negations

// The span of the listed negation that begins in the word `first` and ends before the word `next`.
pub spec fn typed_at(listed: Cues, line: Str, words: [Word], first: Int, next: Int) -> Span? {
  if 0 <= first < next < words.size <= Size.max_items() and next - first <= listed.max_words {
    span_in(listed, line, words[first..next])
  } else {
    none
  }
}

// Whether `typed` has the negation between these words, if there is one.
spec fn is_among(
  typed: [(Size, Size, Span)],
  listed: Cues,
  line: Str,
  words: [Word],
  first: Int,
  next: Int,
) -> Bool {
  if typed_at(listed, line, words, first, next) is some(span) {
    any one in typed { one.0 == first and one.1 == next and one.2 == span }
  }
}

// Whether some field has a phrase that begins at `next`, and doesn't end before `word`. Of a text
// field's phrase, only the first word counts here.
pub spec fn is_in_reach<Record>(
  slots: [Slot<Record>],
  line: Str,
  words: [Word],
  next: Int,
  word: Int,
) -> Bool {
  any field, slot in slots { can_reach(slot, field, line, words, next, word) }
}

spec fn can_reach<Record>(
  slot: Slot<Record>,
  field: Size,
  line: Str,
  words: [Word],
  next: Int,
  word: Int,
) -> Bool {
  unpinned_candidates(slot, field, line, words) is some(found) and any candidate in found {
    candidate.is_cued_enough(slot.shape)
      and candidate.phrase.first == next
      and word < candidate.phrase.end
      and (word <= next or not slot.shape.is_text)
  }
}

// Only claims call this. It's optional so that they needn't assume that it returns.
fn unpinned_candidates<Record>(
  slot: Slot<Record>,
  field: Size,
  line: Str,
  words: [Word],
) -> List<Candidate<Record>>? {
  slot.candidates(field, line, words, [])
}

// Whether the negation whose own words run from `first` up to `next` is noted as covering `word`.
spec fn is_noted(covering: [List<Negation>], first: Int, next: Int, span: Span, word: Int) -> Bool {
  covering.get(word) is some(noted) and any negation in noted {
    negation.first == first and negation.next == next and negation.span == span
  }
}

pub spec fn Negations.are_complete<Record>(
  self,
  listed: Cues,
  slots: [Slot<Record>],
  line: Str,
  words: [Word],
) -> Bool {
  every next in 0..words.size {
    every first in 0..next {
      every word in first..words.size {
        if typed_at(listed, line, words, first, next) is some(span)
            and is_in_reach(slots, line, words, next, word) {
          is_noted(@covering, first, next, span, word)
        }
      }
    }
  }
}

// Whether the phrase has the exception from each negation that covers any of its words.
pub spec fn Negations.spare(self, phrase: Phrase, text_value: Span?) -> Bool {
  every word, noted in @covering {
    every negation in noted {
      if phrase.holds(word) {
        phrase.first <= negation.first
          and negation.next < phrase.end
          and if text_value is some(value) { not value.overlaps(negation.span) }
      }
    }
  }
}
