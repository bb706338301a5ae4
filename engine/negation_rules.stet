// The terms of the claims on negations.

part of negations

// Whether the words from `first` up to `next` are one of the listed negations.
pub spec fn is_typed(listed: Cues, line: Str, words: [Word], first: Int, next: Int) -> Bool {
  0 <= first < next < words.size <= Size.max_items()
    and lengths_before(listed, line, words, next) is some(lengths)
    and any length in lengths { length == next - first }
}

// Whether some field has a phrase that begins at `next`, and doesn't end before `word`. Of a text
// field's phrase, only the first word counts here.
pub spec fn is_in_reach<Record>(
  slots: [Slot<Record>],
  line: Str,
  words: [Word],
  next: Int,
  word: Int,
) -> Bool {
  any field, slot in slots { can_reach(slot, field, line, words, next, word) }
}

spec fn can_reach<Record>(
  slot: Slot<Record>,
  field: Size,
  line: Str,
  words: [Word],
  next: Int,
  word: Int,
) -> Bool {
  unpinned_candidates(slot, field, line, words) is some(found) and any candidate in found {
    candidate.phrase.first == next
      and word < candidate.phrase.end
      and (word <= next or not slot.shape.is_text)
  }
}

// Only claims call these two. They're optional so that claims needn't assume that they return.
fn lengths_before(listed: Cues, line: Str, words: [Word], next: Size) -> List<Size>? {
  listed.lengths_beside(line, words, next, words[next].span.start)
}

fn unpinned_candidates<Record>(
  slot: Slot<Record>,
  field: Size,
  line: Str,
  words: [Word],
) -> List<Candidate<Record>>? {
  slot.cued_candidates(field, line, words, [])
}

// Whether the negation whose own words run from `first` up to `next` is noted as covering `word`.
spec fn is_noted(
  covering: [List<Negation>],
  words: [Word],
  first: Int,
  next: Int,
  word: Int,
) -> Bool {
  0 <= first < next < words.size and covering.get(word) is some(noted) and any negation in noted {
    negation.first == first
      and negation.next == next
      and negation.span.start == words[first].span.start
      and negation.span.end == words[next - 1].span.end
  }
}

pub spec fn Negations.are_complete<Record>(
  self,
  listed: Cues,
  slots: [Slot<Record>],
  line: Str,
  words: [Word],
) -> Bool {
  every next in 0..words.size {
    every first in 0..next {
      every word in first..words.size {
        if is_typed(listed, line, words, first, next)
            and is_in_reach(slots, line, words, next, word) {
          is_noted(@covering, words, first, next, word)
        }
      }
    }
  }
}

// Whether the phrase has the exception from each negation that covers any of its words.
pub spec fn Negations.spare(self, phrase: Phrase, text_value: Span?) -> Bool {
  every word, noted in @covering {
    every negation in noted {
      if phrase.holds(word) {
        phrase.first <= negation.first
          and negation.next < phrase.end
          and if text_value is some(value) { not value.overlaps(negation.span) }
      }
    }
  }
}
