// The terms of the claims on `find`.

part of candidates

// Whether `fill` sets a value that the field finds in this stretch of the line.
pub spec fn Slot.offers(self, line: Str, value: Span, fill: (fn(edit Record))?) -> Bool {
  opaque

  any word_count: Size { @offers_for(line, value, word_count, fill) }
}

spec fn Slot.offers_for(
  self,
  line: Str,
  value: Span,
  word_count: Size,
  fill: (fn(edit Record))?,
) -> Bool {
  opaque

  fill is some(given)
    and @fills_at(line, value, word_count) is some(fills)
    and any one in fills { identical(one, given) }
}

// Only claims call this. It's optional so that they needn't assume that a recognizer returns.
pub fn Slot.fills_at(self, line: Str, value: Span, word_count: Size) -> List<fn(edit Record)>? {
  @fills_for(try line.slice(value.start, value.end), word_count)
}

pub spec fn Candidate.is_offered(self, slots: [Slot<Record>], line: Str) -> Bool {
  if slots.get(@phrase.field) is some(slot) {
    slot.offers(line, @value, @fill)
  } else {
    @phrase.field == slots.size and @fill is none
  }
}

// Whether the value is inside the phrase. A word of free text keeps all but its quotation marks.
pub spec fn Candidate.holds_value(self, words: [Word], free_text: Int) -> Bool {
  if @phrase.end > words.size { return false }
  first = words[@phrase.first]
  if @phrase.field == free_text {
    @phrase.end == @phrase.first + 1
      and @value == if first.is_quoted { first.core } else { first.span }
  } else {
    @surrounds_value(words)
  }
}

spec fn Candidate.surrounds_value(self, words: [Word]) -> Bool {
  @phrase.end <= words.size
    and words[@phrase.first].span.start
      <= @value.start
      < @value.end
      <= words[@phrase.end - 1].span.end
}

// Whether any quotation among the candidate's words is all of its value.
pub spec fn Candidate.keeps_quotations_whole(self, words: [Word]) -> Bool {
  every index, word in words {
    if word.is_quoted and @phrase.holds(index) { @value == word.core }
  }
}

// Whether one of the field's cues is typed in `span`, on its own side of `value`.
pub spec fn Shape.has_cue(self, line: Str, span: Span, value: Span) -> Bool {
  @leading.lie_between(line, span.start, value.start)
    or @trailing.lie_between(line, value.end, span.end)
}

pub spec fn Candidate.has_cue(self, shape: Shape, line: Str, words: [Word]) -> Bool {
  @phrase.end <= words.size
    and shape.has_cue(
      line,
      Span { start: words[@phrase.first].span.start, end: words[@phrase.end - 1].span.end },
      @value,
    )
}

// Whether the candidate only counts cues if it has one.
spec fn Candidate.counts_real_cues(self, shape: Shape, line: Str, words: [Word]) -> Bool {
  @cue_count == 0 or @has_cue(shape, line, words)
}

// Whether the free text can have each word that isn't pinned to another field.
pub spec fn offer_free_words<Record>(
  found: [Candidate<Record>],
  word_count: Int,
  anchors: [Anchor],
  free_text: Int,
) -> Bool {
  every word in 0..word_count {
    if leave_free(anchors, word) {
      any candidate in found {
        candidate.phrase.field == free_text
          and candidate.phrase.first == word
          and candidate.phrase.end == word + 1
      }
    }
  }
}

proof fn is_offered_for<Record>(
  slot: Slot<Record>,
  line: Str,
  value: Span,
  word_count: Size,
  fill: (fn(edit Record))?,
) {
  require slot.offers_for(line, value, word_count, fill)
  claim slot.offers(line, value, fill)
}
