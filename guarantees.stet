// The terms of the claims on `Form.read`. None of this is compiled.

part of oneline

// The parts are in the order of the line, and no two share any of it.
spec fn are_apart(parts: [Part]) -> Bool {
  every j in 0..parts.size {
    every i in 0..j { parts[i].span.end <= parts[j].span.start }
  }
}

spec fn hold_every_word(parts: [Part], line_words: [Word]) -> Bool {
  every word in line_words {
    any part in parts { part.span.contains(word.span) }
  }
}

// Whether every part that has any of a word belongs to `field`.
spec fn goes_only_to(field: Str, word: Word, parts: [Part]) -> Bool {
  every part in parts {
    if part.span.overlaps(word.span) { part.field == field }
  }
}

// Whether this is the free text or a text field, which don't interpret what they're given.
spec fn Form.keeps_as_typed(self, field: Str) -> Bool {
  field == @free_text_field
    or any slot in @slots { slot.shape.name == field and slot.shape.is_text }
}

// Whether a part that has any of a quotation keeps it as typed, and as all of its value.
spec fn Form.keeps_quotations(self, parts: [Part], line_words: [Word]) -> Bool {
  every word in line_words {
    every part in parts {
      if word.is_quoted and part.span.overlaps(word.span) {
        @keeps_as_typed(part.field) and part.value == word.core
      }
    }
  }
}

// Whether each part of a text field has one of its cues, or words that are pinned to it.
spec fn Form.fills_no_text_field_unasked(self, parts: [Part], line: Str, pins: [Pin]) -> Bool {
  every part in parts {
    every slot in @slots {
      if slot.shape.is_text and slot.shape.name == part.field {
        slot.shape.has_cue(line, part.span, part.value)
          or any pin in pins { pin.field == part.field and pin.span.overlaps(part.span) }
      }
    }
  }
}

// Whether a field's part only has a word of a negation, or of a phrase right after one, if it's
// pinned or has the exception.
spec fn Form.heeds_negations(
  self,
  parts: [Part],
  line: Str,
  line_words: [Word],
  pins: [Pin],
) -> Bool {
  opaque

  every part in parts {
    part.field == @free_text_field
      or (any pin in pins { pin.field == part.field and pin.span.overlaps(part.span) })
      or every next in 0..line_words.size {
        every first in 0..next {
          every word in first..line_words.size {
            if @listed_negations.negation_between(line, line_words, first, next) is some(negation)
                and negations.is_in_reach(@slots, line, line_words, next, word)
                and part.span.overlaps(line_words[word].span) {
              @has_exception(part, negation.span, line_words[first], line_words[next])
            }
          }
        }
      }
  }
}

// Whether a part runs from a negation's first word to the word after it, with the negation outside
// any typed text.
spec fn Form.has_exception(self, part: Part, negation: Span, first: Word, next: Word) -> Bool {
  part.span.contains(first.span)
    and part.span.contains(next.span)
    and not (@keeps_as_typed(part.field) and part.value.overlaps(negation))
}

spec fn Form.picks_nothing_after_a_negation(
  self,
  parts: [Part],
  line: Str,
  line_words: [Word],
) -> Bool {
  opaque

  every part in parts {
    every next, word in line_words {
      every first in 0..next {
        if @listed_negations.negation_between(line, line_words, first, next) is not none
            and part.span.start == word.span.start {
          part.field == @free_text_field
        }
      }
    }
  }
}

spec fn keep_leftovers_whole(parts: [Part], line_words: [Word], free_text_field: Str) -> Bool {
  every part in parts {
    part.field != free_text_field or any word in line_words {
      part.span == word.span and part.value == if word.is_quoted { word.core } else { word.span }
    }
  }
}

spec fn keep_pins(parts: [Part], line_words: [Word], pins: [Pin]) -> Bool {
  every pin in pins {
    every word in line_words {
      if word.span.overlaps(pin.span) { goes_only_to(pin.field, word, parts) }
    }
  }
}

spec fn Form.keeps_pinned_phrases(self, parts: [Part], line_words: [Word], pins: [Pin]) -> Bool {
  every pin in pins {
    pin.field == @free_text_field or keep_phrase(parts, line_words, pin)
  }
}

// Whether a part that has any of the pinned words has them all, and takes its value from among
// them.
spec fn keep_phrase(parts: [Part], line_words: [Word], pin: Pin) -> Bool {
  every part in parts {
    if any word in line_words {
      word.span.overlaps(pin.span) and word.span.overlaps(part.span)
    } {
      is_pinned_phrase(part, line_words, pin)
    }
  }
}

spec fn is_pinned_phrase(part: Part, line_words: [Word], pin: Pin) -> Bool {
  (every word in line_words {
    if word.span.overlaps(pin.span) { part.span.contains(word.span) }
  })
    and (any word in line_words {
      word.span.overlaps(pin.span) and word.span.start <= part.value.start
    })
    and any word in line_words {
      word.span.overlaps(pin.span) and part.value.end <= word.span.end
    }
}

spec fn hold_every_character(parts: [Part], line: Str) -> Bool {
  every at in 0..line.size {
    if words.is_visible(line, at) {
      any part in parts { part.span.has(at) }
    }
  }
}

spec fn Form.keeps_quoted_characters(self, parts: [Part], line: Str) -> Bool {
  every at in 0..line.size {
    if words.is_quoted_at(line, at) {
      any part in parts { @keeps_as_typed(part.field) and part.value.has(at) }
    }
  }
}

spec fn keep_pinned_characters(parts: [Part], line: Str, pins: [Pin]) -> Bool {
  every pin in pins {
    every at in pin.span.start..pin.span.end {
      if words.is_visible(line, at) {
        any part in parts { part.field == pin.field and part.span.has(at) }
      }
    }
  }
}

spec fn hold_their_values(parts: [Part], line: Str) -> Bool {
  every part in parts {
    part.span.start <= part.value.start <= part.value.end <= part.span.end <= line.size
  }
}

spec fn are_best_first<Record>(readings: [Reading<Record>]) -> Bool {
  every j in 0..readings.size {
    every i in 0..j { readings[i].score >= readings[j].score }
  }
}

spec fn Form.obeys_rules(self, record: Record) -> Bool {
  every rule in @rules { rule.holds(record) }
}

spec fn Form.fills_required_fields(self, parts: [Part]) -> Bool {
  every slot in @slots {
    if slot.shape.quota.is_required {
      any part in parts { part.field == slot.shape.name }
    }
  }
}

// A field that isn't repeated has one part at most.
spec fn Form.overfills_no_field(self, parts: [Part]) -> Bool {
  every slot in @slots {
    slot.shape.quota.is_repeated or every j in 0..parts.size {
      every i in 0..j {
        parts[i].field != slot.shape.name or parts[j].field != slot.shape.name
      }
    }
  }
}

spec fn Form.come_from(
  self,
  parts: [Part],
  found: [Candidate<Record>],
  line_words: [Word],
) -> Bool {
  every part in parts {
    any candidate in found { @stands_for(part, candidate, line_words) }
  }
}

// Whether `part` has the field, the stretch of the line and the value that `candidate` stands for.
spec fn Form.stands_for(
  self,
  part: Part,
  candidate: Candidate<Record>,
  line_words: [Word],
) -> Bool {
  phrase = candidate.phrase
  phrase.field < @targets.size
    and phrase.end <= line_words.size
    and part.field == @targets[phrase.field].name
    and part.span.start == line_words[phrase.first].span.start
    and part.span.end == line_words[phrase.end - 1].span.end
    and part.value == candidate.value
}

spec fn Form.has_field(self, name: Str) -> Bool {
  name == @free_text_field or any slot in @slots { slot.shape.name == name }
}

// Whether the pin with this index has this problem. Which words are values is only tested.
spec fn Form.can_refuse_pin(
  self,
  index: Size,
  problem: PinProblem,
  pins: [Pin],
  line: Str,
  line_words: [Word],
) -> Bool {
  if problem is :not_a_value {
    pins.get(index) is some(pin) and any slot in @slots { slot.shape.name == pin.field }
  } else {
    pinning.has_problem(pinning.BadPin { index, problem }, pins, @targets, line, line_words)
  }
}

spec fn Form.requires_field(self, name: Str) -> Bool {
  any slot in @slots { slot.shape.name == name and slot.shape.quota.is_required }
}

spec fn Form.has_required_field(self) -> Bool {
  any slot in @slots { slot.shape.quota.is_required }
}

spec fn Form.can_break_rule(self, name: Str) -> Bool {
  any rule in @rules {
    rule.name == name and any record: Record { not rule.holds(record) }
  }
}
