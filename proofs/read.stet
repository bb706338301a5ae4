// The lemmas behind the claims on `Form.read`.

part of oneline

// Takes what each step of `read` claims of its own result, and says what follows for the readings.
proof fn guarantees_follow<Record: Owned + Copy>(
  form: Form<Record>,
  readings: [Reading<Record>],
  line: Str,
  line_words: [Word],
  pins: [Pin],
  anchors: [Anchor],
  negated: Negations,
  found: [Candidate<Record>],
) {
  // The words
  require words.are_laid_out(line_words, line), words.hold_text_before(line_words, line, line.size)
  require every word in line_words { word.marks_quoted_text(line) }

  // The anchors
  require anchors.size == pins.size,
    every index, pin in pins { anchors[index].is_for(pin, form.targets, line_words) }

  // The candidates
  require every candidate in found { candidate.is_offered(form.slots, line) }
  require every candidate in found {
    phrase = candidate.phrase
    candidate.holds_value(line_words, form.slots.size)
      and (phrase.field == form.slots.size
        or words.is_unquoted(line_words, phrase.first, phrase.end)
        or (form.slots.get(phrase.field)?.shape.is_text == true
          and candidate.keeps_quotations_whole(line_words)))
  }

  require every candidate in found {
    every anchor in anchors { anchor.allows(candidate.phrase, candidate.value) }
  }

  require form.offers_nothing_negated(found, line, line_words, anchors, negated)

  // The search
  require every reading in readings {
    hold_every_word(reading.parts, line_words) and form.come_from(reading.parts, found, line_words)
  }

  claim form.offers_all(found, line)
  claim every reading in readings { hold_every_character(reading.parts, line) }
  claim every reading in readings { form.keeps_quotations(reading.parts, line_words) }
  claim every reading in readings { form.keeps_quoted_characters(reading.parts, line) }
  claim every reading in readings { keep_pins(reading.parts, line_words, pins) }
  claim every reading in readings { keep_pinned_characters(reading.parts, line, pins) }
  claim every reading in readings { form.keeps_pinned_phrases(reading.parts, line_words, pins) }
  claim every reading in readings { form.heeds_negations(reading.parts, line, line_words, pins) }
  claim if pins.size == 0 {
    every reading in readings {
      form.picks_nothing_after_a_negation(reading.parts, line, line_words)
    }
  }

  prove every reading in readings {
    form.heeds_negations(reading.parts, line, line_words, pins)
      and if pins.size == 0 {
        form.picks_nothing_after_a_negation(reading.parts, line, line_words)
      }
  } by {
    negations_are_heeded(form, reading.parts, line, line_words, pins, anchors, negated, found)
  }
}

// Whether every negation was found, and only a pin or the exception got a candidate past one.
spec fn Form.offers_nothing_negated(
  self,
  found: [Candidate<Record>],
  line: Str,
  line_words: [Word],
  anchors: [Anchor],
  negated: Negations,
) -> Bool {
  negated.are_complete(@listed_negations, @slots, line, line_words)
    and (every candidate in found {
      if @slots.get(candidate.phrase.field) is some(slot) {
        negated.spare(candidate.phrase, if slot.shape.is_text { candidate.value } else { none })
          or any anchor in anchors { anchor.touches(candidate.phrase) }
      }
    })
    and if anchors.size == 0 {
      every candidate in found {
        first = candidate.phrase.first
        candidate.phrase.field == @slots.size
          or negations.is_in_reach(@slots, line, line_words, first, first)
      }
    }
}

proof fn negations_are_heeded<Record: Owned + Copy>(
  form: Form<Record>,
  parts: [Part],
  line: Str,
  line_words: [Word],
  pins: [Pin],
  anchors: [Anchor],
  negated: Negations,
  found: [Candidate<Record>],
) {
  require words.are_in_order(line_words), form.come_from(parts, found, line_words)
  require anchors.size == pins.size,
    every index, anchor in anchors { anchor.is_for(pins[index], form.targets, line_words) }
  require every candidate in found {
    every anchor in anchors { anchor.allows(candidate.phrase, candidate.value) }
  }

  require form.offers_nothing_negated(found, line, line_words, anchors, negated)
  claim form.heeds_negations(parts, line, line_words, pins)
  claim if pins.size == 0 { form.picks_nothing_after_a_negation(parts, line, line_words) }
}

spec fn puzzle_of<Record>(
  found: [Candidate<Record>],
  line_words: [Word],
  quotas: [Quota],
) -> Puzzle {
  Puzzle { phrases: found.map(candidate => candidate.phrase), word_count: line_words.size, quotas }
}

// Whether a phrase is the first that begins at a pin, other than a pin to the free text.
spec fn is_first_for_pin(phrase: Phrase, phrases: [Phrase], anchors: [Anchor]) -> Bool {
  (any anchor in anchors { not anchor.is_free_text and anchor.first == phrase.first })
    and phrases.first_where(other => other.first == phrase.first) == phrase
}

// Whether a phrase is the first for a pin, or is a word of free text that no such phrase holds.
spec fn is_fallback(phrase: Phrase, phrases: [Phrase], anchors: [Anchor], free_text: Int) -> Bool {
  if phrase.field == free_text {
    phrase.end == phrase.first + 1 and every other in phrases {
      not (other.holds(phrase.first) and is_first_for_pin(other, phrases, anchors))
    }
  } else {
    is_first_for_pin(phrase, phrases, anchors)
  }
}

// If no field is required, it's enough to keep the pins and leave all else to the free text.
proof fn pins_leave_a_solution<Record>(
  found: [Candidate<Record>],
  line_words: [Word],
  anchors: [Anchor],
  quotas: [Quota],
) {
  require found.size <= Size.max_items()  // This is true of any list that code can hold.
  require every candidate in found { candidate.phrase.end <= line_words.size }
  require quotas.last()?.is_repeated == true, pinning.are_compatible(anchors)
  require candidates.offer_free_words(found, line_words.size, anchors, quotas.size - 1)
  require every anchor in anchors {
    anchor.end <= line_words.size
      and anchor.is_free_text == (anchor.field == quotas.size - 1)
      and quotas.get(anchor.field)?.is_repeated == anchor.is_repeated
  }

  require words.are_in_order(line_words), every anchor in anchors { anchor.fits(line_words) }
  require every candidate in found { candidate.holds_value(line_words, quotas.size - 1) }
  require every candidate in found {
    every anchor in anchors { anchor.allows(candidate.phrase, candidate.value) }
  }

  require every anchor in anchors {
    anchor.is_free_text or any candidate in found { anchor.first == candidate.phrase.first }
  }

  claim if every quota in quotas { not quota.is_required } {
    puzzle_of(found, line_words, quotas).is_solvable()
  }

  puzzle = puzzle_of(found, line_words, quotas)
  phrases = puzzle.phrases
  chosen = phrases.filter(phrase => is_fallback(phrase, phrases, anchors, quotas.size - 1))

  // A phrase can run past its pin, but never into another, since its value is inside each.
  prove every phrase in phrases {
    every a in anchors {
      every b in anchors {
        if not a.is_free_text and a.touches(phrase) and b.touches(phrase) { a == b }
      }
    }
  }

  prove every anchor in anchors {
    anchor.is_free_text or any phrase in phrases {
      is_first_for_pin(phrase, phrases, anchors)
        and phrase.first == anchor.first
        and anchor.end <= phrase.end
    }
  }

  prove every word in 0..line_words.size {
    any phrase in phrases {
      phrase.holds(word) and is_fallback(phrase, phrases, anchors, quotas.size - 1)
    }
  }

  prove every word in 0..line_words.size {
    any phrase in chosen { phrase.holds(word) }
  }

  prove every a in chosen {
    every b in chosen { puzzle.can_coexist(a, b) }
  }
}
