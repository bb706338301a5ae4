// The lemmas behind the claims on `Form.read`.

part of oneline

proof fn name_the_fills<Record: Owned + Copy>(
  form: Form<Record>,
  found: [Candidate<Record>],
  line: Str,
) {
  require every candidate in found { candidate.is_offered(form.slots, line) }
  claim form.offers_all(found, line)
}

proof fn from_words_to_characters(parts: [Part], line: Str, line_words: [Word], pins: [Pin]) {
  require words.hold_text_before(line_words, line, line.size)
  require hold_every_word(parts, line_words), keep_pins(parts, line_words, pins)
  claim hold_every_character(parts, line)
  claim keep_pinned_characters(parts, line, pins)
}

proof fn quoted_text_is_kept<Record: Owned + Copy>(
  form: Form<Record>,
  parts: [Part],
  line: Str,
  line_words: [Word],
  found: [Candidate<Record>],
) {
  require words.are_laid_out(line_words, line), words.hold_text_before(line_words, line, line.size)
  require every word in line_words { word.marks_quoted_text(line) }
  require hold_every_word(parts, line_words), form.come_from(parts, found, line_words)
  require every candidate in found {
    phrase = candidate.phrase
    candidate.holds_value(line_words, form.slots.size)
      and (phrase.field == form.slots.size
        or words.is_unquoted(line_words, phrase.first, phrase.end)
        or (form.slots.get(phrase.field)?.shape.is_text == true
          and candidate.keeps_quotations_whole(line_words)))
  }

  claim form.keeps_quotations(parts, line_words)
  claim form.keeps_quoted_characters(parts, line)
}

proof fn pinned_phrase_is_kept<Record: Owned + Copy>(
  form: Form<Record>,
  parts: [Part],
  line_words: [Word],
  found: [Candidate<Record>],
  pin: Pin,
  anchor: Anchor,
) {
  require words.are_in_order(line_words), form.come_from(parts, found, line_words)
  require anchor.fits(line_words), not anchor.is_free_text
  require every index, word in line_words {
    word.span.overlaps(pin.span) == (anchor.first <= index < anchor.end)
  }

  require every candidate in found { anchor.allows(candidate.phrase, candidate.value) }
  claim keep_phrase(parts, line_words, pin)
}

proof fn negations_are_heeded<Record: Owned + Copy>(
  form: Form<Record>,
  parts: [Part],
  line: Str,
  line_words: [Word],
  found: [Candidate<Record>],
  negated: Negations,
  pins: [Pin],
  anchors: [Anchor],
) {
  require words.are_in_order(line_words), form.come_from(parts, found, line_words)
  require negated.are_complete(form.listed_negations, form.slots, line, line_words)
  require anchors.size == pins.size,
    every index, anchor in anchors {
      form.targets.get(anchor.field) is some(target)
        and target.name == pins[index].field
        and anchor.fits(line_words)
        and every at, word in line_words {
          word.span.overlaps(pins[index].span) == (anchor.first <= at < anchor.end)
        }
    }

  require every candidate in found {
    every anchor in anchors { anchor.allows(candidate.phrase, candidate.value) }
  }

  require every candidate in found {
    if form.slots.get(candidate.phrase.field) is some(slot) {
      negated.spare(candidate.phrase, if slot.shape.is_text { candidate.value } else { none })
        or any anchor in anchors { anchor.touches(candidate.phrase) }
    }
  }

  require if anchors.size == 0 {
    every candidate in found {
      first = candidate.phrase.first
      candidate.phrase.field == form.slots.size
        or negations.is_in_reach(form.slots, line, line_words, first, first)
    }
  }

  claim form.heeds_negations(parts, line, line_words, pins)
  claim if pins.size == 0 { form.picks_nothing_after_a_negation(parts, line, line_words) }
}

spec fn puzzle_of<Record>(
  found: [Candidate<Record>],
  line_words: [Word],
  quotas: [Quota],
) -> Puzzle {
  Puzzle { phrases: found.map(candidate => candidate.phrase), word_count: line_words.size, quotas }
}

// Whether a phrase is the first that begins at a pin, other than a pin to the free text.
spec fn is_first_for_pin(phrase: Phrase, phrases: [Phrase], anchors: [Anchor]) -> Bool {
  (any anchor in anchors { not anchor.is_free_text and anchor.first == phrase.first })
    and phrases.first_where(other => other.first == phrase.first) == phrase
}

// Whether a phrase is the first for a pin, or is a word of free text that no such phrase holds.
spec fn is_fallback(phrase: Phrase, phrases: [Phrase], anchors: [Anchor], free_text: Int) -> Bool {
  if phrase.field == free_text {
    phrase.end == phrase.first + 1 and every other in phrases {
      not (other.holds(phrase.first) and is_first_for_pin(other, phrases, anchors))
    }
  } else {
    is_first_for_pin(phrase, phrases, anchors)
  }
}

// If no field is required, it's enough to keep the pins and leave all else to the free text.
proof fn pins_leave_a_solution<Record>(
  found: [Candidate<Record>],
  line_words: [Word],
  anchors: [Anchor],
  quotas: [Quota],
) {
  require found.size <= Size.max_items()  // This is true of any list that code can hold.
  require every candidate in found { candidate.phrase.end <= line_words.size }
  require quotas.last()?.is_repeated == true, pinning.are_compatible(anchors)
  require candidates.offer_free_words(found, line_words.size, anchors, quotas.size - 1)
  require every anchor in anchors {
    anchor.end <= line_words.size
      and anchor.is_free_text == (anchor.field == quotas.size - 1)
      and quotas.get(anchor.field)?.is_repeated == anchor.is_repeated
  }

  require words.are_in_order(line_words), every anchor in anchors { anchor.fits(line_words) }
  require every candidate in found { candidate.holds_value(line_words, quotas.size - 1) }
  require every candidate in found {
    every anchor in anchors { anchor.allows(candidate.phrase, candidate.value) }
  }

  require every anchor in anchors {
    anchor.is_free_text or any candidate in found { anchor.first == candidate.phrase.first }
  }

  claim if every quota in quotas { not quota.is_required } {
    puzzle_of(found, line_words, quotas).is_solvable()
  }

  puzzle = puzzle_of(found, line_words, quotas)
  phrases = puzzle.phrases
  chosen = phrases.filter(phrase => is_fallback(phrase, phrases, anchors, quotas.size - 1))

  // A phrase can run past its pin, but never into another, since its value is inside each.
  prove every phrase in phrases {
    every a in anchors {
      every b in anchors {
        if not a.is_free_text and a.touches(phrase) and b.touches(phrase) { a == b }
      }
    }
  }

  prove every anchor in anchors {
    anchor.is_free_text or any phrase in phrases {
      is_first_for_pin(phrase, phrases, anchors)
        and phrase.first == anchor.first
        and anchor.end <= phrase.end
    }
  }

  prove every word in 0..line_words.size {
    any phrase in phrases {
      phrase.holds(word) and is_fallback(phrase, phrases, anchors, quotas.size - 1)
    }
  }

  prove every word in 0..line_words.size {
    any phrase in chosen { phrase.holds(word) }
  }

  prove every a in chosen {
    every b in chosen { puzzle.can_coexist(a, b) }
  }
}
