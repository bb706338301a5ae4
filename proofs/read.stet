// The lemmas behind the claims on `Form.read`.

part of oneline

proof fn name_the_fills<Record: Owned + Copy>(
  form: Form<Record>,
  found: [Candidate<Record>],
  names: [Text],
  line: Str,
) {
  require names == form.slots.map(slot => slot.shape.name) + [form.free_text_field]
  require every candidate in found { candidate.is_offered(form.slots, line) }
  claim form.offers_all(found, names, line)
}

proof fn from_words_to_characters(parts: [Part], line: Str, line_words: [Word], pins: [Pin]) {
  require words.hold_text_before(line_words, line, line.size)
  require hold_every_word(parts, line_words), keep_pins(parts, line_words, pins)
  claim hold_every_character(parts, line)
  claim keep_pinned_characters(parts, line, pins)
}

proof fn quoted_text_is_kept<Record>(
  parts: [Part],
  line: Str,
  line_words: [Word],
  found: [Candidate<Record>],
  names: [Text],
) {
  require names.size > 0,
    words.are_laid_out(line_words, line),
    words.hold_text_before(line_words, line, line.size)
  require every word in line_words { word.marks_quoted_text(line) }
  require hold_every_word(parts, line_words), come_from(parts, found, names, line_words)
  require every candidate in found {
    phrase = candidate.phrase
    candidate.holds_value(line_words, names.size - 1)
      and (phrase.field == names.size - 1
        or words.is_unquoted(line_words, phrase.first, phrase.end))
  }

  claim keep_quoted_characters(parts, line, names[names.size - 1])

  prove every word in line_words {
    if word.is_quoted {
      any part in parts {
        part.field == names[names.size - 1] and part.value == word.core
      }
    }
  }
}

proof fn pinned_phrase_is_kept<Record>(
  parts: [Part],
  line_words: [Word],
  found: [Candidate<Record>],
  names: [Text],
  pin: Pin,
  anchor: pinning.Anchor,
) {
  require words.are_in_order(line_words), come_from(parts, found, names, line_words)
  require anchor.fits(line_words), not anchor.is_free_text
  require every index, word in line_words {
    word.span.overlaps(pin.span) == (anchor.first <= index < anchor.end)
  }

  require every candidate in found { anchor.allows(candidate.phrase, candidate.value) }
  claim keep_phrase(parts, line_words, pin)
}
