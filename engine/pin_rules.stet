// The terms of the claims on pins, and their lemmas. None of this is compiled.

part of pins

// Whether the anchor has the pin's field, and just the words that the pin touches.
pub spec fn Anchor.is_for(
  self,
  pin: Pin,
  field_names: [Text],
  quotas: [Quota],
  words: [Word],
) -> Bool {
  field_names.get(@field) == pin.field
    and @is_free_text == (@field == field_names.size - 1)
    and quotas.get(@field)?.is_repeated == @is_repeated
    and @fits(words)
    and every index, word in words { word.span.overlaps(pin.span) == (@first <= index < @end) }
}

pub spec fn Anchor.fits(self, words: [Word]) -> Bool {
  @first < @end <= words.size
    and @span.start == words[@first].span.start
    and @span.end == words[@end - 1].span.end
}

// Whether a pin really has a problem that can be seen without looking for values.
pub spec fn has_problem(
  bad: BadPin,
  pins: [Pin],
  field_names: [Text],
  quotas: [Quota],
  are_text: [Bool],
  line: Str,
  words: [Word],
) -> Bool {
  pin = pins.get(bad.index) else return false
  match bad.problem {
    :unknown_field => not field_names.has(pin.field)
    :outside_line => pin.span.end > line.size
    :no_words => every word in words { not word.span.overlaps(pin.span) }
    :quoted => field_names.last() != pin.field
      and (any word in words { word.is_quoted and word.span.overlaps(pin.span) })
      and (has_several_words(pin, words)
        or any field, name in field_names { name == pin.field and are_text.get(field) == false })
    :conflict => any earlier in 0..bad.index {
      clash(pins[earlier], pin, field_names, quotas, words)
    }
    :not_a_value => false
  }
}

spec fn has_several_words(pin: Pin, words: [Word]) -> Bool {
  any index in 1..words.size {
    words[index - 1].span.overlaps(pin.span) and words[index].span.overlaps(pin.span)
  }
}

// Pins clash if they put a word in two fields or two phrases, or two phrases in a single field.
spec fn clash(a: Pin, b: Pin, field_names: [Text], quotas: [Quota], words: [Word]) -> Bool {
  if any word in words { word.span.overlaps(a.span) and word.span.overlaps(b.span) } {
    a.field != b.field
      or (field_names.last() != a.field
        and any word in words { word.span.overlaps(a.span) != word.span.overlaps(b.span) })
  } else {
    a.field == b.field
      and any field, quota in quotas { field_names.get(field) == a.field and not quota.is_repeated }
  }
}

// Whether no pin keeps this word out of the free text.
pub spec fn leave_free(anchors: [Anchor], word: Int) -> Bool {
  every anchor in anchors { anchor.is_free_text or not anchor.first <= word < anchor.end }
}

pub spec fn are_compatible(anchors: [Anchor]) -> Bool {
  every a in anchors {
    every b in anchors { a.is_compatible_with(b) }
  }
}

spec fn Anchor.is_compatible_with(self, other: Anchor) -> Bool {
  if @first < other.end and other.first < @end {
    self == other or (@is_free_text and other.is_free_text)
  } else {
    @field != other.field or @is_repeated or other.is_repeated
  }
}

pub spec fn are_distinct(names: [Text]) -> Bool {
  every j, name in names {
    every i in 0..j { names[i] != name }
  }
}
