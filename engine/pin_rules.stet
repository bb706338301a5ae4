// The terms of the claims on pins, and their lemmas. None of this is compiled.

part of pins

// Whether the anchor has the pin's field, and just the words that the pin touches.
pub spec fn Anchor.is_for(self, pin: Pin, targets: [Target], words: [Word]) -> Bool {
  targets.get(@field) is some(target)
    and target.name == pin.field
    and @is_free_text == (@field == targets.size - 1)
    and target.quota.is_repeated == @is_repeated
    and @fits(words)
    and every index, word in words { word.span.overlaps(pin.span) == (@first <= index < @end) }
}

pub spec fn Anchor.fits(self, words: [Word]) -> Bool {
  @first < @end <= words.size
    and @span.start == words[@first].span.start
    and @span.end == words[@end - 1].span.end
}

// Whether a pin really has a problem that can be seen without looking for values.
pub spec fn has_problem(
  bad: BadPin,
  pins: [Pin],
  targets: [Target],
  line: Str,
  words: [Word],
) -> Bool {
  pin = pins.get(bad.index) else return false
  match bad.problem {
    :unknown_field => every target in targets { target.name != pin.field }
    :outside_line => pin.span.end > line.size
    :no_words => every word in words { not word.span.overlaps(pin.span) }
    :quoted => not is_for_free_text(pin, targets)
      and (any word in words { word.is_quoted and word.span.overlaps(pin.span) })
      and (has_several_words(pin, words)
        or any target in targets { target.name == pin.field and not target.takes_quotations })
    :conflict => any earlier in 0..bad.index { clash(pins[earlier], pin, targets, words) }
    :not_a_value => false
  }
}

spec fn is_for_free_text(pin: Pin, targets: [Target]) -> Bool {
  targets.last() is some(free_text) and free_text.name == pin.field
}

spec fn has_several_words(pin: Pin, words: [Word]) -> Bool {
  any index in 1..words.size {
    words[index - 1].span.overlaps(pin.span) and words[index].span.overlaps(pin.span)
  }
}

// Pins clash if they put a word in two fields or two phrases, or two phrases in a single field.
spec fn clash(a: Pin, b: Pin, targets: [Target], words: [Word]) -> Bool {
  if any word in words { word.span.overlaps(a.span) and word.span.overlaps(b.span) } {
    a.field != b.field
      or (not is_for_free_text(a, targets)
        and any word in words { word.span.overlaps(a.span) != word.span.overlaps(b.span) })
  } else {
    a.field == b.field
      and any target in targets { target.name == a.field and not target.quota.is_repeated }
  }
}

// Whether no pin keeps this word out of the free text.
pub spec fn leave_free(anchors: [Anchor], word: Int) -> Bool {
  every anchor in anchors { anchor.is_free_text or not anchor.first <= word < anchor.end }
}

pub spec fn are_compatible(anchors: [Anchor]) -> Bool {
  every a in anchors {
    every b in anchors { a.is_compatible_with(b) }
  }
}

spec fn Anchor.is_compatible_with(self, other: Anchor) -> Bool {
  if @first < other.end and other.first < @end {
    self == other or (@is_free_text and other.is_free_text)
  } else {
    @field != other.field or @is_repeated or other.is_repeated
  }
}

pub spec fn are_distinct(targets: [Target]) -> Bool {
  every j, target in targets {
    every i in 0..j { targets[i].name != target.name }
  }
}
