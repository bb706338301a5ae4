// Keeps pinned phrases in their fields. A reading has to cover every word, so it's enough to take
// away each candidate that would use a pinned word in another way.

import ./outlook { Quota }
import ./paths { Phrase }
import ./words { Span, Word, are_in_order }

// Fixes the words that `span` touches to a field, which may be the free text.
pub data Pin { field: Text, span: Span }

pub table PinProblem | message: Str {
  unknown_field      | "names no field of the form"
  outside_line       | "isn't inside the line"
  no_words           | "has no words"
  quoted             | "has quoted text, which can only be free text"
  conflict           | "contradicts an earlier pin"
  not_a_value        | "isn't a value of its field"
}

pub data BadPin { index: Size, problem: PinProblem }

// A pin in terms of the numbers of its field and its words. Its span is that of the whole words.
pub data Anchor {
  field: Size,
  first: Size,
  end: Size,
  span: Span,
  is_free_text: Bool,
  is_repeated: Bool,
}

// Whether the anchor has the pin's field, and just the words that the pin touches.
pub spec fn Anchor.is_for(
  self,
  pin: Pin,
  field_names: [Text],
  quotas: [Quota],
  words: [Word],
) -> Bool {
  field_names.get(@field) == pin.field
    and @is_free_text == (@field == field_names.size - 1)
    and quotas.get(@field)?.is_repeated == @is_repeated
    and @fits(words)
    and every index, word in words { word.span.overlaps(pin.span) == (@first <= index < @end) }
}

pub spec fn Anchor.fits(self, words: [Word]) -> Bool {
  @first < @end <= words.size
    and @span.start == words[@first].span.start
    and @span.end == words[@end - 1].span.end
}

// Whether a pin really has a problem that can be seen without looking for values.
pub spec fn has_problem(
  bad: BadPin,
  pins: [Pin],
  field_names: [Text],
  quotas: [Quota],
  line: Str,
  words: [Word],
) -> Bool {
  pin = pins.get(bad.index) else return false
  match bad.problem {
    :unknown_field => not field_names.has(pin.field)
    :outside_line => pin.span.end > line.size
    :no_words => every word in words { not word.span.overlaps(pin.span) }
    :quoted => field_names.last() != pin.field
      and any word in words { word.is_quoted and word.span.overlaps(pin.span) }
    :conflict => any earlier in 0..bad.index {
      clash(pins[earlier], pin, field_names, quotas, words)
    }
    :not_a_value => false
  }
}

// Pins clash if they put a word in two fields or two phrases, or two phrases in a single field.
spec fn clash(a: Pin, b: Pin, field_names: [Text], quotas: [Quota], words: [Word]) -> Bool {
  if any word in words { word.span.overlaps(a.span) and word.span.overlaps(b.span) } {
    a.field != b.field
      or (field_names.last() != a.field
        and any word in words { word.span.overlaps(a.span) != word.span.overlaps(b.span) })
  } else {
    a.field == b.field
      and any field, quota in quotas { field_names.get(field) == a.field and not quota.is_repeated }
  }
}

// Whether no pin keeps this word out of the free text.
pub spec fn leave_free(anchors: [Anchor], word: Int) -> Bool {
  every anchor in anchors { anchor.is_free_text or not anchor.first <= word < anchor.end }
}

pub spec fn are_compatible(anchors: [Anchor]) -> Bool {
  every a in anchors {
    every b in anchors { a.is_compatible_with(b) }
  }
}

spec fn Anchor.is_compatible_with(self, other: Anchor) -> Bool {
  if @first < other.end and other.first < @end {
    self == other or (@is_free_text and other.is_free_text)
  } else {
    @field != other.field or @is_repeated or other.is_repeated
  }
}

pub spec fn are_distinct(names: [Text]) -> Bool {
  every j, name in names {
    every i in 0..j { names[i] != name }
  }
}

// The free text is the last of the fields.
pub fn anchor_all(
  pins: [Pin],
  field_names: [Text],
  quotas: [Quota],
  line: Str,
  words: [Word],
) -> List<Anchor> fails BadPin {
  proved require are_in_order(words) and are_distinct(field_names)
  claim if fails bad { has_problem(bad, pins, field_names, quotas, line, words) }
  claim if succeeds {
    result.size == pins.size
      and every index, pin in pins { result[index].is_for(pin, field_names, quotas, words) }
  }

  claim if succeeds { are_compatible(result) }

  var anchors = List<Anchor>()
  for index, pin in pins {
    if pin.span.end > line.size { fail BadPin { index, problem: :outside_line } }
    anchor = pin.anchor(field_names, quotas, words) catch problem { fail BadPin { index, problem } }
    if anchors.any(earlier => earlier.contradicts(anchor)) {
      prove every at, earlier in anchors {
        if earlier.contradicts(anchor) { clash(pins[at], pin, field_names, quotas, words) }
      } by {
        contradiction_is_clash(earlier, anchor, pins[at], pin, field_names, quotas, words)
      }

      fail BadPin { index, problem: :conflict }
    }

    prove every earlier in anchors { earlier.is_compatible_with(anchor) } by {
      overlap_by_words(earlier, anchor, words)
    }

    anchors.push(anchor)
  }

  anchors
}

fn Pin.anchor(self, field_names: [Text], quotas: [Quota], words: [Word]) -> Anchor
    fails PinProblem {
  proved require are_in_order(words)
  claim if succeeds { result.is_for(self, field_names, quotas, words) }

  field = field_names.find(@field) else fail :unknown_field
  first = words.find_where(word => word.span.overlaps(@span)) else fail :no_words
  last = words.find_last_where(word => word.span.overlaps(@span)) else panic("one word overlaps")

  is_free_text = field == field_names.size - 1
  if not is_free_text and words[first..last + 1].any(word => word.is_quoted) { fail :quoted }

  span = Span { start: words[first].span.start, end: words[last].span.end }
  Anchor { field, first, end: last + 1, span, is_free_text, is_repeated: quotas[field].is_repeated }
}

fn Anchor.contradicts(self, other: Anchor) -> Bool {
  if @span.overlaps(other.span) {
    self != other and not (@is_free_text and other.is_free_text)
  } else {
    @field == other.field and not @is_repeated
  }
}

pub fn Anchor.touches(self, phrase: Phrase) -> Bool { phrase.first < @end and @first < phrase.end }

// Says whether a phrase is the pinned words and no others.
pub fn Anchor.is_exactly(self, phrase: Phrase) -> Bool {
  phrase.first == @first and phrase.end == @end
}

// Says whether a reading can have this phrase and still keep the pin. The pinned words stay
// together, and may gain a cue but no more of a value.
pub fn Anchor.allows(self, phrase: Phrase, value: Span) -> Bool {
  if not @touches(phrase) { return phrase.field != @field or @is_repeated }

  keeps_together = phrase.first <= @first and @end <= phrase.end
  phrase.field == @field and (@is_free_text or (keeps_together and @span.contains(value)))
}

proof fn overlap_by_words(a: Anchor, b: Anchor, words: [Word]) {
  require are_in_order(words), a.fits(words), b.fits(words)
  claim a.span.overlaps(b.span) == (a.first < b.end and b.first < a.end)
}

proof fn contradiction_is_clash(
  a: Anchor,
  b: Anchor,
  a_pin: Pin,
  b_pin: Pin,
  field_names: [Text],
  quotas: [Quota],
  words: [Word],
) {
  require are_in_order(words), are_distinct(field_names)
  require a.is_for(a_pin, field_names, quotas, words), b.is_for(b_pin, field_names, quotas, words)
  claim if a.contradicts(b) { clash(a_pin, b_pin, field_names, quotas, words) }

  overlap_by_words(a, b, words)
}
