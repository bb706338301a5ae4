// Keeps pinned phrases in their fields. A reading has to cover every word, so it's enough to take
// away each candidate that would use a pinned word in another way. What a pin lets a candidate do
// is in excuses.stet.

part pin_rules

import ./outlook { Quota }
import ./paths { Phrase }
import ./punctuation { end_with_closing }
import ./spans { Span }
import ./words { Word, are_in_order }

// Fixes the words that `span` touches to a field, which may be the free text.
pub data Pin { field: Text, span: Span }

pub table PinProblem | message: Str {
  unknown_field      | "names no field of the form"
  outside_line       | "isn't inside the line"
  no_words           | "has no words"
  quoted             | "has quoted text, which can only be free text or a text field's whole value"
  conflict           | "contradicts an earlier pin"
  not_a_value        | "isn't a value of its field"
}

pub data BadPin { index: Size, problem: PinProblem }

// A field or the free text, as somewhere for words to go. A form numbers its targets in the order
// that its fields were added, with the free text last.
pub data Target { name: Text, quota: Quota, takes_quotations: Bool }

// A pin in terms of the numbers of its field and its words. Its span is that of the whole words.
pub data Anchor {
  field: Size,
  first: Size,
  end: Size,
  span: Span,
  is_free_text: Bool,
  is_repeated: Bool,
}

pub fn anchor_all(pins: [Pin], targets: [Target], line: Str, words: [Word]) -> List<Anchor>
    fails BadPin {
  spec is_well_formed =
    are_in_order(words) and are_distinct(targets) and targets.last()?.takes_quotations == true
  claim if is_well_formed and fails bad { has_problem(bad, pins, targets, line, words) }

  claim if is_well_formed and succeeds {
    result.size == pins.size
      and every index, pin in pins { result[index].is_for(pin, targets, words) }
  }

  claim if is_well_formed and succeeds { are_compatible(result) }

  var anchors = List<Anchor>()
  for index, pin in pins {
    if pin.span.end > line.size { fail BadPin { index, problem: :outside_line } }
    anchor = pin.anchor(targets, words) catch problem { fail BadPin { index, problem } }

    if anchors.any(earlier => earlier.contradicts(anchor)) {
      fail BadPin { index, problem: :conflict }
    }

    anchors.push(anchor)
  }

  anchors
}

fn Pin.anchor(self, targets: [Target], words: [Word]) -> Anchor fails PinProblem {
  claim if are_in_order(words) and succeeds { result.is_for(self, targets, words) }

  field = targets.find_where(target => target.name == @field) else fail :unknown_field
  first = words.find_where(word => word.span.overlaps(@span)) else fail :no_words
  last = words.find_last_where(word => word.span.overlaps(@span)) else panic("one word overlaps")

  target = targets[field]
  if not target.takes_quotations and words[first..last + 1].any(word => word.is_quoted) {
    fail :quoted
  }

  span = Span { start: words[first].span.start, end: words[last].span.end }
  is_free_text = field == targets.size - 1
  Anchor { field, first, end: last + 1, span, is_free_text, is_repeated: target.quota.is_repeated }
}

fn Anchor.contradicts(self, other: Anchor) -> Bool {
  if @span.overlaps(other.span) {
    self != other and not (@is_free_text and other.is_free_text)
  } else {
    @field == other.field and not @is_repeated
  }
}

pub fn Anchor.touches(self, phrase: Phrase) -> Bool { phrase.first < @end and @first < phrase.end }

pub fn Anchor.has_quotation(self, words: [Word]) -> Bool {
  words[@first..@end].any(word => word.is_quoted)
}

// Returns what's wrong with a pin whose words aren't a phrase of its field.
pub fn Anchor.mismatch(self, words: [Word]) -> PinProblem {
  if @end - @first > 1 and @has_quotation(words) { :quoted } else { :not_a_value }
}

// Says whether a phrase is the pinned words and no others, apart from the closing punctuation that
// a quotation takes along.
pub fn Anchor.is_matched_by(self, phrase: Phrase, line: Str, words: [Word]) -> Bool {
  if phrase.first != @first or phrase.end < @end { return false }
  phrase.end == @end
    or (@has_quotation(words) and phrase.end <= end_with_closing(line, words, @end - 1))
}

// Says whether a reading can have this phrase and still keep the pin. The pinned words stay
// together, and may gain a cue but no more of a value.
pub fn Anchor.allows(self, phrase: Phrase, value: Span) -> Bool {
  if not @touches(phrase) { return phrase.field != @field or @is_repeated }

  keeps_together = phrase.first <= @first and @end <= phrase.end
  phrase.field == @field and (@is_free_text or (keeps_together and @span.contains(value)))
}
