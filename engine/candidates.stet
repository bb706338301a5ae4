// Finds every phrase of a line that a field could take.

part candidate_rules, excuses, text_fields

import ./cues { Cues }
import ./names
import ./negations { Negations }
import ./outlook { Quota }
import ./paths { Phrase }
import ./pins { Anchor, leave_free }
import ./punctuation { end_with_closing, opening_of, value_of }
import ./spans { Span }
import ./words { Word, are_laid_out, is_unquoted }

// A phrase scores more than its words would apart, so that "New York" isn't a new thing in York.
const first_word_score = 10
const further_word_score = 12
const cue_score = 5

// Any word could be in a text field, so it gives way to a field that knows the word.
const text_word_score = 1
const text_cue_word_score = 10

// What has to be known of a field to find its phrases, apart from its values.
pub data Shape {
  name: Text,
  quota: Quota = Quota {},
  max_words: Size = 0,
  weight: i32 = 0,
  leading: Cues = Cues.new(:leading),
  trailing: Cues = Cues.new(:trailing),
  needs_cue: Bool = false,
  is_text: Bool = false,
} where leading.side is :leading and trailing.side is :trailing

// A field whose type is hidden, so that a form can list fields of different types. Each value that
// it finds comes as a function that puts it in the record.
pub data Slot<Record> { shape: Shape, fills_for: fn(Str, Size) -> List<fn(edit Record)> }

// `fill` is none for a word that's left to the free text.
pub data Candidate<Record> {
  phrase: Phrase,
  value: Span,
  cue_count: Size = 0,
  has_partial_cue: Bool = false,
  fill: (fn(edit Record))?,
}

// The free text is numbered after the last slot, and can take any word. The order of the candidates
// that begin at a word breaks ties between readings.
pub fn find<Record>(
  slots: [Slot<Record>],
  line: Str,
  words: [Word],
  anchors: [Anchor],
  negated: Negations,
) -> List<Candidate<Record>> {
  claim if are_laid_out(words, line) {
    every candidate in result { candidate.holds_value(words, slots.size) }
  }

  claim if every anchor in anchors {
    anchor.is_free_text == (anchor.field == slots.size)
      and (anchor.is_repeated or not anchor.is_free_text)
  } {
    offer_free_words(result, words.size, anchors, slots.size)
  }

  claim every candidate in result { candidate.is_offered(slots, line) }
  claim every candidate in result {
    candidate.phrase.field == slots.size
      or is_unquoted(words, candidate.phrase.first, candidate.phrase.end)
      or (slots.get(candidate.phrase.field)?.shape.is_text == true
        and candidate.keeps_quotations_whole(words))
  }

  claim every candidate in result {
    every anchor in anchors { anchor.allows(candidate.phrase, candidate.value) }
  }

  claim if are_laid_out(words, line) {
    every candidate in result {
      if slots.get(candidate.phrase.field) is some(slot) and slot.shape.is_text {
        candidate.has_cue(slot.shape, line, words)
          or any anchor in anchors { anchor.touches(candidate.phrase) }
      }
    }
  }

  claim every candidate in result {
    if slots.get(candidate.phrase.field) is some(slot) {
      negated.spare(candidate.phrase, if slot.shape.is_text { candidate.value } else { none })
        or any anchor in anchors { anchor.touches(candidate.phrase) }
    }
  }

  claim if anchors.is_empty() {
    every candidate in result {
      candidate.phrase.field == slots.size
        or negations.is_in_reach(slots, line, words, candidate.phrase.first, candidate.phrase.first)
    }
  }

  var found = List<Candidate<Record>>()
  for field, slot in slots {
    // Repeats are dropped last, or a candidate could give way to a rival that isn't admitted.
    var of_field = slot.candidates(field, line, words, anchors)
    of_field.retain(candidate => candidate.is_admitted(slot.shape, negated, line, words, anchors))
    found.append(without_repeats(of_field, negated, slot.shape))
  }

  for first, word in words {
    phrase = Phrase { first, end: first + 1, field: slots.size, score: 0 }
    value = if word.is_quoted { word.core } else { word.span }
    candidate = Candidate<Record> { phrase, value, fill: none }
    if candidate.keeps(anchors) { found.push(candidate) }
  }

  found
}

// Returns all of the field's candidates, including those that lack a cue or are negated.
pub fn Slot.candidates(
  self,
  field: Size,
  line: Str,
  words: [Word],
  anchors: [Anchor],
) -> List<Candidate<Record>> {
  if @shape.is_text {
    @text_candidates(field, line, words, anchors)
  } else {
    @recognized_candidates(field, line, words)
  }
}

pub fn Candidate.is_cued_enough(self, shape: Shape) -> Bool {
  not @has_partial_cue and (@cue_count > 0 or not (shape.needs_cue or shape.is_text))
}

fn Candidate.keeps(self, anchors: [Anchor]) -> Bool {
  anchors.all(anchor => anchor.allows(@phrase, @value))
}

fn Candidate.heeds(self, negated: Negations, shape: Shape) -> Bool {
  negated.allow(@phrase, @text_value(shape))
}

// Returns the candidate's value if that's a text field's, since negations treat those differently.
fn Candidate.text_value(self, shape: Shape) -> Span? {
  if shape.is_text { @value } else { none }
}

// Returns the candidates of a field that has a vocabulary or recognizers.
fn Slot.recognized_candidates(
  self,
  field: Size,
  line: Str,
  words: [Word],
) -> List<Candidate<Record>> {
  claim every candidate in result { @offers(line, candidate.value, candidate.fill) }
  claim every candidate in result { candidate.phrase.field == field }
  claim if are_laid_out(words, line) {
    every candidate in result { candidate.surrounds_value(words) }
  }

  claim every candidate in result {
    is_unquoted(words, candidate.phrase.first, candidate.phrase.end)
  }

  var found = List<Candidate<Record>>()
  for first in 0..words.size {
    for last in first..min(first + @shape.max_words, words.size) {
      invariant is_unquoted(words, first, last)

      if words[last].is_quoted { break }
      if words[first].is_only_separators() or words[last].is_only_separators() { continue }
      for candidate in @values_in(field, line, words, first, last) {
        found.append(candidate.cue_choices(@shape, line, words, candidate.trailing_edge(words)))
      }
    }
  }

  found
}

// Returns the values that take up just these words, along with any cues that are attached to them.
fn Slot.values_in(
  self,
  field: Size,
  line: Str,
  words: [Word],
  first: Size,
  last: Size,
) -> List<Candidate<Record>> {
  claim every candidate in result { @offers(line, candidate.value, candidate.fill) }
  claim every candidate in result { candidate.phrase.field == field }
  claim if are_laid_out(words, line) {
    every candidate in result { candidate.surrounds_value(words) }
  }

  claim if are_laid_out(words, line) {
    every candidate in result { candidate.counts_real_cues(@shape, line, words) }
  }

  claim if is_unquoted(words, first, last + 1) {
    every candidate in result {
      is_unquoted(words, candidate.phrase.first, candidate.phrase.end)
    }
  }

  word_count = last + 1 - first
  var found = List<Candidate<Record>>()
  for before in @shape.leading.attachments(line, words, first) {
    for after in @shape.trailing.attachments(line, words, last) {
      value = value_of(line, words[first], words[last], before.size, after.size) else continue
      cue_count = [before, after].count(attachment => attachment.is_whole_cue())
      has_partial_cue = before.is_partial or after.is_partial
      cue_words = before.further_words + after.further_words
      phrase = Phrase {
        first: first - before.further_words,
        end: last + 1 + after.further_words,
        field,
        score: @shape.value_score(word_count) + @shape.cues_score(cue_count, cue_words),
      }

      prove if are_laid_out(words, line) and after.is_whole_cue() {
        @shape.trailing.lie_between(line, value.end, words[phrase.end - 1].span.end)
      }

      for fill in @fills_for(value.of(line), word_count) {
        proof is_offered_for(self, line, value, word_count, fill)
        found.push(Candidate { phrase, value, cue_count, has_partial_cue, fill })
      }
    }
  }

  found
}

// Returns where a cue that stands apart would start, after a candidate that ends in unquoted words.
fn Candidate.trailing_edge(self, words: [Word]) -> Size {
  max(words[@phrase.end - 1].core.end, @value.end)
}

// Returns the candidate with each choice of the cues that stand beside it, including none.
fn Candidate.cue_choices(
  self,
  shape: Shape,
  line: Str,
  words: [Word],
  trailing_edge: Size,
) -> List<Candidate<Record>> {
  claim every candidate in result {
    candidate.value == @value and identical(candidate.fill, @fill)
  }

  claim every candidate in result { candidate.phrase.field == @phrase.field }
  claim if are_laid_out(words, line) and @surrounds_value(words) {
    every candidate in result { candidate.surrounds_value(words) }
  }

  claim if is_unquoted(words, @phrase.first, @phrase.end) {
    every candidate in result {
      is_unquoted(words, candidate.phrase.first, candidate.phrase.end)
    }
  }

  claim if @keeps_quotations_whole(words) {
    every candidate in result { candidate.keeps_quotations_whole(words) }
  }

  claim if are_laid_out(words, line)
      and @surrounds_value(words)
      and @value.end <= trailing_edge
      and @counts_real_cues(shape, line, words) {
    every candidate in result { candidate.counts_real_cues(shape, line, words) }
  }

  Phrase { first, end, .. } = @phrase
  var found = List<Candidate<Record>>()
  for before in or_no_cue(
    shape.leading.lengths_beside(line, words, first, words[first].span.start)
  ) {
    for after in or_no_cue(shape.trailing.lengths_beside(line, words, end - 1, trailing_edge)) {
      cued = @with_cues(shape, before, after)
      prove if are_laid_out(words, line) and @surrounds_value(words) {
        start = words[first - before].span.start
        finish = words[end - 1 + after].span.end
        start <= words[first].span.start
          and words[end - 1].span.end <= finish
          and (before == 0 or shape.leading.lie_between(line, start, @value.start))
          and (after == 0
            or trailing_edge < @value.end
            or shape.trailing.lie_between(line, @value.end, finish))
      }

      prove if are_laid_out(words, line)
          and @surrounds_value(words)
          and @value.end <= trailing_edge
          and @counts_real_cues(shape, line, words) {
        cued.counts_real_cues(shape, line, words)
      }

      found.push(cued)
    }
  }

  found
}

// Returns the candidate with a cue of `before` words before it, and one of `after` words after it.
fn Candidate.with_cues(self, shape: Shape, before: Size, after: Size) -> Candidate<Record> {
  added = [before, after].count(length => length > 0)
  score = @phrase.score + shape.cues_score(added, before + after)
  phrase = Phrase { ..@phrase, first: @phrase.first - before, end: @phrase.end + after, score }
  Candidate { ..self, phrase, cue_count: @cue_count + added }
}

// A cue of length 0 stands for having none on that side.
fn or_no_cue(take lengths: List<Size>) -> List<Size> { lengths + [0] }

// Returns the score of a phrase that has a value of this many words, and no cue.
fn Shape.value_score(self, word_count: Size) -> Int {
  if @is_text { return text_word_score * word_count + @weight }
  first_word_score + further_word_score * (word_count - 1) + @weight
}

// Returns what this many cues add to a phrase's score, if they add this many words to it.
fn Shape.cues_score(self, cue_count: Size, word_count: Size) -> Int {
  word_score = if @is_text { text_cue_word_score } else { further_word_score }
  cue_score * cue_count + word_score * word_count
}

// Keeps only the best of a field's candidates that give the same words the same value, as when "$"
// is a cue and a recognizer accepts "$5" too.
fn without_repeats<Record>(
  candidates: [Candidate<Record>],
  negated: Negations,
  shape: Shape,
) -> List<Candidate<Record>> {
  claim every one in result {
    any candidate in candidates { identical(candidate, one) }
  }

  var kept = List<Candidate<Record>>()
  for _, rivals in candidates.group_by(
    candidate => (candidate.phrase.first, candidate.phrase.end)
  ) {
    group_start = kept.size
    for candidate in rivals.sorted_by(rival => rival.rank_among_repeats(negated, shape)) {
      prove any given in candidates { identical(given, candidate) }
      if kept[group_start..].all(other => other.fill != candidate.fill) { kept.push(candidate) }
    }
  }

  kept
}
