// Assigns the words of a freely ordered line to a record's typed fields.

pub module

part fields, guarantees, readings, record_rules, proofs/read

import ./engine/candidates { Candidate, Shape, Slot }
import ./engine/keys
import ./engine/negations { NegationList, Negations }
import ./engine/numbers
import ./engine/outlook { Quota, meet_quotas }
import ./engine/paths { Phrase, is_cover }
import ./engine/pins as pinning { Anchor, Target }
import ./engine/punctuation
import ./engine/search { Cover, Search }
import ./engine/solutions { Puzzle }
import ./engine/spans
import ./engine/words { Word }

// A stretch of the line, in bytes. `span.of(line)` returns its text.
pub type Span = spans.Span

// Fixes the words that `span` touches to the field called `field`, which may be the free text.
pub type Pin = pinning.Pin
pub type PinProblem = pinning.PinProblem

// A mistake in a form's description.
pub type FormError =
  | duplicate_field(Text)
  | unusable_phrase(Text)
  | empty_range(Text)
  | text_field_with_values(Text)

FormError is Shown {
  fn text(self) -> Text {
    match self {
      :duplicate_field(name) => "the form already has a field called {name}"
      :unusable_phrase(phrase) => "the phrase <{phrase}> can never match, as it's blank or has a quotation or stray punctuation"
      :empty_range(name) => "the range of the field {name} has no numbers in it"
      :text_field_with_values(name) =>
        "the text field {name} can't have a vocabulary or a recognizer"
    }
  }
}

// Why a line has no readings.
pub type ReadError =
  // The line has nothing for this required field.
  | missing(Text)
  // Each required field has a phrase, but they'd have to share words.
  | required_fields_overlap
  // Every reading breaks a rule, and the one that would have scored most breaks this one.
  | broken_rule(Text)
  // The pin with this index can't be kept.
  | bad_pin(Size, PinProblem)
  | out_of_steps(Size)

ReadError is Shown {
  fn text(self) -> Text {
    match self {
      :missing(field) => "the line has no {field}"
      :required_fields_overlap => "the required fields need the same words"
      :broken_rule(name) => "the line breaks a rule: {name}"
      :bad_pin(index, problem) => "pin {index} {problem.message}"
      :out_of_steps(limit) => "ranking the readings takes more than max_steps, which is {limit}"
    }
  }
}

pub type Count = Size where it >= 1

// The fields of a record, and how each is written. Build it once, and read any number of lines.
pub type Form<Record: Owned + Copy> {
  blank: Record,
  free_text_field: Text,
  set_free_text: fn(edit Record, Text),
  slots: List<Slot<Record>> = [],
  targets: List<Target>,
  listed_negations: NegationList = NegationList.new(),
  rules: List<Rule<Record>> = [],
  preferences: List<Preference<Record>> = [],
}
  // No two fields have the same name, so a part or a pin names just one.
  claim every j, slot in @slots {
    slot.shape.name != @free_text_field
      and every i in 0..j { @slots[i].shape.name != slot.shape.name }
  }
  // There's a target for each field, and then one for the free text.
  claim @targets.size == @slots.size + 1
    and @targets[@slots.size] == free_text_target(@free_text_field)
  claim every field, slot in @slots { @targets.get(field) == field_target(slot.shape) }

fn field_target(shape: Shape) -> Target {
  Target { name: shape.name, quota: shape.quota, takes_quotations: shape.is_text }
}

fn free_text_target(name: Str) -> Target {
  Target { name, quota: Quota { is_repeated: true }, takes_quotations: true }
}

type Rule<Record> { name: Text, holds: fn(Record) -> Bool }
type Preference<Record> { name: Text, holds: fn(Record) -> Bool, penalty: u32 }

// Each reading starts as a copy of `blank`. If any words are left over, `set_free_text` gets them.
pub fn Form.new(
  take blank: Record,
  free_text_field: Str,
  take set_free_text: fn(edit Record, Text),
) -> Form<Record> {
  Form { blank, free_text_field, set_free_text, targets: [free_text_target(free_text_field)] }
}

// Adds a field, whose values `set` puts in the record. Where readings with the same score first
// differ, the field that was added first wins.
pub fn Form.add<Record: Owned + Copy, Value: Owned + Copy + Equal>(
  edit self,
  take field: Field<Value>,
  take set: fn(edit Record, Value),
) fails FormError {
  claim fails == (field.mistake is not none or (old self).has_field(field.shape.name))
  claim if fails { identical(self, old self) }
  claim if succeeds {
    setter = Setter { field_name: field.shape.name, function: Frozen.of(set) }
    @slots.last() is some(slot)
      and identical(@slots, old @slots + [slot])
      and is_slot_of(slot, Binding { field, setter })
  }

  if field.mistake is some(mistake) { fail mistake }
  if @targets.any(target => target.name == field.shape.name) {
    fail :duplicate_field(field.shape.name)
  }

  @targets.insert(@slots.size, field_target(field.shape))
  @slots.push(field.into_slot(set))
}

// Adds words such as "not" and "anything but", which keep the phrase after them out of the fields.
// If one could never match, none is added.
pub fn Form.add_negations(edit self, phrases: [Str]) fails FormError {
  var listed = @listed_negations
  for phrase in phrases {
    if not listed.add(phrase) { fail :unusable_phrase(phrase) }
  }

  @listed_negations = listed
}

// Rules out the readings whose records fail a test, such as that a trip ends after it starts.
pub fn Form.add_rule(edit self, name: Str, take holds: fn(Record) -> Bool) {
  @rules.push(Rule { name, holds })
}

// Takes `penalty` off the score of each reading whose record fails a test.
pub fn Form.add_preference(edit self, name: Str, take holds: fn(Record) -> Bool, penalty: u32 = 1) {
  @preferences.push(Preference { name, holds, penalty })
}

// Returns the best readings of a line, best first. There's always at least one.
//
// Choosing among overlapping phrases can take exponential time, so the search fails after
// `max_steps`, each of which tries one phrase. An ordinary line takes a few hundred.
pub fn Form.read(
  self,
  line: Str,
  pins: [Pin] = [],
  max_readings: Count = 5,
  max_steps: Size = 1_000_000,
) -> List<Reading<Record>> fails ReadError {
  spec shown = if succeeds { result } else { [] }
  spec typed = words.split(line)

  // No word is used twice, and none is lost.
  claim every reading in shown { are_apart(reading.parts) }
  claim every reading in shown { hold_every_word(reading.parts, typed) }
  claim every reading in shown { hold_every_character(reading.parts, line) }
  claim every reading in shown { keep_leftovers_whole(reading.parts, typed, @free_text_field) }

  // A quotation is only ever free text or all of a text field's value.
  claim every reading in shown { @keeps_quotations(reading.parts, typed) }
  claim every reading in shown { @keeps_quoted_characters(reading.parts, line) }

  // A pinned phrase is only ever in its field, isn't split, and gives the value.
  claim every reading in shown { keep_pins(reading.parts, typed, pins) }
  claim every reading in shown { keep_pinned_characters(reading.parts, line, pins) }
  claim every reading in shown { @keeps_pinned_phrases(reading.parts, typed, pins) }

  // A text field takes nothing without its cue or a pin.
  claim every reading in shown { @fills_no_text_field_unasked(reading.parts, line, pins) }

  // A negated phrase stays out of the fields, unless a pin or the exception puts it in one. And
  // whatever a negation is taken to cover, what directly follows it is never picked for me.
  claim every reading in shown { @heeds_negations(reading.parts, line, typed, pins) }
  claim if pins.is_empty() {
    every reading in shown { @picks_nothing_after_a_negation(reading.parts, line, typed) }
  }

  // Each value comes from its own part's stretch of the line, and reaches its setter.
  claim every reading in shown { hold_their_values(reading.parts, line) }
  claim every reading in shown { @record_matches_parts(reading.record, reading.parts, line) }

  // The readings meet the form's constraints, and the best comes first.
  claim every reading in shown { @obeys_rules(reading.record) }
  claim every reading in shown { @fills_required_fields(reading.parts) }
  claim every reading in shown { @overfills_no_field(reading.parts) }
  claim if succeeds { 1 <= result.size <= max_readings and are_best_first(result) }

  // Only a bad pin, a required field, a rule or the limit on steps can get a line refused.
  claim if fails :bad_pin(index, problem) { @can_refuse_pin(index, problem, pins, line, typed) }
  claim if fails :missing(name) { @requires_field(name) }
  claim if fails :required_fields_overlap { @has_required_field() }
  claim if fails :broken_rule(name) { @can_break_rule(name) }
  claim if fails :out_of_steps(limit) { limit == max_steps }

  line_words = words.split(line)
  anchors = pinning.anchor_all(pins, @targets, line, line_words) catch bad {
    fail :bad_pin(bad.index, bad.problem)
  }

  negated = negations.find(@listed_negations, @slots, line, line_words)
  found = candidates.find(@slots, line, line_words, anchors, negated)
  check_pinned_phrases(anchors, found, line, line_words)
  @check_required_fields(found)

  proof pins_leave_a_solution(found, line_words, anchors, @quotas())
  readings = @best_readings(line, line_words, found, max_readings, max_steps)
  proof guarantees_follow(self, readings, line, line_words, pins, anchors, negated, found)
  readings
}

// Fails if the words that are pinned to a field aren't one of its phrases.
fn check_pinned_phrases<Record>(
  anchors: [Anchor],
  found: [Candidate<Record>],
  line: Str,
  line_words: [Word],
) fails ReadError {
  for index, anchor in anchors {
    if not anchor.is_free_text
        and not found.any(candidate => anchor.is_matched_by(candidate.phrase, line, line_words)) {
      fail :bad_pin(index, anchor.mismatch(line_words))
    }
  }
}

// Fails if a required field has no phrase at all.
fn Form.check_required_fields(self, found: [Candidate<Record>]) fails ReadError {
  for field, slot in @slots {
    if slot.shape.quota.is_required
        and not found.any(candidate => candidate.phrase.field == field) {
      fail :missing(slot.shape.name)
    }
  }
}

fn Form.best_readings(
  self,
  line: Str,
  line_words: [Word],
  found: [Candidate<Record>],
  max_readings: Count,
  max_steps: Size,
) -> List<Reading<Record>> fails ReadError {
  claim if succeeds and words.are_in_order(line_words) {
    every reading in result {
      are_apart(reading.parts) and hold_every_word(reading.parts, line_words)
    }
  }

  claim if succeeds {
    every reading in result { @come_from(reading.parts, found, line_words) }
  }

  claim if succeeds and @offers_all(found, line) {
    every reading in result { @record_matches_parts(reading.record, reading.parts, line) }
  }

  claim if succeeds { 1 <= result.size <= max_readings and are_best_first(result) }
  claim if succeeds {
    every reading in result { @obeys_rules(reading.record) }
  }

  claim if succeeds {
    every reading in result {
      @fills_required_fields(reading.parts) and @overfills_no_field(reading.parts)
    }
  }

  claim if fails refusal { refusal is not (:bad_pin(_, _) | :missing(_)) }

  claim if fails :required_fields_overlap {
    not puzzle_of(found, line_words, @quotas()).is_solvable()
  }

  claim if fails :broken_rule(name) { @can_break_rule(name) }
  claim if fails :out_of_steps(limit) { limit == max_steps }

  phrases = found.map(candidate => candidate.phrase)
  var covers = Search.new(phrases, line_words.size, @quotas(), max_steps)
  var best = List<Reading<Record>>(), first_refusal: ReadError? = none
  loop {
    invariant if first_refusal is some(refusal) {
      refusal is :broken_rule(name) and @can_break_rule(name)
    }

    invariant if best.is_empty()
        and first_refusal is none
        and puzzle_of(found, line_words, @quotas()).is_solvable() {
      covers.is_on_course()
    }

    next = covers.next() catch _ { fail :out_of_steps(max_steps) }
    cover = next else break

    var reading = @reading(line, line_words, found, cover)
    if @rules.first_where(rule => not rule.holds(reading.record)) is some(rule) {
      if first_refusal is none { first_refusal = :broken_rule(rule.name) }
    } else {
      @apply_preferences(edit reading)
      rank = best.partition_point(other => other.score >= reading.score)
      best.insert(rank, reading)
      best.truncate(max_readings)
    }

    // No later cover scores more than this one, and a preference can only lower a score.
    if best.size == max_readings and best[max_readings - 1].score >= cover.score { break }
  }

  if best.is_empty() { fail first_refusal else :required_fields_overlap }
  best
}

fn Form.apply_preferences(self, edit reading: Reading<Record>) {
  claim identical(reading.record, old reading.record) and reading.parts == old reading.parts

  for preference in @preferences {
    if not preference.holds(reading.record) {
      reading.score -= preference.penalty
      reading.unmet_preferences.push(preference.name)
    }
  }
}

fn Form.quotas(self) -> List<Quota> { @targets.map(target => target.quota) }

fn Form.reading(
  self,
  line: Str,
  line_words: [Word],
  found: [Candidate<Record>],
  cover: Cover,
) -> Reading<Record> {
  spec phrases = found.map(candidate => candidate.phrase)
  claim if meet_quotas(phrases, cover.choices, @quotas()) {
    @fills_required_fields(result.parts) and @overfills_no_field(result.parts)
  }

  claim if @offers_all(found, line) { @record_matches_parts(result.record, result.parts, line) }

  claim if words.are_in_order(line_words) and is_cover(phrases, cover.choices, line_words.size) {
    are_apart(result.parts) and hold_every_word(result.parts, line_words)
  }

  claim @come_from(result.parts, found, line_words)

  var reading = Reading { record: @blank, score: cover.score, parts: [] }
  spec fills = cover.choices.map(choice => found.get(choice)?.fill)
  for index, choice in cover.choices {
    invariant after_fills(@blank, fills[..index]) is some(record)
      and identical(record, reading.record)
    invariant reading.parts.size == index
    invariant every i, part in reading.parts {
      @stands_for(part, found[cover.choices[i]], line_words)
    }

    Candidate { phrase, value, fill, .. } = found[choice]
    if fill is some(put_value) { put_value(edit reading.record) }
    span = Span {
      start: line_words[phrase.first].span.start,
      end: line_words[phrase.end - 1].span.end,
    }

    reading.parts.push(Part { field: @targets[phrase.field].name, span, value })
  }

  leftover = reading.parts_of(@free_text_field)
  if not leftover.is_empty() {
    ends_in_field = reading.parts.last() != leftover.last()
    @set_free_text(edit reading.record, free_text(line, leftover, ends_in_field))
  }

  prove if @offers_all(found, line) { @are_fills_of(fills, reading.parts, line) }
  prove @built_record(fills, reading.parts, line) is some(built)
    and identical(built, reading.record)
  reading
}
