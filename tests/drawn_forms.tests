// Draws a form, a line and pins, and compares all that `read` returns with the plain version.

import oneline { Field, Form, Pin, Reading, Span, integer, text_field }
import random { Rng }
import ./helpers { Calls, add, new_form, pick }
import ./plain_form { Line, PlainField, PlainForm, Wish, meets }

// There are few words, and terms and cues share them, so that phrases often compete.
const terms: List<Text> = ["a", "a", "b", "b", "a b", "b a", "a, b", "é's", "é’s"]
const cues: List<Text> = ["a", "b", "#", "a b", "é‘s"]

const typed_words: List<Text> = [
  "a", "a", "a", "b", "b", "b", "A", "a,", "(b)", "1", "2", "#", "#a", "a2", "1b", "é", "«a  1,»",
  "é's", "é’s", "««a» b»", "é—a", "é—b", "-",
]

fn draw_field(edit rng: Rng, name: Str) -> PlainField {
  PlainField {
    name,
    terms: List.filled_by(1 + rng.below(3), _ => (pick(edit rng, terms), 1 + rng.below(3) / 2)),
    highest: 1 + rng.below(2),
    leading: List.filled_by(rng.below(3), _ => pick(edit rng, cues)),
    trailing: List.filled_by(rng.below(3), _ => pick(edit rng, cues)),
    needs_cue: rng.below(4) == 0,
    is_required: rng.below(4) == 0,
    is_repeated: rng.below(3) == 0,
    weight: [i32(0), 0, 0, 2, -10, -13][rng.below(6)],
  }
}

fn draw_wishes(edit rng: Rng) -> List<Wish> {
  List.filled_by(max(0, rng.below(5) - 2), _ => Wish {
    name: pick(edit rng, ["f0", "f0=1", "f1", "f1=2", "text", "text=a"]),
    is_wanted: rng.below(3) == 0,
    penalty: [u32(0), 1, 10, 17, 40][rng.below(5)],
  })
}

fn draw_form(edit rng: Rng) -> PlainForm {
  fields = List.filled_by(1 + rng.below(3), index => draw_field(edit rng, "f{index}"))
  PlainForm { fields, rules: draw_wishes(edit rng), preferences: draw_wishes(edit rng) }
}

fn draw_line(edit rng: Rng) -> Line {
  var line = Line {}
  for _ in 0..rng.below(6) { line.add(pick(edit rng, typed_words)) }
  line
}

fn draw_quoted_line(edit rng: Rng) -> Line {
  var line = Line {}
  word_count = rng.below(6)
  while line.words.size < word_count {
    if rng.below(4) > 0 {
      line.add(pick(edit rng, typed_words))
      continue
    }

    quotation = pick(edit rng, ["«a»", "«a»", "« b, 1»", "« »"])
    opening = pick(edit rng, ["", "", "", "#", "("])
    if opening == "" {
      line.add(quotation)
    } else {
      line.add(opening)
      line.attach(quotation)
    }

    closing = pick(edit rng, ["", "", "", ",", ",", ")", ",)", ",,", "#"])
    for char in closing.chars { line.attach("{char}") }
  }

  line
}

// Each seed is tried without text fields, and then with some in place of the others. Both are tried
// with and without negations.
fn draw_case(edit rng: Rng) -> (PlainForm, Line) {
  var plain = draw_form(edit rng)
  if each(false, true) {
    plain.negations = List.filled_by(1 + rng.below(3), _ => pick(edit rng, cues))
  }

  if not each(false, true) { return (plain, draw_line(edit rng)) }

  for index, edit field in plain.fields {
    if index == 0 or rng.below(2) == 0 { field.text_limit = 1 + rng.below(3) }
  }

  rng.shuffle(edit plain.fields)
  for index, edit field in plain.fields { field.name = "f{index}" }
  (plain, draw_quoted_line(edit rng))
}

// The span may be empty, backward or past the end, and may cut a word or a character.
fn draw_pin(edit rng: Rng, line: Line) -> Pin {
  start = rng.below(line.text.size + 1)
  span = Span { start, end: max(0, start + rng.below(6) - 1) }
  Pin { field: pick(edit rng, ["f0", "f0", "f1", "text"]), span }
}

fn refined<Value: Owned + Copy + Equal>(
  take start: Field<Value>,
  plain: PlainField,
) -> Field<Value> {
  var field = start.preceded_by(plain.leading.map(cue => cue[..]))
    .followed_by(plain.trailing.map(cue => cue[..]))
    .weighted(plain.weight)
  if plain.needs_cue { field = field.only_with_cue() }
  if plain.is_required { field = field.required() }
  if plain.is_repeated { field = field.repeated() }
  field
}

fn real_form(plain: PlainForm) -> Form<Calls> {
  var form = new_form()
  for one in plain.fields {
    if one.text_limit is some(limit) {
      add(edit form, refined(text_field(one.name, limit), one))
    } else {
      listed = one.terms.map(term => (term.0[..], term.1))
      add(edit form, refined(integer(one.name, 1, one.highest).or_vocabulary(listed), one))
    }
  }

  form.add_negations(plain.negations.map(negation => negation[..]))
  for rule in plain.rules { form.add_rule(rule.name, meets(_, rule)) }
  for wish in plain.preferences { form.add_preference(wish.name, meets(_, wish), wish.penalty) }
  form
}

fn in_any_order(readings: [Reading<Calls>]) -> List<Text> {
  readings.map(reading => "{reading}").sorted()
}

fn penalties(plain: PlainForm, reading: Reading<Calls>) -> Int {
  plain.preferences.sum(wish => if meets(reading.record, wish) { 0 } else { Int(wish.penalty) })
}

// The fields' names sort in the order that they were added, with the free text last.
fn check_tie(plain: PlainForm, first: Reading<Calls>, second: Reading<Calls>) {
  if first.score != second.score { return }
  expect penalties(plain, first) >= penalties(plain, second)
  if penalties(plain, first) > penalties(plain, second) { return }

  var calls_made = 0
  for index, part in first.parts {
    expect part.field <= second.parts[index].field
    if part != second.parts[index] { return }
    if part.field == "text" { continue }
    if first.record[calls_made] != second.record[calls_made] { return }
    calls_made += 1
  }
}

// Returns the readings, of which there are none if both versions refuse the line.
fn compare(plain: PlainForm, line: Line, pins: [Pin]) -> List<Reading<Calls>> {
  form = real_form(plain)
  expected = plain.read(line, pins) catch refusal {
    if refusal is :broken_rule(names) {
      expect form.read(line.text, pins) fails :broken_rule(name) and names.split(' ').has(name)
    } else {
      expect form.read(line.text, pins) fails actual and actual == refusal
    }

    return []
  }

  readings = form.read(line.text, pins, max_readings: expected.size + 1)
  expect in_any_order(readings) == in_any_order(expected)
  expect readings.map(reading => -reading.score).is_sorted()
  for index in 1..readings.size { check_tie(plain, readings[index - 1], readings[index]) }
  for few in [1, 3] {
    expect form.read(line.text, pins, max_readings: few) == readings.first_items(few)
  }

  readings
}

test "any form gives the plain version's readings, as parts of them are pinned" (seed: u64) {
  var rng = random.new(seed), pins = List<Pin>()
  (plain, line) = draw_case(edit rng)
  readings = compare(plain, line, [])
  chosen = rng.choice(readings) else return
  for part in chosen.parts.filter(_ => rng.below(2) == 0) {
    pins.insert(rng.below(pins.size + 1), part.pin())

    // Pinning what I was shown is never refused, and never takes that reading away.
    expect compare(plain, line, pins).has(chosen)
  }
}

test "any form gives the plain version's readings, with each word pinned in turn" (seed: u64) {
  var rng = random.new(seed)
  (plain, line) = draw_case(edit rng)
  for span in line.words { _ = compare(plain, line, [Pin { field: "f0", span }]) }
}

test "stray pins are kept or refused just as the plain version says" (seed: u64) {
  var rng = random.new(seed)
  (plain, line) = draw_case(edit rng)
  for count in [1, 2, 2, 3] {
    _ = compare(plain, line, List.filled_by(count, _ => draw_pin(edit rng, line)))
  }
}

test "a low limit on steps gives the same readings or says that it ran out" (seed: u64) {
  var rng = random.new(seed)
  (plain, line) = draw_case(edit rng)
  expected = compare(plain, line, []).first_items(5)
  if expected.is_empty() { return }

  form = real_form(plain)
  var had_enough = false
  for max_steps in [0, 3, 10, 20, 40, 80, 160, 100_000] {
    readings = form.read(line.text, max_steps: max_steps) catch refusal {
      expect refusal == :out_of_steps(max_steps) and not had_enough
      continue
    }

    expect readings == expected
    had_enough = true
  }

  expect had_enough
}
