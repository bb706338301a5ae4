// What all the tests share.

import oneline { Field, Form, Pin, Reading, Span, vocabulary }
import random { Rng }

// A test's record lists the calls of its setters, so that a reading is easy to write out.
pub type Calls = List<Text>

fn log<Value: Shown>(edit calls: Calls, name: Text, value: Value) { calls.push("{name}={value}") }

pub fn new_form() -> Form<Calls> { Form<Calls>.new([], "text", log<Text>(_, "text", _)) }

pub fn add<Value: Owned + Copy + Equal + Shown>(edit form: Form<Calls>, take field: Field<Value>) {
  name: Text = field.name()
  form.add(field, log<Value>(_, name, _))
}

// Returns a vocabulary in which each phrase is its own value.
pub fn words_field(name: Str, terms: [Str]) -> Field<Text> {
  vocabulary<Text>(name, terms.map(term => (term, "{term}")))
}

// A recognizer that takes any phrase.
pub fn as_typed(phrase: Str) -> Text? { phrase }

pub fn shown(readings: [Reading<Calls>]) -> List<Text> {
  readings.map(reading => reading.record.join(" "))
}

pub fn best(form: Form<Calls>, line: Str) -> Text { shown(form.read(line))[0] }

// Returns every reading, as its score and its setters' calls.
pub fn read(form: Form<Calls>, line: Str, pins: [Pin] = []) -> List<Text> {
  form.read(line, pins, max_readings: 999)
    .map(reading => "{reading.score} {reading.record.join("|")}")
}

pub fn read_pinned(form: Form<Calls>, line: Str, phrase: Str, field: Str) -> List<Text> {
  read(form, line, [pin(line, phrase, field)])
}

// Pins the first place where `phrase` is in `line`.
pub fn pin(line: Str, phrase: Str, field: Str) -> Pin {
  start = line.find_bytes(phrase) else panic("the phrase is in the line")
  pin_bytes(field, start, start + phrase.size)
}

pub fn pin_bytes(field: Str, start: Size, end: Size) -> Pin {
  Pin { field, span: Span { start, end } }
}

pub fn pick<T: Owned + Copy>(edit rng: Rng, choices: [T]) -> T { choices[rng.below(choices.size)] }
