// A form for orders that has each kind of cue, for tests of whole lines.

import oneline { Field, Form, Pin, Span, integer, text_field, vocabulary }
import ./helpers { Calls, add, new_form }

fn words_field(name: Str, terms: [Str]) -> Field<Text> {
  vocabulary<Text>(name, terms.map(term => (term, "{term}")))
}

pub fn orders(needs_customer: Bool = false) -> Form<Calls> {
  var form = new_form()
  form.add_negations(["not", "no", "anything but"])
  add(edit form, integer("quantity", 1, 999))
  add(edit form, words_field("color", ["blue", "red"]))
  add(edit form, words_field("due", ["Friday"]).preceded_by(["by", "due", "🗓️"]))
  add(edit form, words_field("status", ["started", "not started"]).preceded_by(["status"]))
  customer = text_field("customer").preceded_by(["for", "☎️"])
  add(edit form, if needs_customer { customer.required() } else { customer })
  add(edit form, text_field("source").followed_by(["said"]))
  form
}

// Returns every reading, as its score and its setters' calls.
pub fn read(line: Str, pins: [Pin] = []) -> List<Text> {
  orders()
    .read(line, pins, max_readings: 999)
    .map(reading => "{reading.score} {reading.record.join("|")}")
}

pub fn read_pinned(line: Str, words: Str, field: Str) -> List<Text> {
  start = line.find_bytes(words) else panic("the line has those words")
  read(line, [Pin { field, span: Span { start, end: start + words.size } }])
}
