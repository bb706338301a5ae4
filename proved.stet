// Generic code is proved for the types that it's used with, so this uses a form that has each kind
// of field. Callers can't import it.

import ./oneline { Form, Pin, Reading }

pub type Price = Decimal(2)

pub data Sample {
  count: Int = 0,
  price: Price = 0,
  tags: List<Text> = [],
  name: Text = "",
  note: Text = "",
}

fn set_count(edit sample: Sample, count: Int) { sample.count = count }
fn set_price(edit sample: Sample, price: Price) { sample.price = price }
fn add_tag(edit sample: Sample, tag: Text) { sample.tags.push(tag) }
fn set_name(edit sample: Sample, name: Text) { sample.name = name }
fn set_note(edit sample: Sample, note: Text) { sample.note = note }

fn anything(phrase: Str) -> Text? { phrase }
fn has_count(sample: Sample, count: Int) -> Bool { sample.count == count }

pub fn read_sample(
  line: Str,
  pins: [Pin],
  terms: [(Str, Int)],
  count: Int,
) -> List<Reading<Sample>> {
  var form = Form.new(Sample {}, "note", set_note)
  form.add(oneline.integer("count", 1, 9).or_vocabulary(terms), set_count)
  form.add(oneline.decimal<Price>("price", 0, 9), set_price)
  form.add(oneline.recognizer("tags", anything).repeated(), add_tag)
  form.add(oneline.text_field("name").preceded_by(["for"]), set_name)
  form.add_rule("count", has_count(_, count))
  form.read(line, pins)
}
