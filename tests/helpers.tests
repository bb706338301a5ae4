// A form whose record lists the calls of its setters, so that a reading is easy to write out.

import oneline { Field, Form, Reading }

pub type Calls = List<Text>

fn log<Value: Shown>(edit calls: Calls, name: Text, value: Value) { calls.push("{name}={value}") }

pub fn new_form() -> Form<Calls> { Form<Calls>.new([], "text", log<Text>(_, "text", _)) }

pub fn add<Value: Owned + Copy + Equal + Shown>(edit form: Form<Calls>, take field: Field<Value>) {
  name: Text = field.name()
  form.add(field, log<Value>(_, name, _))
}

pub fn shown(readings: [Reading<Calls>]) -> List<Text> {
  readings.map(reading => reading.record.join(" "))
}

pub fn best(form: Form<Calls>, line: Str) -> Text { shown(form.read(line))[0] }
