// Required fields, rules and preferences.

import oneline { Form, ReadError, integer }

data Stay { arrive: Int = 0, leave: Int = 0, note: Text = "" }

fn set_arrive(edit stay: Stay, day: Int) { stay.arrive = day }
fn set_leave(edit stay: Stay, day: Int) { stay.leave = day }
fn set_note(edit stay: Stay, note: Text) { stay.note = note }

fn is_in_order(stay: Stay) -> Bool { stay.leave == 0 or stay.arrive < stay.leave }
fn leaves_after(stay: Stay, day: Int) -> Bool { stay.leave > day }

fn stays(are_required: Bool = false) -> Form<Stay> {
  arrive = integer("arrive", 1, 31)
  leave = integer("leave", 2, 31).preceded_by(["until"])
  var form = Form.new(Stay {}, "note", set_note)
  form.add(if are_required { arrive.required() } else { arrive }, set_arrive)
  form.add(if are_required { leave.required() } else { leave }, set_leave)
  form
}

test "every reading fills the required fields" {
  records = stays(are_required: true).read("3 9").map(reading => reading.record)
  expect records == [Stay { arrive: 3, leave: 9 }, Stay { arrive: 9, leave: 3 }]
}

test "a line that can't fill the required fields says why" {
  expect stays(are_required: true).read("") fails :missing("arrive")
  expect stays(are_required: true).read(`1 "9"`) fails :missing("leave")
  expect stays(are_required: true).read("9") fails :required_fields_overlap
}

test "a rule removes readings, and lower ones take their places" {
  var form = stays()
  form.add_rule("in order", is_in_order)
  readings = form.read("9 3")
  expect readings.size == 5 and readings.all(reading => is_in_order(reading.record))
  expect readings[0].record == Stay { arrive: 3, leave: 9 }
}

test "if no reading is left, the failure names the rule that the best one broke" {
  var form = stays()
  form.add_rule("in order", is_in_order)
  form.add_rule("late", leaves_after(_, 20))
  expect form.read("9 3") fails :broken_rule("in order")
  expect form.read("3 9") fails :broken_rule("late")
}

test "a preference breaks a tie, and gives way to a cue" {
  var form = stays()
  form.add_preference("in order", is_in_order)
  [tie] = form.read("9 3", max_readings: 1) else panic("one reading was asked for")
  expect tie.record == Stay { arrive: 3, leave: 9 } and tie.unmet_preferences == []

  cued = form.read("9 until 3")[0]
  expect cued.record == Stay { arrive: 9, leave: 3 }
  expect cued.score == 36 and cued.unmet_preferences == ["in order"]
}

test "a large penalty outweighs filling a field" {
  var form = stays()
  form.add_preference("in order", is_in_order, penalty: 11)
  expect form.read("9 until 3")[0].record == Stay { leave: 3, note: "9" }
}

test "a rule that nothing meets can't keep the search going without limit" {
  var form = stays()
  form.add_rule("late", leaves_after(_, 20))
  expect form.read("5 ".repeat(100), max_steps: 5_000) fails :out_of_steps(5_000)
}

test "each refusal says what's wrong" {
  expect ReadError.missing("leave").text() == "the line has no leave"
  expect ReadError.required_fields_overlap.text() == "the required fields need the same words"
  expect ReadError.broken_rule("late").text() == "the line breaks a rule: late"
  expect ReadError.bad_pin(2, :conflict).text() == "pin 2 contradicts an earlier pin"
  expect ReadError.out_of_steps(9).text()
    == "ranking the readings takes more than max_steps, which is 9"
}
