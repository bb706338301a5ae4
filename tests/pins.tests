// Keeping a pin, and refusing one. text_fields.tests and negations.tests have their own pins.

import oneline { Form, Pin, Span, integer, vocabulary }
import ./helpers { Calls, add, new_form, pin, shown }

fn groceries() -> Form<Calls> {
  var form = new_form()
  add(edit form, vocabulary("color", [("orange", 1), ("blue", 2), ("light blue", 3)]))
  add(edit form, vocabulary("fruit", [("orange", 1), ("lime", 2)]).repeated())
  add(edit form, integer("price", 1, 99).preceded_by(["for", "$"]).only_with_cue())
  form
}

// Returns every reading of a line in which each of these phrases is pinned to its field.
fn with_pins(line: Str, pinned: [(Str, Str)]) -> List<Text> {
  shown(
    groceries()
      .read(line, pinned.map(((phrase, field)) => pin(line, phrase, field)), max_readings: 99)
  )
}

test "a pinned phrase is in its field in every reading" {
  expect with_pins("orange", [])[0] == "color=1"
  expect with_pins("orange blue", [("orange", "fruit")]) == ["fruit=1 color=2", "fruit=1 text=blue"]
}

test "a pin fills a single field, and leaves room in a repeated one" {
  expect with_pins("blue orange", [("orange", "color")]) == ["color=1 text=blue"]
  expect with_pins("lime orange", [("orange", "fruit")]) == ["fruit=2 fruit=1", "fruit=1 text=lime"]
  expect with_pins("lime orange", [("orange", "fruit"), ("lime", "fruit")]) == ["fruit=2 fruit=1"]
}

test "words can be pinned to the free text" {
  expect with_pins(`blue "x" lime`, [(`blue "x"`, "text"), (`"x" lime`, "text")])
    == ["text=blue x lime"]
  expect with_pins("for 5", [("for", "text")]) == ["text=for 5"]
}

test "a pinned value needs no cue, and may still claim one" {
  expect with_pins("5", [("5", "price")]) == ["price=5"]
  expect with_pins("for 5", [("5", "price")]) == ["price=5", "price=5 text=for"]
  expect with_pins("for 5", [("for 5", "price")]) == ["price=5"]
  expect with_pins("$5", [("5", "price")]) == ["price=5"]
}

test "a pinned value still claims a cue that could itself have been the value" {
  speed = vocabulary("speed", [("rush", 1), ("express", 1)])
  var form = new_form()
  add(edit form, speed.preceded_by(["rush"]).followed_by(["express"]))
  line = "rush express"
  pinned = pin(line, each("rush", "express"), "speed")
  best = form.read(line, [pinned])[0]
  expect best.record == ["speed=1"] and best.parts[0].value == pinned.span
}

test "a pinned phrase neither grows nor splits" {
  expect with_pins("light blue", [("blue", "color")]) == ["color=2 text=light"]
  expect with_pins("light blue", [("light blue", "color")]) == ["color=3"]
}

test "a pin takes the whole of each word that it touches, and can be given twice" {
  expect with_pins("a orange b", [("ran", "fruit"), (" orange ", "fruit")]) == ["fruit=1 text=a b"]
}

test "a pin that can't be kept is refused" {
  expect with_pins("blue", [("blue", "colour")]) fails :bad_pin(0, :unknown_field)
  expect with_pins("a blue", [(each("", " "), "color")]) fails :bad_pin(0, :no_words)
  expect with_pins(`"blue"`, [("blue", "color")]) fails :bad_pin(0, :quoted)
  expect with_pins("blue 100", [("blue", "color"), ("100", "price")]) fails :bad_pin(
    1,
    :not_a_value,
  )
  expect with_pins("lime lime", [("lime lime", "fruit")]) fails :bad_pin(0, :not_a_value)
  expect groceries().read("blu", [pin("blue", "blue", "color")]) fails :bad_pin(0, :outside_line)

  backward = Pin { field: "color", span: Span { start: 3, end: 1 } }
  expect groceries().read("blue", [backward]) fails :bad_pin(0, :no_words)
}

test "pins that contradict each other are refused" {
  other = each(("orange", "fruit"), ("orange", "text"), ("blue", "color"))
  expect with_pins("orange blue", [("orange", "color"), other]) fails :bad_pin(1, :conflict)
}
