import oneline { Form, Pin, Span, integer, vocabulary }
import ./helpers { Calls, add, new_form, shown }

fn shop() -> Form<Calls> {
  var form = new_form()
  add(edit form, vocabulary("color", [("orange", 1), ("blue", 2), ("light blue", 3)]))
  add(edit form, vocabulary("fruit", [("orange", 1), ("lime", 2)]).repeated())
  add(edit form, integer("price", 1, 99).preceded_by(["for", "$"]).only_with_cue())
  form
}

// Pins the first place where `phrase` is in `line`.
fn pin(line: Str, phrase: Str, field: Str) -> Pin {
  start = line.find_bytes(phrase) else panic("the phrase is in the line")
  Pin { field, span: Span { start, end: start + phrase.size } }
}

fn read(line: Str, pinned: [(Str, Str)]) -> List<Text> {
  shown(
    shop().read(line, pinned.map(((phrase, field)) => pin(line, phrase, field)), max_readings: 99)
  )
}

test "a pinned phrase is in its field in every reading" {
  expect read("orange", [])[0] == "color=1"
  expect read("orange blue", [("orange", "fruit")]) == ["fruit=1 color=2", "fruit=1 text=blue"]
}

test "a pin fills a single field, and leaves room in a repeated one" {
  expect read("blue orange", [("orange", "color")]) == ["color=1 text=blue"]
  expect read("lime orange", [("orange", "fruit")]) == ["fruit=2 fruit=1", "fruit=1 text=lime"]
  expect read("lime orange", [("orange", "fruit"), ("lime", "fruit")]) == ["fruit=2 fruit=1"]
}

test "words can be pinned to the free text" {
  expect read(`blue "x" lime`, [(`blue "x"`, "text"), (`"x" lime`, "text")]) == ["text=blue x lime"]
  expect read("for 5", [("for", "text")]) == ["text=for 5"]
}

test "a pinned value needs no cue, and may still claim one" {
  expect read("5", [("5", "price")]) == ["price=5"]
  expect read("for 5", [("5", "price")]) == ["price=5", "price=5 text=for"]
  expect read("for 5", [("for 5", "price")]) == ["price=5"]
  expect read("$5", [("5", "price")]) == ["price=5"]
}

test "a pinned value still claims a cue that could itself have been the value" {
  speed = vocabulary("speed", [("rush", 1), ("express", 1)])
  var form = new_form()
  add(edit form, speed.preceded_by(["rush"]).followed_by(["express"]))
  line = "rush express"
  pinned = pin(line, each("rush", "express"), "speed")
  best = form.read(line, [pinned])[0]
  expect best.record == ["speed=1"] and best.parts[0].value == pinned.span
}

test "a pinned phrase neither grows nor splits" {
  expect read("light blue", [("blue", "color")]) == ["color=2 text=light"]
  expect read("light blue", [("light blue", "color")]) == ["color=3"]
}

test "a pin takes the whole of each word that it touches, and can be given twice" {
  expect read("a orange b", [("ran", "fruit"), (" orange ", "fruit")]) == ["fruit=1 text=a b"]
}

test "a pin that can't be kept is refused" {
  expect read("blue", [("blue", "colour")]) fails :bad_pin(0, :unknown_field)
  expect read("a blue", [(each("", " "), "color")]) fails :bad_pin(0, :no_words)
  expect read(`"blue"`, [("blue", "color")]) fails :bad_pin(0, :quoted)
  expect read("blue 100", [("blue", "color"), ("100", "price")]) fails :bad_pin(1, :not_a_value)
  expect read("lime lime", [("lime lime", "fruit")]) fails :bad_pin(0, :not_a_value)
  expect shop().read("blu", [pin("blue", "blue", "color")]) fails :bad_pin(0, :outside_line)

  backward = Pin { field: "color", span: Span { start: 3, end: 1 } }
  expect shop().read("blue", [backward]) fails :bad_pin(0, :no_words)
}

test "pins that contradict each other are refused" {
  other = each(("orange", "fruit"), ("orange", "text"), ("blue", "color"))
  expect read("orange blue", [("orange", "color"), other]) fails :bad_pin(1, :conflict)
}
