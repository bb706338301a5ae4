import oneline { Form, Part, Span, vocabulary }
import random
import ./helpers { Calls, add, best, new_form, shown }
import ./scrawls { scrawl }

fn shop() -> Form<Calls> {
  var form = new_form()
  add(edit form, vocabulary("size", [("small", 1), ("large", 2), ("extra large", 3)]))
  add(edit form, vocabulary("weight", [("light", 1), ("heavy", 2)]))
  add(edit form, vocabulary<Text>("color", [("blue", "B"), ("light blue", "LB"), ("écru", "E")]))
  form
}

test "words find their fields in any order, and the rest stay in order" {
  expect best(shop(), "large blue gift boxes") == "size=2 color=B text=gift boxes"
  expect best(shop(), "gift blue boxes large") == "color=B size=2 text=gift boxes"
}

test "case, spacing and the punctuation around a phrase don't matter" {
  expect best(shop(), "(EXTRA   Large), E\u{301}cru.") == "size=3 color=E"
}

test "a phrase matches whole words, and doesn't cross punctuation that it lacks" {
  expect best(shop(), "blueberry") == "text=blueberry"
  expect best(shop(), "light, blue") == "weight=1 color=B"

  var form = new_form()
  add(edit form, vocabulary("city", [("St. Louis", 1), ("Washington, D.C.", 2)]).repeated())
  expect best(form, "st. louis, washington, d.c.") == "city=1 city=2"
}

test "a long phrase beats its words apart, which beat leaving words over" {
  readings = shop().read("light blue", max_readings: 9)
  expect shown(readings) == [
    "color=LB", "weight=1 color=B", "weight=1 text=blue", "color=B text=light", "text=light blue",
  ]
  expect readings.map(reading => reading.score) == [22, 20, 10, 10, 0]
  expect shop().read("light blue", max_readings: 2) == readings[..2]
}

test "a field takes one phrase, and prefers the first" {
  expect shown(shop().read("small large"))
    == ["size=1 text=large", "size=2 text=small", "text=small large"]
}

test "a tie goes to the field that was added first, and a weight overrules that" {
  weight = each(i32(0), 1)
  var form = new_form()
  add(edit form, vocabulary("color", [("orange", 1)]))
  add(edit form, vocabulary("fruit", [("orange", 1)]).weighted(weight))
  expect best(form, "orange") == if weight == 0 { "color=1" } else { "fruit=1" }
}

test "a phrase has a reading for each of its different values" {
  var form = new_form()
  add(edit form, vocabulary("person", [("Sam", 1), ("sam", 2), ("SAM", 1)]))
  expect shown(form.read("sam")) == ["person=1", "person=2", "text=sam"]
}

test "quoted text goes to the free text as it was typed, in every reading" {
  expect shown(shop().read(`"blue  moon," large`))
    == ["size=2 text=blue  moon,", "text=blue  moon, large"]
  expect shown(shop().read(`extra "large`)) == ["text=extra large"]
}

test "free text keeps its punctuation, apart from a separator that's left hanging" {
  expect best(shop(), "cups,plates,   and forks; blue, large")
    == "color=B size=2 text=cups,plates, and forks"
  expect best(shop(), "cups , blue") == "color=B text=cups"
  expect best(shop(), "blue cups, ") == "color=B text=cups,"
  expect best(shop(), `"" a ""b ("c")`) == "text=a b (c)"
}

test "a blank line reads as the blank record" {
  [reading] = shop().read(each("", "  ")) else panic("there should be one reading")
  expect reading.record == [] and reading.parts == [] and reading.score == 0
}

test "each part says where in the line it came from, in bytes" {
  reading = shop().read(`écru, "tea" extra large`)[0]
  expect reading.parts == [
    Part { field: "color", span: Span { start: 0, end: 6 }, value: Span { start: 0, end: 5 } },
    Part { field: "text", span: Span { start: 7, end: 12 }, value: Span { start: 8, end: 11 } },
    Part { field: "size", span: Span { start: 13, end: 24 }, value: Span { start: 13, end: 24 } },
  ]
  expect reading.parts_of("size") == [reading.parts[2]] and reading.parts_of("weight") == []
}

test "a form refuses a name twice, and a phrase that could never match" {
  var form = shop()
  name = each("size", "text")
  expect add(edit form, vocabulary(name, [("a", 1)])) fails :duplicate_field(_)
  expect add(edit form, vocabulary("new", [(" ", 1)])) fails :unusable_phrase(" ")
  expect add(edit form, vocabulary("new", [(",", 1)])) fails :unusable_phrase(",")
  expect add(edit form, vocabulary("new", [(`a "b"`, 1)])) fails :unusable_phrase(_)
  expect best(form, "a") == "text=a"
}

test "running out of steps is a failure that names the limit" {
  expect shop().read("light blue", max_steps: 2) fails :out_of_steps(2)
}

test "no separator is left hanging when several fields follow the free text" {
  expect best(shop(), "cups , blue , large") == "color=B size=2 text=cups"
}

test "however the fields after it are set off, the free text is the same" {
  (typed, kept) = each(("a, b", "a, b"), ("a ; b", "a ; b"), (`"a,"`, "a,"), (`a, ","`, "a, ,"))
  gaps: List<Text> = [" ", ",", ", ", " , ", " ; ", ",, ", " ,; , ", `, "" `]
  expect best(shop(), "{typed}{each(gaps)}blue{each(gaps)}large") == "color=B size=2 text={kept}"
}

test "a phrase that opens with a separator is refused, since no value can" {
  var form = shop()
  expect add(edit form, vocabulary("mood", [(";)", 1)])) fails :unusable_phrase(";)")
}

test "separators after a listed phrase don't stop it matching" {
  var form = new_form()
  add(edit form, vocabulary("firm", [("Acme Inc.,;", 1)]))
  expect best(form, "Acme Inc.") == "firm=1"
}

test "a phrase that a form accepts matches when it's typed as it was listed" (seed: u64) {
  var rng = random.new(seed), form = new_form()
  phrase = scrawl(edit rng, 6)
  add(edit form, vocabulary("term", [(phrase, 1)])) catch :unusable_phrase(_) { return }
  expect form.read(phrase)[0].record.has("term=1")
}
