// How readings are ranked, and what each says of the line.

import oneline { Part, Span, vocabulary }
import ./forms { shop }
import ./helpers { add, best, new_form, shown }

test "a long phrase beats its words apart, which beat leaving words over" {
  readings = shop().read("light blue", max_readings: 9)
  expect shown(readings) == [
    "color=LB", "weight=1 color=B", "weight=1 text=blue", "color=B text=light", "text=light blue",
  ]
  expect readings.map(reading => reading.score) == [22, 20, 10, 10, 0]
  expect shop().read("light blue", max_readings: 2) == readings[..2]
}

test "a field takes one phrase, and prefers the first" {
  expect shown(shop().read("small large"))
    == ["size=1 text=large", "size=2 text=small", "text=small large"]
}

test "a tie goes to the field that was added first, and a weight overrules that" {
  weight = each(i32(0), 1)
  var form = new_form()
  add(edit form, vocabulary("color", [("orange", 1)]))
  add(edit form, vocabulary("fruit", [("orange", 1)]).weighted(weight))
  expect best(form, "orange") == if weight == 0 { "color=1" } else { "fruit=1" }
}

test "a blank line reads as the blank record" {
  [reading] = shop().read(each("", "  ")) else panic("there should be one reading")
  expect reading.record == [] and reading.parts == [] and reading.score == 0
}

test "each part says where in the line it came from, in bytes" {
  reading = shop().read(`écru, "tea" extra large`)[0]
  expect reading.parts == [
    Part { field: "color", span: Span { start: 0, end: 6 }, value: Span { start: 0, end: 5 } },
    Part { field: "text", span: Span { start: 7, end: 12 }, value: Span { start: 8, end: 11 } },
    Part { field: "size", span: Span { start: 13, end: 24 }, value: Span { start: 13, end: 24 } },
  ]
  expect reading.parts_of("size") == [reading.parts[2]] and reading.parts_of("weight") == []
}

test "running out of steps is a failure that names the limit" {
  expect shop().read("light blue", max_steps: 2) fails :out_of_steps(2)
}
