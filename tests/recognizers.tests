// Numbers, and values that a caller's function finds.

import oneline { Pin, decimal, integer, recognizer, vocabulary }
import random
import ./helpers { add, as_typed, best, new_form, shown }
import ./scrawls { scrawl }

type Usd = Decimal(2)

test "ranges decide which field a number goes to" {
  var form = new_form()
  add(edit form, integer("year", 1900, 2100))
  add(edit form, integer("count", 1, 99).or_vocabulary([("a dozen", 12), ("1", 1)]))
  add(edit form, decimal<Usd>("price", 0, 5))
  expect best(form, "2.50 1999 3 500") == "price=2.50 year=1999 count=3 text=500"
  expect best(form, "A dozen eggs") == "count=12 text=eggs"
  expect shown(form.read("1")) == ["count=1", "price=1.00", "text=1"]
}

test "a field gives up its first choice if that fills the record better" {
  var form = new_form()
  add(edit form, integer("day", 1, 31))
  add(edit form, integer("month", 1, 12))
  expect best(form, "3 4") == "day=3 month=4"
  expect best(form, "3 25") == "month=3 day=25"
}

test "a range can't be backward" {
  var form = new_form()
  expect add(edit form, integer("n", 2, 1)) fails :empty_range("n")
  expect add(edit form, decimal<Usd>("n", 2, 1)) fails :empty_range("n")
  add(edit form, integer("n", 1, 1))
}

fn bracketed(phrase: Str) -> Text? { "<{phrase}>" }

test "a recognizer gets phrases as they were typed, up to its length" {
  var form = new_form()
  add(edit form, recognizer("any", bracketed, max_words: 2).or_vocabulary([("x y z", "xyz")]))
  expect best(form, "(Jan,  5) next") == "any=<Jan,  5> text=next"
  expect shown(form.read(", ,")) == ["text=, ,"]
  expect best(form, "a ,") == "any=<a> text=,"
}

test "a recognizer is never offered quoted text" {
  var form = new_form()
  add(edit form, recognizer("any", bracketed, max_words: 9))
  expect shown(form.read(`a "b" c`)) == ["any=<a> text=b c", "any=<c> text=a b", "text=a b c"]
}

fn side_of_slash(phrase: Str, side: Int) -> Int? { (try phrase.split('/').get(side)).to_int() }

test "recognizers that disagree give a reading each" {
  var form = new_form()
  add(edit form, recognizer("month", side_of_slash(_, 0)).or_recognizer(side_of_slash(_, 1)))
  expect shown(form.read("3/4")) == ["month=3", "month=4", "text=3/4"]
  expect shown(form.read("4/4")) == ["month=4", "text=4/4"]
}

test "a value keeps its own brackets, and loses those around it" {
  var form = new_form()
  add(edit form, recognizer("any", bracketed, max_words: 2).preceded_by(["#", "tel"]))
  expect best(form, "wiki/Box_(sport)") == "any=<wiki/Box_(sport)>"
  expect best(form, "(555) 123-4567") == "any=<(555) 123-4567>"
  expect best(form, "tel:(555) 123-4567") == "any=<(555) 123-4567>"
  expect best(form, "#(office)") == "any=<office>"
}

fn exactly(phrase: Str, wanted: Text) -> Text? {
  if phrase == wanted { phrase } else { none }
}

test "a value comes back as it was typed, whatever punctuation and cues are around it" {
  value = each("a", "f(x)", "(a)b", "[1][2]", "f(g[x])", "f(etc.)", "(¿a) b", "a (b)", "(a) (b)")
  (opening, closing) = each(("", ""), ("(", ")"), ("[(", ")],"), ("¿", "?"), ("", "."))
  wrapped = opening + value + closing
  line = each(
    wrapped,
    "#{wrapped}",
    "at {wrapped}",
    "at:{wrapped}",
    "{opening}#{value}%{closing}",
    "{opening}{value} each{closing}",
  )

  field =
    each(recognizer("v", exactly(_, value), max_words: 2), vocabulary<Text>("v", [(value, value)]))
  var form = new_form()
  add(edit form, field.preceded_by(["#", "at"]).followed_by(["%", "each"]))
  reading = form.read(line)[0]
  expect reading.record == ["v={value}"] and reading.parts[0].value.of(line) == value
}

test "in odd text, each value is what its span shows, and can be pinned" (seed: u64) {
  var rng = random.new(seed), form = new_form()
  leading = scrawl(edit rng, 3)
  trailing = scrawl(edit rng, 3)
  field = recognizer("any", as_typed, max_words: 2).repeated()
  add(edit form, field.preceded_by([leading]).followed_by([trailing])) catch :unusable_phrase(_) {
    add(edit form, field)
  }

  line = scrawl(edit rng, 3) + leading + scrawl(edit rng, 6) + trailing + scrawl(edit rng, 3)
  for reading in form.read(line) {
    claimed = reading.parts_of("any")
    expect reading.record[..claimed.size] == claimed.map(part => "any={part.value.of(line)}")
    for part in claimed {
      for span in [part.span, part.value] {
        pinned = form.read(line, [Pin { field: "any", span }])[0]
        expect pinned.parts_of("any").any(other => other.span.contains(part.value))
      }
    }
  }
}
