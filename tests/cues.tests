// Cues before and after a value, attached or apart.

import oneline { Form, Pin, integer, recognizer, vocabulary }
import random
import ./helpers { Calls, add, as_typed, best, new_form, shown }
import ./scrawls { scrawl }

fn parcels() -> Form<Calls> {
  cities = [("Oslo", 1), ("New York", 2)]
  var form = new_form()
  add(edit form, vocabulary("from", cities).preceded_by(["from"]))
  add(edit form, vocabulary("to", cities).preceded_by(["to", "à"]))
  add(edit form, integer("count", 1, 99).preceded_by(["x", "no."]))
  add(edit form, integer("kg", 1, 99).followed_by(["kg", "kilos or so"]))
  add(edit form, integer("length", 1, 99).followed_by([`"`, "in."]).only_with_cue())
  add(edit form, integer("price", 1, 99).preceded_by(["$", "no more than"]).only_with_cue())
  add(edit form, recognizer("tag", as_typed).preceded_by(["#", "for"]).only_with_cue().repeated())
  form
}

test "a cue decides between fields that take the same values" {
  expect best(parcels(), "Oslo New York") == "from=1 to=2"
  expect best(parcels(), "To Oslo New York") == "to=1 from=2"
  expect best(parcels(), "5 kg 3") == "kg=5 count=3"
}

test "a cue without its value is an ordinary word" {
  expect best(parcels(), "letter to Ann from Oslo") == "from=1 text=letter to Ann"
}

test "a reading that leaves the cue in the free text ranks lower" {
  readings = parcels().read("to Oslo")
  expect shown(readings) == ["to=1", "from=1 text=to", "to=1 text=to", "text=to Oslo"]
  expect readings.map(reading => reading.score) == [27, 10, 10, 0]
}

test "a cue can have several words, or punctuation of its own" {
  expect best(parcels(), "no more than 7, 5 kilos or so") == "price=7 kg=5"
  expect best(parcels(), "12 in. no. 4") == "length=12 count=4"
}

test "a cue can be attached to its value" {
  expect best(parcels(), `5KG (x3), $7 12" #a #b.`) == "kg=5 count=3 price=7 length=12 tag=a tag=b"
  expect best(parcels(), each("to:Oslo", "to=Oslo", "to: Oslo", "a\u{300}:Oslo")) == "to=1"
  expect best(parcels(), "to:New York no more than $7") == "to=2 price=7"
}

test "a cue isn't cut out of an ordinary word, and isn't a value by itself" {
  word = each("format", "for-profit", "toOslo", "#")
  expect shown(parcels().read(word)) == ["text={word}"]
}

test "a cue doesn't reach across punctuation or out of a quotation" {
  expect best(parcels(), "things to see to, Oslo") == "from=1 text=things to see to"
  expect best(parcels(), "5, kg") == "count=5 text=kg"
  expect best(parcels(), `"to" Oslo 5 "kg" for "me"`) == "from=1 count=5 text=to kg for me"
}

test "a separator that stands alone isn't part of a cue" {
  expect parcels().read("5 kg , tea")[0].score == parcels().read("5 kg tea")[0].score
}

test "a field that needs a cue never takes a bare value" {
  expect shown(parcels().read("7", max_readings: 9)) == ["count=7", "kg=7", "text=7"]
}

test "two fields can't share a cue" {
  var form = new_form()
  add(edit form, integer("width", 1, 9).followed_by(["by"]).only_with_cue())
  add(edit form, integer("height", 1, 9).preceded_by(["by"]).only_with_cue())
  expect shown(form.read("3 by 4")) == ["width=3 text=4", "height=4 text=3", "text=3 by 4"]
}

test "cues on both sides of a word have to leave a value between them" {
  var form = new_form()
  add(
    edit form,
    recognizer("bold", as_typed).preceded_by(["**"]).followed_by(["**"]).only_with_cue(),
  )
  expect best(form, "**a**") == "bold=a"
  expect best(form, "****") == "bold=**" and best(form, "***") == "bold=*"
}

test "a part's span has its cues, and its value doesn't" {
  line = "to  Oslo, (5kg)"
  parts = parcels().read(line)[0].parts
  expect parts.map(part => "{part.span.of(line)}|{part.value.of(line)}")
    == ["to  Oslo,|Oslo", "(5kg)|5"]
}

fn dollars(phrase: Str) -> Int? { phrase.trim_prefix("$").to_int() }

test "a value that's recognized with and without its cue gives one reading" {
  var form = new_form()
  add(edit form, recognizer("price", dollars).preceded_by(["$"]))
  expect form.read("$5").map(reading => reading.score) == [15, 0]
}

test "a cue that could never match is refused" {
  var form = new_form()
  expect add(edit form, integer("n", 1, 9)
    .preceded_by([each(" ", "(", `"`)])) fails :unusable_phrase(_)
  expect add(edit form, integer("n", 1, 9)
    .followed_by([each("", "!", "«")])) fails :unusable_phrase(_)
}

test "a label's colon or equals sign may stand apart" {
  expect best(parcels(), each("to = Oslo", "to : Oslo")) == "to=1"
}

test "a cue or a phrase that isn't in the line changes none of its readings" {
  cue = each("at", "at most", "é", "#")
  gap = each("", " ", ":", ": ", " :", " : ", "=", " = ", " = = ", ", ", " (")
  line = each("{cue}{gap}5", "5{gap}{cue}")
  field = integer("n", 1, 9).preceded_by([cue]).followed_by([cue])
  unused = "a much longer one"

  var plain = new_form(), extended = new_form()
  add(edit plain, field)
  add(edit extended, field.preceded_by([unused]).followed_by([unused]).or_vocabulary([(unused, 1)]))
  expect plain.read(line) == extended.read(line)
}

test "a cue of several words can be attached to its value" {
  var form = new_form()
  add(edit form, integer("count", 1, 99))
  add(edit form, integer("discount", 1, 99).followed_by(["% off"]).only_with_cue())
  add(edit form, integer("order", 1, 99).preceded_by(["order #"]).only_with_cue())
  expect best(form, "20% off order #12") == "discount=20 order=12"
  expect best(form, "20% cotton #12") == "text=20% cotton #12"
}

// Each cue is given as the text before its value and the text after it.
test "any cue is claimed whole when it's attached, and its value can be pinned" {
  before = each("", "$", "order #", "no more than $", "due date:", "Wt.  no.", "(size) x")
  after = each("", "kg", "% off", `" wide`, "fl oz or so", "%, net")
  var field = integer("n", 1, 99).or_vocabulary([("1 or 2", 12)])
  if before != "" { field = field.preceded_by([before]) }
  if after != "" { field = field.followed_by([after]) }
  var form = new_form()
  add(edit form, field)

  value = each("12", "1 or 2")
  line = "a {before}{value}{after} b"
  readings = form.read(line, max_readings: 99)
  expect readings[0].record == ["n=12", "text=a b"]
  part = readings[0].parts[1]
  expect part.value.of(line) == value
  expect form.read(line, [Pin { field: "n", span: each(part.span, part.value) }])[0] == readings[0]

  // Without a pin, no reading takes a piece of a cue.
  for reading in readings {
    for other in reading.parts_of("n") {
      if other.value == part.value { expect other.span == part.span }
    }
  }
}

test "a cue whose own punctuation stops it matching is refused" {
  var form = new_form()
  expect add(edit form, integer("n", 1, 9).preceded_by(["(, a"])) fails :unusable_phrase(_)
  expect add(edit form, integer("n", 1, 9).followed_by([", ."])) fails :unusable_phrase(_)
}

test "a cue that a form accepts matches, attached or apart" (seed: u64, is_leading: Bool) {
  var rng = random.new(seed), form = new_form()
  cue = scrawl(edit rng, 4)
  field = integer("n", 7, 7).only_with_cue()
  cued = if is_leading { field.preceded_by([cue]) } else { field.followed_by([cue]) }
  add(edit form, cued) catch :unusable_phrase(_) { return }

  lines = if is_leading { ["{cue}7", "{cue} 7"] } else { ["7{cue}", "7 {cue}"] }
  expect lines.any(line => form.read(line)[0].record.has("n=7"))
}
