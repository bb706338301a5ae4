import oneline { Field, Form, Span, integer, text_field }
import ./helpers { Calls, add, as_typed, best, new_form, pin_bytes, read, words_field }

fn customer() -> Field<Text> { text_field("customer", max_words: 3).preceded_by(["for"]) }

// Has a cue that two fields share, and a text field that's repeated.
fn deliveries(take customer_field: Field<Text> = customer()) -> Form<Calls> {
  var form = new_form()
  add(edit form, integer("quantity", 1, 999))
  add(edit form, words_field("color", ["blue", "red"]))
  add(edit form, words_field("due", ["Monday", "Friday"]).preceded_by(["by", "for"]))
  add(edit form, customer_field)
  add(edit form, text_field("contact").preceded_by(["@", "ask for"]).repeated())
  form
}

test "a text field takes the words after its cue, even those that another field knows" {
  line = "3 mugs for Blue Moon Ltd by Friday"
  expect read(deliveries(), line)[..2] == [
    "55 quantity=3|customer=Blue Moon Ltd|due=Friday|text=mugs",
    "54 quantity=3|customer=Blue Moon|due=Friday|text=mugs Ltd",
  ]

  part = deliveries().read(line)[0].parts_of("customer")[0]
  expect part.span == Span { start: 7, end: 24 } and part.value == Span { start: 11, end: 24 }
}

test "a name runs on until another field has a better use for a word" {
  expect read(deliveries(), "mugs for Ann Lee red")[0] == "27 customer=Ann Lee|color=red|text=mugs"
  expect read(deliveries(), "mugs for Friday") == [
    "27 due=Friday|text=mugs",
    "16 customer=Friday|text=mugs",
    "10 due=Friday|text=mugs for",
    "0 text=mugs for Friday",
  ]

  expect read(deliveries(), "for The Blue Moon")[0] == "26 customer=The|color=blue|text=Moon"
  expect read(deliveries(), "for Ann mugs")[0] == "17 customer=Ann mugs"
}

test "a name ends at a comma, a semicolon, a quotation or the field's limit" {
  expect read(deliveries(), "for Ann, gift mugs")
    == ["16 customer=Ann|text=gift mugs", "0 text=for Ann, gift mugs"]
  expect read(deliveries(), "for Ann;gift mugs")[0] == "16 customer=Ann|text=gift mugs"
  expect read(deliveries(), "for Ann , gift mugs")[0] == "16 customer=Ann|text=, gift mugs"
  expect read(deliveries(), "for Studio 1,200")[0] == "17 customer=Studio 1,200"
  expect read(deliveries(), "mugs for Smith, Jones and Sons")[0]
    == "16 customer=Smith|text=mugs Jones and Sons"
  expect read(deliveries(), `mugs for Ann "big blue"`)[0] == "16 customer=Ann|text=mugs big blue"
  expect read(deliveries(), "for Ann Marie Lee gift mugs")[0]
    == "18 customer=Ann Marie Lee|text=gift mugs"
  expect read(deliveries(), "@a b c d e f g h i")[0] == "13 contact=a b c d e f g h|text=i"
}

test "a name is kept as it was typed, without the punctuation around it" {
  expect read(deliveries(), "mugs (for Ann)")[0] == "16 customer=Ann|text=mugs"
  expect read(deliveries(), each("for Ann.", "FOR (Ann)!"))[0] == "16 customer=Ann"
  expect read(deliveries(), "for O’Neil  &\tCo(UK)")[0] == "18 customer=O’Neil  &\tCo(UK)"
}

test "a form can have several text fields, and one can be repeated" {
  expect read(deliveries(), "mugs for Acme ask for Ann Lee @Bob")[0]
    == "49 customer=Acme|contact=Ann Lee|contact=Bob|text=mugs"
  expect read(deliveries(), "@Ann") == ["6 contact=Ann", "0 text=@Ann"]
}

test "a text field takes nothing without both a cue and a value" {
  (line, item) = each(
    (`mugs "Blue Moon"`, "mugs Blue Moon"),
    (`mugs "for" Ann`, "mugs for Ann"),
    (`mugs for ""`, "mugs for"),
    ("mugs for", "mugs for"),
    ("mugs for, Ann", "mugs for, Ann"),
  )
  expect read(deliveries(), line) == ["0 text={item}"]
  expect deliveries(customer().required()).read(line) fails :missing("customer")
}

test "a text field can be weighted, and have its cues after it" {
  form = deliveries(text_field("customer", max_words: 3).followed_by(["said", "'s"]).weighted(2))
  expect form.read("a b c d said").map(reading => reading.score) == [20, 19, 18, 0]
  expect best(form, "mugs, Ann Lee's") == "customer=Ann Lee text=mugs"
  expect best(form, "Ann (sales) said") == "customer=Ann (sales)"
  expect best(form, "Ann, said") == "text=Ann, said"
}

test "a text field can't also have a vocabulary or a recognizer" {
  var form = new_form()
  field = each(customer().or_vocabulary([("me", "Ann")]), customer().or_recognizer(as_typed))
  expect add(edit form, field) fails :text_field_with_values("customer")
}

test "pinned words need no cue, and may run past commas and the limit" {
  expect read(deliveries(), "mugs for Smith, Jones and Sons", [pin_bytes("customer", 9, 30)]) == [
    "19 customer=Smith, Jones and Sons|text=mugs",
    "4 customer=Smith, Jones and Sons|text=mugs for",
  ]

  expect read(deliveries(), "Blue Moon mugs", [pin_bytes("contact", 0, 9)])
    == ["2 contact=Blue Moon|text=mugs"]
}

test "a pinned name doesn't grow" {
  expect read(deliveries(), "mugs for Ann Lee", [pin_bytes("customer", 9, 12)])
    == ["16 customer=Ann|text=mugs Lee", "1 customer=Ann|text=mugs for Lee"]
}

test "a long name can be pinned along with all of its cues" {
  cued = text_field("customer", max_words: 1)
    .preceded_by(["ship to", "care of #"])
    .followed_by(["% owner", "told me"])
  line = "ship to care of #Smith, Jones and Sons% owner told me"
  reading = deliveries(cued).read(line, [pin_bytes("customer", 0, line.size)])[0]
  expect reading.record == ["customer=Smith, Jones and Sons"] and reading.score == 4 + 70 + 20
}

test "a pinned cue may also be read as part of the name, with a lower score" {
  expect read(deliveries(), "for Ann", [pin_bytes("customer", 0, 7)])
    == ["16 customer=Ann", "2 customer=for Ann"]
}

test "a lone comma isn't the edge of a name, even if it's pinned" {
  expect read(deliveries(), ", Ann ,", [
    each(pin_bytes("customer", 0, 5), pin_bytes("customer", 2, 7)),
  ]) fails :bad_pin(0, :not_a_value)
}

test "a quotation of any length is one word, and is kept as it was typed" {
  expect read(deliveries(), "mugs for:“Blue  Moon”")[0] == "16 customer=Blue  Moon|text=mugs"
  expect read(deliveries(), `for " a, b; c d e." red`)[0] == "26 customer= a, b; c d e.|color=red"
  expect read(deliveries(), "for “the “big” one”")[0] == "16 customer=the “big” one"
  expect read(deliveries(), `mugs for "Blue Moon`)[0] == "16 customer=Blue Moon|text=mugs"
  expect read(deliveries(), `for "Ann" Lee`) == ["16 customer=Ann|text=Lee", "0 text=for Ann Lee"]
  expect read(deliveries(), "for ' \u{a0}'").size == 1
}

test "a quotation can be pinned to a text field, alone or with its cue" {
  expect read(deliveries(), `red "Blue Moon" mugs`, [pin_bytes("customer", 4, 15)])[0]
    == "11 color=red|customer=Blue Moon|text=mugs"
  expect read(deliveries(), `for "Blue Moon"`, [pin_bytes("customer", 0, 15)])
    == ["16 customer=Blue Moon"]
}

test "a quotation can't be pinned to another kind of field, or with other words" {
  refused =
    each(pin_bytes("color", 4, 15), pin_bytes("customer", 4, 20), pin_bytes("customer", 0, 15))
  expect read(deliveries(), `red "Blue Moon" mugs`, [refused]) fails :bad_pin(0, :quoted)
  expect read(deliveries(), `"for" "Ann"`, [pin_bytes("customer", 0, 11)]) fails :bad_pin(
    0,
    :quoted,
  )
  expect read(deliveries(), `for ""`, [pin_bytes("customer", 4, 6)]) fails :bad_pin(0, :not_a_value)
}

test "closing punctuation goes with a quotation, and scores nothing" {
  line = `for "Red, White and Blue", 3 mugs`
  expect read(deliveries(), line) == [
    "26 customer=Red, White and Blue|quantity=3|text=mugs",
    "16 customer=Red, White and Blue|text=3 mugs",
    "10 quantity=3|text=for Red, White and Blue, mugs",
    "0 text=for Red, White and Blue, 3 mugs",
  ]

  part = deliveries().read(line)[0].parts[0]
  expect part.span == Span { start: 0, end: 26 } and part.value == Span { start: 5, end: 24 }
  expect read(deliveries(), line, [part.pin()]) == read(deliveries(), line)[..2]
  expect read(deliveries(), each(`mugs (for "Ann").`, `for "Ann"?!,)…;mugs`))[0]
    == "16 customer=Ann|text=mugs"
}

test "a quotation leaves punctuation that stands apart, begins a word or has its own pin" {
  expect read(deliveries(), `for "Ann" . mugs`)[0] == "16 customer=Ann|text=. mugs"
  expect read(deliveries(), `for "Ann".com`)[0] == "16 customer=Ann|text=.com"
  expect read(deliveries(), `"Ann", mugs`, [pin_bytes("customer", 0, 5), pin_bytes("text", 5, 11)])
    == ["1 customer=Ann|text=, mugs"]
}

test "a quotation takes its punctuation whether or not that was pinned with it" {
  expect read(deliveries(), `"Ann",. mugs`, [pin_bytes("customer", 0, each(5, 6, 7))])
    == ["1 customer=Ann|text=mugs"]
}

test "a cue after a quotation doesn't cross punctuation that it lacks" {
  form = deliveries(text_field("customer").followed_by(["said", ", please"]))
  expect form.read(each(`"Ann" said`, `"Ann", please`))[0].score == 16
  expect form.read(each(`"Ann", said`, `"Ann". said`))
    .all(one => not one.record.has("customer=Ann"))
}

test "a quotation can have one cue attached and one apart, on each side" {
  expect read(deliveries(), `@"Ann Lee"`)[0] == "16 contact=Ann Lee"
  expect read(deliveries(), `ask for @"Ann Lee"`)[0] == "41 contact=Ann Lee"

  form = deliveries(text_field("customer").followed_by(["'s", "order"]))
  expect form.read(`"Ann Lee"'s order`)[0].score == 31
}

test "a bracket may open between a cue and its quotation, or be pinned with the quotation" {
  expect read(deliveries(), each(`mugs for ("Ann")`, `mugs for:(["Ann"])`))[0]
    == "16 customer=Ann|text=mugs"
  expect read(deliveries(), `mugs @("Ann")`)[0] == "16 contact=Ann|text=mugs"
  expect read(deliveries(), `mugs ("Ann")`, [pin_bytes("customer", 5, 12)])
    == ["1 customer=Ann|text=mugs"]
  expect read(deliveries(), `mugs ("Ann")`, [pin_bytes("customer", 6, 11)])
    == ["1 customer=Ann|text=mugs ("]
}
