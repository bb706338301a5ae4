// Fields that hold a name or a quotation as it was typed, and the punctuation at its ends.

import oneline { Field, Form, Part, Pin, Span, integer, recognizer, text_field }
import random { Rng }
import unicode
import ./forms { orders }
import ./helpers {
  Calls, add, as_typed, best, new_form, pick, pin_bytes, read, read_pinned, words_field,
}
import ./scrawls { cued_scrawl, form_with_usable_cues, is_closing, is_opening }

fn customer() -> Field<Text> { text_field("customer", max_words: 3).preceded_by(["for"]) }

// Has a cue that two fields share, and a text field that's repeated.
fn deliveries(take customer_field: Field<Text> = customer()) -> Form<Calls> {
  var form = new_form()
  add(edit form, integer("quantity", 1, 999))
  add(edit form, words_field("color", ["blue", "red"]))
  add(edit form, words_field("due", ["Monday", "Friday"]).preceded_by(["by", "for"]))
  add(edit form, customer_field)
  add(edit form, text_field("contact").preceded_by(["@", "ask for"]).repeated())
  form
}

// Which words a name takes

test "a text field takes the words after its cue, even those that another field knows" {
  line = "3 mugs for Blue Moon Ltd by Friday"
  expect read(deliveries(), line)[..2] == [
    "55 quantity=3|customer=Blue Moon Ltd|due=Friday|text=mugs",
    "54 quantity=3|customer=Blue Moon|due=Friday|text=mugs Ltd",
  ]

  part = deliveries().read(line)[0].parts_of("customer")[0]
  expect part.span == Span { start: 7, end: 24 } and part.value == Span { start: 11, end: 24 }
}

test "a name runs on until another field has a better use for a word" {
  expect read(deliveries(), "mugs for Ann Lee red")[0] == "27 customer=Ann Lee|color=red|text=mugs"
  expect read(deliveries(), "mugs for Friday") == [
    "27 due=Friday|text=mugs",
    "16 customer=Friday|text=mugs",
    "10 due=Friday|text=mugs for",
    "0 text=mugs for Friday",
  ]

  expect read(deliveries(), "for The Blue Moon")[0] == "26 customer=The|color=blue|text=Moon"
  expect read(deliveries(), "for Ann mugs")[0] == "17 customer=Ann mugs"
}

test "a name ends at a comma, a semicolon, a quotation or the field's limit" {
  expect read(deliveries(), "for Ann, gift mugs")
    == ["16 customer=Ann|text=gift mugs", "0 text=for Ann, gift mugs"]
  expect read(deliveries(), "for Ann;gift mugs")[0] == "16 customer=Ann|text=gift mugs"
  expect read(deliveries(), "for Ann , gift mugs")[0] == "16 customer=Ann|text=, gift mugs"
  expect read(deliveries(), "for Studio 1,200")[0] == "17 customer=Studio 1,200"
  expect read(deliveries(), "mugs for Smith, Jones and Sons")[0]
    == "16 customer=Smith|text=mugs Jones and Sons"
  expect read(deliveries(), `mugs for Ann "big blue"`)[0] == "16 customer=Ann|text=mugs big blue"
  expect read(deliveries(), "for Ann Marie Lee gift mugs")[0]
    == "18 customer=Ann Marie Lee|text=gift mugs"
  expect read(deliveries(), "@a b c d e f g h i")[0] == "13 contact=a b c d e f g h|text=i"
}

test "a name runs past a full stop" {
  expect read(orders(), "mugs for Ann. Wrap them well")[0]
    == "19 customer=Ann. Wrap them well|text=mugs"
}

test "a name is kept as it was typed, without the punctuation around it" {
  expect read(deliveries(), "mugs (for Ann)")[0] == "16 customer=Ann|text=mugs"
  expect read(deliveries(), each("for Ann.", "FOR (Ann)!"))[0] == "16 customer=Ann"
  expect read(deliveries(), "for O’Neil  &\tCo(UK)")[0] == "18 customer=O’Neil  &\tCo(UK)"
}

test "a form can have several text fields, and one can be repeated" {
  expect read(deliveries(), "mugs for Acme ask for Ann Lee @Bob")[0]
    == "49 customer=Acme|contact=Ann Lee|contact=Bob|text=mugs"
  expect read(deliveries(), "@Ann") == ["6 contact=Ann", "0 text=@Ann"]
}

test "a text field takes nothing without both a cue and a value" {
  (line, item) = each(
    (`mugs "Blue Moon"`, "mugs Blue Moon"),
    (`mugs "for" Ann`, "mugs for Ann"),
    (`mugs for ""`, "mugs for"),
    ("mugs for", "mugs for"),
    ("mugs for, Ann", "mugs for, Ann"),
  )
  expect read(deliveries(), line) == ["0 text={item}"]
  expect deliveries(customer().required()).read(line) fails :missing("customer")
}

test "a text field can be weighted, and have its cues after it" {
  form = deliveries(text_field("customer", max_words: 3).followed_by(["said", "'s"]).weighted(2))
  expect form.read("a b c d said").map(reading => reading.score) == [20, 19, 18, 0]
  expect best(form, "mugs, Ann Lee's") == "customer=Ann Lee text=mugs"
  expect best(form, "Ann (sales) said") == "customer=Ann (sales)"
  expect best(form, "Ann, said") == "text=Ann, said"
}

test "a text field can't also have a vocabulary or a recognizer" {
  var form = new_form()
  field = each(customer().or_vocabulary([("me", "Ann")]), customer().or_recognizer(as_typed))
  expect add(edit form, field) fails :text_field_with_values("customer")
}

// Punctuation at the ends of a name

test "a name doesn't end in the bracket that opens a quotation" {
  expect read(orders(), `3 mugs for Ann ("urgent") by Friday`)[0]
    == "53 quantity=3|customer=Ann|due=Friday|text=mugs (urgent)"
  expect read(orders(), `mugs for ("Ann")`)
    == ["16 customer=Ann|text=mugs", "0 text=mugs for (Ann)"]
  expect orders(needs_customer: true).read(`mugs for ("")`) fails :missing("customer")
}

test "a name doesn't begin with the punctuation that closes a quotation" {
  expect read(orders(), `mugs marked "fragile". Ann said`)[0]
    == "16 source=Ann|text=mugs marked fragile."
  expect read(orders(), `mugs ("urgent") Ann said`)[0] == "16 source=Ann|text=mugs (urgent)"
}

test "a name loses a quotation's punctuation even if it's in the name's own word" {
  expect read(orders(), `mugs for Ann("urgent")`)
    == ["16 customer=Ann|text=mugs urgent)", "0 text=mugs for Ann(urgent)"]
  expect read(orders(), `for Co(UK):["urgent"]`)[0] == "16 customer=Co(UK)|text=urgent]"
  expect read(orders(), `mugs "fragile".Ann said`)[0] == "16 source=Ann|text=mugs fragile"
  expect read(orders(), `"Ann".com said`)[0] == "16 source=com|text=Ann"
}

test "a name doesn't begin or end with a word that's only punctuation" {
  expect read(orders(), "mugs for Ann - 3 blue")[0]
    == "36 customer=Ann|quantity=3|color=blue|text=mugs -"
  stray = each("-", "–", "—", "(", "]", "...", "(?)", "--!", "()")
  expect read(orders(), "for Ann {stray}")
    == ["16 customer=Ann|text={stray}", "0 text=for Ann {stray}"]
  expect read(orders(), "{stray} Ann said")
    == ["16 source=Ann|text={stray}", "0 text={stray} Ann said"]
}

test "stray punctuation after a cue leaves no name" {
  line = each("mugs for - Ann", "mugs for:- Ann", "mugs for ( Ann", "mugs for ?", "mugs for ( )")
  expect read(orders(), line) == ["0 text={line}"]
}

test "a word that's only punctuation stays inside a name, and scores" {
  expect read(orders(), "mugs for Ann - Sales") == [
    "18 customer=Ann - Sales|text=mugs",
    "16 customer=Ann|text=mugs - Sales",
    "0 text=mugs for Ann - Sales",
  ]
}

test "a lone bracket stays if its partner is in the name" {
  expect read(orders(), "mugs for Ann ( Sales )")[0] == "19 customer=Ann ( Sales )|text=mugs"
  expect read(orders(), "for [ Sales ] Ann")[0] == "19 customer=[ Sales ] Ann"
  expect read(orders(), "for ( Ann )")[0] == "18 customer=( Ann )"
  expect read(orders(), each("for Ann ( Sales ).", "(for Ann ( Sales ))"))[0]
    == "19 customer=Ann ( Sales )"
  expect read(orders(), "for Ann ( Sales ]")[0] == "18 customer=Ann ( Sales|text=]"
}

test "a bracket in a name's own word may close one of the other kind, but a lone one may not" {
  name = each("Ann (Sales]", "Ann [Sales)")
  expect read(orders(), "mugs for {name}")[0] == "17 customer={name}|text=mugs"
  expect read(orders(), "mugs for Ann ( Sales ]")[0] == "18 customer=Ann ( Sales|text=mugs ]"
}

fn draw(edit rng: Rng, most: Size, pieces: [Text], between: Str = "") -> Text {
  List.filled_by(1 + rng.below(most), _ => pick(edit rng, pieces)).join(between)
}

// Returns each unquoted name that's in any reading.
fn names(line: Str) -> Set<Text> {
  parts = orders().read(line, max_readings: 999).flat_map(reading => reading.parts)
  Set.of(
    parts
      .filter(part => part.field is "customer" | "source" and not part.span.of(line).contains("«"))
      .map(part => "{part.value.of(line)}")
  )
}

test "a quotation's punctuation makes no difference to the names beside it" (seed: u64) {
  var rng = random.new(seed)
  name = draw(edit rng, 3, ["Ann", "Lee.", "(UK)", "f(x)", "[é", "a)", "Co,", "b-"], " ")
  opening = draw(edit rng, 3, ["(", "[", "¿", "¡"])
  closing = draw(edit rng, 3, [")", "]", ".", ",", ";", ":", "!", "?", "…"])
  gap = each("", " ")
  expect names("for {name}{gap}{opening}«x»") == names("for {name} «x»")
  expect names("«x»{closing}{gap}{name} Jr said") == names("«x» {name} Jr said")
}

// Pinned names

test "pinned words need no cue, and may run past commas and the limit" {
  expect read(deliveries(), "mugs for Smith, Jones and Sons", [pin_bytes("customer", 9, 30)]) == [
    "19 customer=Smith, Jones and Sons|text=mugs",
    "4 customer=Smith, Jones and Sons|text=mugs for",
  ]

  expect read(deliveries(), "Blue Moon mugs", [pin_bytes("contact", 0, 9)])
    == ["2 contact=Blue Moon|text=mugs"]
}

test "a pinned name doesn't grow" {
  expect read(deliveries(), "mugs for Ann Lee", [pin_bytes("customer", 9, 12)])
    == ["16 customer=Ann|text=mugs Lee", "1 customer=Ann|text=mugs for Lee"]
}

test "a long name can be pinned along with all of its cues" {
  cued = text_field("customer", max_words: 1)
    .preceded_by(["ship to", "care of #"])
    .followed_by(["% owner", "told me"])
  line = "ship to care of #Smith, Jones and Sons% owner told me"
  reading = deliveries(cued).read(line, [pin_bytes("customer", 0, line.size)])[0]
  expect reading.record == ["customer=Smith, Jones and Sons"] and reading.score == 4 + 70 + 20
}

test "a pinned cue may also be read as part of the name, with a lower score" {
  expect read(deliveries(), "for Ann", [pin_bytes("customer", 0, 7)])
    == ["16 customer=Ann", "2 customer=for Ann"]
}

test "a lone comma isn't the edge of a name, even if it's pinned" {
  expect read(deliveries(), ", Ann ,", [
    each(pin_bytes("customer", 0, 5), pin_bytes("customer", 2, 7)),
  ]) fails :bad_pin(0, :not_a_value)
}

test "pinned words keep a quotation's punctuation" {
  expect read_pinned(orders(), `for Ann ("x")`, "Ann (", "customer")
    == ["17 customer=Ann (|text=x)", "2 customer=Ann (|text=for x)"]
  expect read_pinned(orders(), `for Ann("x")`, "Ann(", "customer")
    == ["16 customer=Ann(|text=x)", "1 customer=Ann(|text=for x)"]
}

test "pinning a part that lost a quotation's punctuation doesn't take its reading away" {
  expect read_pinned(orders(), `for Ann("x")`, "for Ann(", "customer")
    == ["16 customer=Ann(|text=x)", "16 customer=Ann|text=x)", "2 customer=for Ann(|text=x)"]
}

test "a quoted or pinned name keeps a word that's only punctuation" {
  expect read(orders(), `mugs for "-"`)[0] == "16 customer=-|text=mugs"
  expect read_pinned(orders(), "mugs for Ann - 3 blue", "Ann -", "customer")[0]
    == "37 customer=Ann -|quantity=3|color=blue|text=mugs"
}

// A quotation as the value

test "a quotation of any length is one word, and is kept as it was typed" {
  expect read(deliveries(), "mugs for:“Blue  Moon”")[0] == "16 customer=Blue  Moon|text=mugs"
  expect read(deliveries(), `for " a, b; c d e." red`)[0] == "26 customer= a, b; c d e.|color=red"
  expect read(deliveries(), "for “the “big” one”")[0] == "16 customer=the “big” one"
  expect read(deliveries(), `mugs for "Blue Moon`)[0] == "16 customer=Blue Moon|text=mugs"
  expect read(deliveries(), `for "Ann" Lee`) == ["16 customer=Ann|text=Lee", "0 text=for Ann Lee"]
  expect read(deliveries(), "for ' \u{a0}'").size == 1
}

test "a quotation can be pinned to a text field, alone or with its cue" {
  expect read(deliveries(), `red "Blue Moon" mugs`, [pin_bytes("customer", 4, 15)])[0]
    == "11 color=red|customer=Blue Moon|text=mugs"
  expect read(deliveries(), `for "Blue Moon"`, [pin_bytes("customer", 0, 15)])
    == ["16 customer=Blue Moon"]
}

test "a quotation can't be pinned to another kind of field, or with other words" {
  refused =
    each(pin_bytes("color", 4, 15), pin_bytes("customer", 4, 20), pin_bytes("customer", 0, 15))
  expect read(deliveries(), `red "Blue Moon" mugs`, [refused]) fails :bad_pin(0, :quoted)
  expect read(deliveries(), `"for" "Ann"`, [pin_bytes("customer", 0, 11)]) fails :bad_pin(
    0,
    :quoted,
  )
  expect read(deliveries(), `for ""`, [pin_bytes("customer", 4, 6)]) fails :bad_pin(0, :not_a_value)
}

test "closing punctuation goes with a quotation, and scores nothing" {
  line = `for "Red, White and Blue", 3 mugs`
  expect read(deliveries(), line) == [
    "26 customer=Red, White and Blue|quantity=3|text=mugs",
    "16 customer=Red, White and Blue|text=3 mugs",
    "10 quantity=3|text=for Red, White and Blue, mugs",
    "0 text=for Red, White and Blue, 3 mugs",
  ]

  part = deliveries().read(line)[0].parts[0]
  expect part.span == Span { start: 0, end: 26 } and part.value == Span { start: 5, end: 24 }
  expect read(deliveries(), line, [part.pin()]) == read(deliveries(), line)[..2]
  expect read(deliveries(), each(`mugs (for "Ann").`, `for "Ann"?!,)…;mugs`))[0]
    == "16 customer=Ann|text=mugs"
}

test "a quotation leaves punctuation that stands apart, begins a word or has its own pin" {
  expect read(deliveries(), `for "Ann" . mugs`)[0] == "16 customer=Ann|text=. mugs"
  expect read(deliveries(), `for "Ann".com`)[0] == "16 customer=Ann|text=.com"
  expect read(deliveries(), `"Ann", mugs`, [pin_bytes("customer", 0, 5), pin_bytes("text", 5, 11)])
    == ["1 customer=Ann|text=, mugs"]
}

test "a quotation takes its punctuation whether or not that was pinned with it" {
  expect read(deliveries(), `"Ann",. mugs`, [pin_bytes("customer", 0, each(5, 6, 7))])
    == ["1 customer=Ann|text=mugs"]
}

test "a cue after a quotation doesn't cross punctuation that it lacks" {
  form = deliveries(text_field("customer").followed_by(["said", ", please"]))
  expect form.read(each(`"Ann" said`, `"Ann", please`))[0].score == 16
  expect form.read(each(`"Ann", said`, `"Ann". said`))
    .all(one => not one.record.has("customer=Ann"))
}

test "a quotation can have one cue attached and one apart, on each side" {
  expect read(deliveries(), `@"Ann Lee"`)[0] == "16 contact=Ann Lee"
  expect read(deliveries(), `ask for @"Ann Lee"`)[0] == "41 contact=Ann Lee"

  form = deliveries(text_field("customer").followed_by(["'s", "order"]))
  expect form.read(`"Ann Lee"'s order`)[0].score == 31
}

test "a bracket may open between a cue and its quotation, or be pinned with the quotation" {
  expect read(deliveries(), each(`mugs for ("Ann")`, `mugs for:(["Ann"])`))[0]
    == "16 customer=Ann|text=mugs"
  expect read(deliveries(), `mugs @("Ann")`)[0] == "16 contact=Ann|text=mugs"
  expect read(deliveries(), `mugs ("Ann")`, [pin_bytes("customer", 5, 12)])
    == ["1 customer=Ann|text=mugs"]
  expect read(deliveries(), `mugs ("Ann")`, [pin_bytes("customer", 6, 11)])
    == ["1 customer=Ann|text=mugs ("]
}

test "a quotation's bracket may be in its cue's own word" {
  expect read(orders(), `mugs for("Ann")`)[0] == "16 customer=Ann|text=mugs"
}

// Odd text

// Returns each part of the field that's in any reading.
fn every_part(form: Form<Calls>, line: Str, pins: [Pin] = []) -> List<Part> {
  form.read(line, pins, max_readings: 10_000).flat_map(reading => reading.parts_of("any"))
}

test "in odd text, a text field holds what was typed, splits no quotation, and can be pinned" (
  seed: u64,
) {
  var rng = random.new(seed)
  (leading, trailing, line) = cued_scrawl(edit rng)
  form = form_with_usable_cues(text_field("any", max_words: 2).repeated(), leading, trailing)
  quotations = new_form().read(line)[0].parts.filter(part => part.value != part.span)
  for reading in form.read(line) {
    claimed = reading.parts_of("any")
    expect reading.record[..claimed.size] == claimed.map(part => "any={part.value.of(line)}")
    for quotation in quotations {
      expect reading.parts.any(part => part.value == quotation.value)
    }

    expect form.read(line, reading.parts.map(part => part.pin()), max_readings: 10_000).has(reading)
    for part in claimed {
      expect part.span != part.value and not part.value.of(line).is_blank()
      pinned = every_part(form, line, [Pin { field: "any", span: part.value }])
      expect pinned.any(other => other.value.contains(part.value))
    }
  }
}

fn has_only(text: Str, chars: Str) -> Bool { text.chars.all(char => chars.contains("{char}")) }

fn is_balanced(chars: [Char]) -> Bool {
  var brackets = chars.map(char => "{char}").filter(char => "()[]".contains(char)).join("")
  for _ in chars { brackets = brackets.replace("()", "").replace("[]", "") }
  brackets.is_empty()
}

// Says whether a name is only punctuation, or has such a word at one end that isn't paired
// brackets.
fn has_lone_punctuation(name: Str) -> Bool {
  stray = "-–—()[].,;:!?…"
  name_words = unicode.words(name)
  (first, last) = (name_words[0], name_words[name_words.size - 1])
  chars = name.char_list()
  opens_pair = has_only(first, "([") and any end in 1..=chars.size { is_balanced(chars[..end]) }
  closes_pair = has_only(last, ")]") and any start in 0..chars.size { is_balanced(chars[start..]) }
  name_words.all(word => has_only(word, stray))
    or (has_only(first, stray) and not opens_pair)
    or (has_only(last, stray) and not closes_pair)
}

// Says whether an unquoted value has punctuation at one end that a name mustn't have.
fn has_stray_end(value: Span, line: Str, all_words: [Part]) -> Bool {
  if has_lone_punctuation(value.of(line)) { return true }
  all_words.filter(word => word.value != word.span).any(quotation => {
    Span { start, end } = quotation.span
    opening = unicode.split_suffix_where(line[..start], is_opening).1
    closing = unicode.split_prefix_where(line[end..], is_closing).0
    value.overlaps(Span { start: start - opening.size, end: end + closing.size })
  })
}

// Like `cued_scrawl`, but most of the words between the cues are only punctuation.
fn cued_punctuation(edit rng: Rng) -> (Text, Text, Text) {
  pieces = "a a a (a a) ( ( ) ) [ ] (( )) ). -) (- -( (?) - – … ? & «a» («a»)".words().list()
  run = List.filled_by(1 + rng.below(4), _ => pieces[rng.below(pieces.size)]).join(" ")
  ("for", "said", ["for {run}", "for:{run}", "{run} said"][rng.below(3)])
}

test "in odd text, a text field's unquoted values are a cued recognizer's, without stray ends" (
  seed: u64,
) {
  var rng = random.new(seed)
  (leading, trailing, line) = if each(true, false) {
    cued_scrawl(edit rng)
  } else {
    cued_punctuation(edit rng)
  }

  all_words = new_form().read(line)[0].parts
  recognized = every_part(
    form_with_usable_cues(
      recognizer("any", as_typed, max_words: 4).only_with_cue(),
      leading,
      trailing,
    ),
    line,
  )
  var expected = Set<(Span, Text)>(), actual = Set<(Span, Text)>(), untidy = List<Part>()
  for part in recognized {
    run = all_words.filter(word => word.span.overlaps(part.value))
    if run[..run.size - 1].any(word => line[word.span.end - 1] is ',' | ';') { continue }
    if has_stray_end(part.value, line, all_words) {
      untidy.push(part)
    } else {
      expected.add((part.span, part.value.of(line)))
    }
  }

  for part in every_part(
    form_with_usable_cues(text_field("any", max_words: 4), leading, trailing),
    line,
  ) {
    is_quoted = all_words.any(word => word.value != word.span and word.value == part.value)
    if is_quoted { continue }

    expect not has_stray_end(part.value, line, all_words)
    name: (Span, Text) = (part.span, part.value.of(line))
    is_tidied = untidy.any(one => one.span == part.span and one.value.contains(part.value))
    if expected.has(name) or not is_tidied { actual.add(name) }
  }

  expect actual == expected
}
