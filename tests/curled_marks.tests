// Whether an apostrophe or an inch mark is curled makes no difference to what matches.

import oneline { Form, Pin, Span, integer, recognizer, vocabulary }
import random { Rng }
import ./helpers { Calls, add, as_typed, best, new_form, shown, words_field }

fn clothes() -> Form<Calls> {
  var form = new_form()
  add(edit form, integer("quantity", 1, 999))
  add(edit form, words_field("color", ["blue", "red"]))
  add(edit form, words_field("style", ["men's", "'90s", "kids’"]))
  add(edit form, integer("width", 1, 99).followed_by([`"`]).only_with_cue())
  add(edit form, integer("length", 1, 99).followed_by(["'"]).only_with_cue())
  form
}

test "a curled apostrophe matches a straight one, and its word can be pinned" {
  line = "3 men’s blue shirts"
  reading = clothes().read(line)[0]
  expect reading.record == ["quantity=3", "style=men's", "color=blue", "text=shirts"]
  expect reading.score == 30

  span = Span { start: 2, end: 9 }
  expect reading.parts_of("style").map(part => part.span) == [span]
  pinned = clothes().read(line, [Pin { field: "style", span }])
  expect pinned.size == 4 and pinned.all(one => one.record.has("style=men's"))
}

test "either apostrophe may be the listed one, at either end of a word" {
  expect best(clothes(), "kids' red hats") == "style=kids’ color=red text=hats"
  expect clothes().read("kids' red hats")[0].score == 20
  expect best(clothes(), "‘90s hats") == "style='90s text=hats"
  expect clothes().read("‘90s hats")[0].score == 10
}

test "curled marks for feet and inches are cues, and the line stays as it was typed" {
  reading = clothes().read("6’ 12” Ann’s shelf")[0]
  expect reading.record == ["length=6", "width=12", "text=Ann’s shelf"] and reading.score == 30
  expect reading.parts_of("width").map(part => (part.span, part.value))
    == [(Span { start: 5, end: 10 }, Span { start: 5, end: 7 })]
}

test "spellings that differ only in their marks are one phrase" {
  var same = new_form(), different = new_form()
  add(edit same, vocabulary("style", [("men's", 1), ("men’s", 1)]))
  add(edit different, vocabulary("style", [("men's", 1), ("men’s", 2)]))
  expect shown(same.read("men’s")) == ["style=1", "text=men’s"]
  expect shown(different.read("men’s")) == ["style=1", "style=2", "text=men’s"]
}

test "a quoted word matches nothing, however its apostrophe is typed" {
  expect shown(clothes().read("“men’s” blue shirts"))
    == ["color=blue text=men’s shirts", "text=men’s blue shirts"]
}

test "a cue of several words may open with either inch mark, attached or apart" {
  listed = each(`"`, "”")
  rest = each("wide", "or so wide")
  var form = new_form()
  add(edit form, integer("width", 1, 99).followed_by(["{listed} {rest}"]).only_with_cue())
  expect best(form, "{each(`12"`, "12”", "12 ”")} {rest} pan") == "width=12 text=pan"
}

test "a recognizer is given the marks as they were typed" {
  var form = new_form()
  add(edit form, recognizer("name", as_typed).preceded_by(["d'"]).only_with_cue())
  word = each("O'Neil", "O’Neil", "O‘Neil", `12"`, "12”")
  expect best(form, "d’{word}") == "name={word}"
}

test "an opening double mark and a prime aren't inch marks" {
  expect best(clothes(), "12“") == "quantity=12 text="
  expect best(clothes(), "12\u{2033}") == "text=12\u{2033}"
}

// None of these marks can open a quotation until `recurled` changes it.
fn marked_scrawl(edit rng: Rng, most: Size) -> Text {
  pieces = ["’", "’", "”", "” ", "1”", "a", "É", "1", " ", ","]
  List.filled_by(rng.below(most + 1), _ => "{pieces[rng.below(pieces.size)]}").join("")
}

// Returns the text as another keyboard might have typed it.
fn recurled(edit rng: Rng, text: Str) -> Text {
  var typed = ""
  for char in text.chars {
    typed.push_char(match char {
      '’' => ['\'', '’', '‘'][rng.below(3)]
      '”' => ['"', '”'][rng.below(2)]
      else => char
    })
  }

  typed
}

fn has_quotation(line: Str) -> Bool {
  new_form().read(line)[0].parts.any(part => part.value != part.span)
}

// Returns a form with those of this phrase and these two cues that can be used.
fn form_listing(phrase: Str, leading: Str, trailing: Str) -> Form<Calls> {
  var form = new_form()
  add(edit form, vocabulary("term", [(phrase, 1)])) catch :unusable_phrase(_) {}
  add(edit form, integer("n", 7, 7).preceded_by([leading])) catch :unusable_phrase(_) {}
  add(edit form, integer("m", 7, 7).followed_by([trailing])) catch :unusable_phrase(_) {}
  form
}

// Counts in characters, since a curled mark takes more bytes than a straight one.
fn place(span: Span, line: Str) -> Text {
  "{line[..span.start].char_count()}..{line[..span.end].char_count()}"
}

fn outlines(form: Form<Calls>, line: Str) -> List<(Int, List<Text>)> {
  form.read(line, max_readings: 20).map(
    reading => (
      reading.score,
      reading.parts.map(part => "{part.field} {place(part.span, line)} {place(part.value, line)}"),
    )
  )
}

test "however unquoted marks are curled, in the form or the line, the same words match" (
  seed: u64,
) {
  var rng = random.new(seed)
  phrase = marked_scrawl(edit rng, 4)
  leading = marked_scrawl(edit rng, 4)
  trailing = marked_scrawl(edit rng, 4)
  form = form_listing(phrase, leading, trailing)

  // A form refuses a phrase or a cue that has a quotation, so those keep their first spelling.
  var other_phrase = recurled(edit rng, phrase)
  var other_leading = recurled(edit rng, leading), other_trailing = recurled(edit rng, trailing)
  if has_quotation(other_phrase) { other_phrase = phrase }
  if has_quotation("{other_leading}7") { other_leading = leading }
  if has_quotation("7{other_trailing}") { other_trailing = trailing }
  other_form = form_listing(other_phrase, other_leading, other_trailing)

  for line in ["{phrase}", "{leading}7", "{leading} 7", "7{trailing}", "7 {trailing}"] {
    expected = outlines(form, line)
    expect outlines(other_form, line) == expected

    typed = recurled(edit rng, line)
    if not has_quotation(typed) { expect outlines(other_form, typed) == expected }
  }
}
