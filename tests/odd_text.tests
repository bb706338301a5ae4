// Draws phrases, cues and lines from scraps of punctuation and odd characters, which the plain
// version in plain_form.tests doesn't model.

import oneline { Form, Pin, Span, integer, recognizer, vocabulary }
import random { Rng }
import ./helpers { Calls, add, new_form }

const scraps = "    aa1½ßé\u{301}😀\u{a0},;:=.#!¿…()[]'’\"«»"

fn scrawl(edit rng: Rng, most: Size) -> Text {
  chars = scraps.char_list()
  List.filled_by(rng.below(most + 1), _ => "{chars[rng.below(chars.size)]}").join("")
}

fn as_typed(phrase: Str) -> Text? { phrase }

test "in odd text, each value is what its span shows, and can be pinned" (seed: u64) {
  var rng = random.new(seed), form = new_form()
  leading = scrawl(edit rng, 3)
  trailing = scrawl(edit rng, 3)
  field = recognizer("any", as_typed, max_words: 2).repeated()
  add(edit form, field.preceded_by([leading]).followed_by([trailing])) catch :unusable_phrase(_) {
    add(edit form, field)
  }

  line = scrawl(edit rng, 3) + leading + scrawl(edit rng, 6) + trailing + scrawl(edit rng, 3)
  for reading in form.read(line) {
    claimed = reading.parts_of("any")
    expect reading.record[..claimed.size] == claimed.map(part => "any={part.value.of(line)}")
    for part in claimed {
      for span in [part.span, part.value] {
        pinned = form.read(line, [Pin { field: "any", span }])[0]
        expect pinned.parts_of("any").any(other => other.span.contains(part.value))
      }
    }
  }
}

test "a phrase that a form accepts matches when it's typed as it was listed" (seed: u64) {
  var rng = random.new(seed), form = new_form()
  phrase = scrawl(edit rng, 6)
  add(edit form, vocabulary("term", [(phrase, 1)])) catch :unusable_phrase(_) { return }
  expect form.read(phrase)[0].record.has("term=1")
}

test "a cue that a form accepts matches, attached or apart" (seed: u64, is_leading: Bool) {
  var rng = random.new(seed), form = new_form()
  cue = scrawl(edit rng, 4)
  field = integer("n", 7, 7).only_with_cue()
  cued = if is_leading { field.preceded_by([cue]) } else { field.followed_by([cue]) }
  add(edit form, cued) catch :unusable_phrase(_) { return }

  lines = if is_leading { ["{cue}7", "{cue} 7"] } else { ["7{cue}", "7 {cue}"] }
  expect lines.any(line => form.read(line)[0].record.has("n=7"))
}

// None of these marks can open a quotation until `recurled` changes it.
fn marked_scrawl(edit rng: Rng, most: Size) -> Text {
  pieces = ["’", "’", "”", "” ", "1”", "a", "É", "1", " ", ","]
  List.filled_by(rng.below(most + 1), _ => "{pieces[rng.below(pieces.size)]}").join("")
}

// Returns the text as another keyboard might have typed it.
fn recurled(edit rng: Rng, text: Str) -> Text {
  var typed = ""
  for char in text.chars {
    typed.push_char(match char {
      '’' => ['\'', '’', '‘'][rng.below(3)]
      '”' => ['"', '”'][rng.below(2)]
      else => char
    })
  }

  typed
}

fn has_quotation(line: Str) -> Bool {
  new_form().read(line)[0].parts.any(part => part.value != part.span)
}

fn form_with(phrase: Str, leading: Str, trailing: Str) -> Form<Calls> {
  var form = new_form()
  add(edit form, vocabulary("term", [(phrase, 1)])) catch :unusable_phrase(_) {}
  add(edit form, integer("n", 7, 7).preceded_by([leading])) catch :unusable_phrase(_) {}
  add(edit form, integer("m", 7, 7).followed_by([trailing])) catch :unusable_phrase(_) {}
  form
}

// Counts in characters, since a curled mark takes more bytes than a straight one.
fn place(span: Span, line: Str) -> Text {
  "{line[..span.start].char_count()}..{line[..span.end].char_count()}"
}

fn outlines(form: Form<Calls>, line: Str) -> List<(Int, List<Text>)> {
  form.read(line, max_readings: 20).map(
    reading => (
      reading.score,
      reading.parts.map(part => "{part.field} {place(part.span, line)} {place(part.value, line)}"),
    )
  )
}

test "however unquoted marks are curled, in the form or the line, the same words match" (
  seed: u64,
) {
  var rng = random.new(seed)
  phrase = marked_scrawl(edit rng, 4)
  leading = marked_scrawl(edit rng, 4)
  trailing = marked_scrawl(edit rng, 4)
  form = form_with(phrase, leading, trailing)

  // A form refuses a phrase or a cue that has a quotation, so those keep their first spelling.
  var other_phrase = recurled(edit rng, phrase)
  var other_leading = recurled(edit rng, leading), other_trailing = recurled(edit rng, trailing)
  if has_quotation(other_phrase) { other_phrase = phrase }
  if has_quotation("{other_leading}7") { other_leading = leading }
  if has_quotation("7{other_trailing}") { other_trailing = trailing }
  other_form = form_with(other_phrase, other_leading, other_trailing)

  for line in ["{phrase}", "{leading}7", "{leading} 7", "7{trailing}", "7 {trailing}"] {
    expected = outlines(form, line)
    expect outlines(other_form, line) == expected

    typed = recurled(edit rng, line)
    if not has_quotation(typed) { expect outlines(other_form, typed) == expected }
  }
}
