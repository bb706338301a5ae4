// Draws phrases, cues and lines from scraps of punctuation and odd characters, which the plain
// version in plain_form.tests doesn't model.

import oneline { Field, Form, Part, Pin, Span, integer, recognizer, text_field, vocabulary }
import random { Rng }
import unicode
import ./helpers { Calls, add, as_typed, new_form }

const scraps = "    aa1½ßé\u{301}😀\u{a0},;:=.#!¿…-—()[]'’\"«»"

fn scrawl(edit rng: Rng, most: Size) -> Text {
  chars = scraps.char_list()
  List.filled_by(rng.below(most + 1), _ => "{chars[rng.below(chars.size)]}").join("")
}

test "in odd text, each value is what its span shows, and can be pinned" (seed: u64) {
  var rng = random.new(seed), form = new_form()
  leading = scrawl(edit rng, 3)
  trailing = scrawl(edit rng, 3)
  field = recognizer("any", as_typed, max_words: 2).repeated()
  add(edit form, field.preceded_by([leading]).followed_by([trailing])) catch :unusable_phrase(_) {
    add(edit form, field)
  }

  line = scrawl(edit rng, 3) + leading + scrawl(edit rng, 6) + trailing + scrawl(edit rng, 3)
  for reading in form.read(line) {
    claimed = reading.parts_of("any")
    expect reading.record[..claimed.size] == claimed.map(part => "any={part.value.of(line)}")
    for part in claimed {
      for span in [part.span, part.value] {
        pinned = form.read(line, [Pin { field: "any", span }])[0]
        expect pinned.parts_of("any").any(other => other.span.contains(part.value))
      }
    }
  }
}

test "a phrase that a form accepts matches when it's typed as it was listed" (seed: u64) {
  var rng = random.new(seed), form = new_form()
  phrase = scrawl(edit rng, 6)
  add(edit form, vocabulary("term", [(phrase, 1)])) catch :unusable_phrase(_) { return }
  expect form.read(phrase)[0].record.has("term=1")
}

test "a cue that a form accepts matches, attached or apart" (seed: u64, is_leading: Bool) {
  var rng = random.new(seed), form = new_form()
  cue = scrawl(edit rng, 4)
  field = integer("n", 7, 7).only_with_cue()
  cued = if is_leading { field.preceded_by([cue]) } else { field.followed_by([cue]) }
  add(edit form, cued) catch :unusable_phrase(_) { return }

  lines = if is_leading { ["{cue}7", "{cue} 7"] } else { ["7{cue}", "7 {cue}"] }
  expect lines.any(line => form.read(line)[0].record.has("n=7"))
}

// None of these marks can open a quotation until `recurled` changes it.
fn marked_scrawl(edit rng: Rng, most: Size) -> Text {
  pieces = ["’", "’", "”", "” ", "1”", "a", "É", "1", " ", ","]
  List.filled_by(rng.below(most + 1), _ => "{pieces[rng.below(pieces.size)]}").join("")
}

// Returns the text as another keyboard might have typed it.
fn recurled(edit rng: Rng, text: Str) -> Text {
  var typed = ""
  for char in text.chars {
    typed.push_char(match char {
      '’' => ['\'', '’', '‘'][rng.below(3)]
      '”' => ['"', '”'][rng.below(2)]
      else => char
    })
  }

  typed
}

fn has_quotation(line: Str) -> Bool {
  new_form().read(line)[0].parts.any(part => part.value != part.span)
}

fn form_with(phrase: Str, leading: Str, trailing: Str) -> Form<Calls> {
  var form = new_form()
  add(edit form, vocabulary("term", [(phrase, 1)])) catch :unusable_phrase(_) {}
  add(edit form, integer("n", 7, 7).preceded_by([leading])) catch :unusable_phrase(_) {}
  add(edit form, integer("m", 7, 7).followed_by([trailing])) catch :unusable_phrase(_) {}
  form
}

// Counts in characters, since a curled mark takes more bytes than a straight one.
fn place(span: Span, line: Str) -> Text {
  "{line[..span.start].char_count()}..{line[..span.end].char_count()}"
}

fn outlines(form: Form<Calls>, line: Str) -> List<(Int, List<Text>)> {
  form.read(line, max_readings: 20).map(
    reading => (
      reading.score,
      reading.parts.map(part => "{part.field} {place(part.span, line)} {place(part.value, line)}"),
    )
  )
}

test "however unquoted marks are curled, in the form or the line, the same words match" (
  seed: u64,
) {
  var rng = random.new(seed)
  phrase = marked_scrawl(edit rng, 4)
  leading = marked_scrawl(edit rng, 4)
  trailing = marked_scrawl(edit rng, 4)
  form = form_with(phrase, leading, trailing)

  // A form refuses a phrase or a cue that has a quotation, so those keep their first spelling.
  var other_phrase = recurled(edit rng, phrase)
  var other_leading = recurled(edit rng, leading), other_trailing = recurled(edit rng, trailing)
  if has_quotation(other_phrase) { other_phrase = phrase }
  if has_quotation("{other_leading}7") { other_leading = leading }
  if has_quotation("7{other_trailing}") { other_trailing = trailing }
  other_form = form_with(other_phrase, other_leading, other_trailing)

  for line in ["{phrase}", "{leading}7", "{leading} 7", "7{trailing}", "7 {trailing}"] {
    expected = outlines(form, line)
    expect outlines(other_form, line) == expected

    typed = recurled(edit rng, line)
    if not has_quotation(typed) { expect outlines(other_form, typed) == expected }
  }
}

// Returns a form with just this field, which gets those of the cues that can be used.
fn form_of(take field: Field<Text>, leading: Str, trailing: Str) -> Form<Calls> {
  var form = new_form()
  for cued in [
    field.preceded_by([leading]).followed_by([trailing]),
    field.preceded_by([leading]),
    field.followed_by([trailing]),
    field,
  ] {
    add(edit form, cued) catch :unusable_phrase(_) { continue }
    break
  }

  form
}

// Returns each part of the field that's in any reading.
fn every_part(form: Form<Calls>, line: Str, pins: [Pin] = []) -> List<Part> {
  form.read(line, pins, max_readings: 10_000).flat_map(reading => reading.parts_of("any"))
}

// Returns a leading cue, a trailing one, and a line that has them both.
fn cued_scrawl(edit rng: Rng) -> (Text, Text, Text) {
  leading = scrawl(edit rng, 3)
  trailing = scrawl(edit rng, 3)
  value = if rng.below(3) == 0 { "«{scrawl(edit rng, 3)}»" } else { scrawl(edit rng, 4) }
  around = [scrawl(edit rng, 1), value, scrawl(edit rng, 2)].join("")
  (leading, trailing, scrawl(edit rng, 3) + leading + around + trailing + scrawl(edit rng, 3))
}

test "in odd text, a text field holds what was typed, splits no quotation, and can be pinned" (
  seed: u64,
) {
  var rng = random.new(seed)
  (leading, trailing, line) = cued_scrawl(edit rng)
  form = form_of(text_field("any", max_words: 2).repeated(), leading, trailing)
  quotations = new_form().read(line)[0].parts.filter(part => part.value != part.span)
  for reading in form.read(line) {
    claimed = reading.parts_of("any")
    expect reading.record[..claimed.size] == claimed.map(part => "any={part.value.of(line)}")
    for quotation in quotations {
      expect reading.parts.any(part => part.value == quotation.value)
    }

    expect form.read(line, reading.parts.map(part => part.pin()), max_readings: 10_000).has(reading)
    for part in claimed {
      expect part.span != part.value and not part.value.of(line).is_blank()
      pinned = every_part(form, line, [Pin { field: "any", span: part.value }])
      expect pinned.any(other => other.value.contains(part.value))
    }
  }
}

fn is_opening(char: Char) -> Bool { "([¿¡".contains("{char}") }
fn is_closing(char: Char) -> Bool { ")].,;:!?…".contains("{char}") }

fn has_only(text: Str, chars: Str) -> Bool { text.chars.all(char => chars.contains("{char}")) }

fn is_balanced(chars: [Char]) -> Bool {
  var brackets = chars.map(char => "{char}").filter(char => "()[]".contains(char)).join("")
  for _ in chars { brackets = brackets.replace("()", "").replace("[]", "") }
  brackets.is_empty()
}

// Says whether a name is only punctuation, or has such a word at one end that isn't paired
// brackets.
fn has_lone_punctuation(name: Str) -> Bool {
  stray = "-–—()[].,;:!?…"
  name_words = unicode.words(name)
  (first, last) = (name_words[0], name_words[name_words.size - 1])
  chars = name.char_list()
  opens_pair = has_only(first, "([") and any end in 1..=chars.size { is_balanced(chars[..end]) }
  closes_pair = has_only(last, ")]") and any start in 0..chars.size { is_balanced(chars[start..]) }
  name_words.all(word => has_only(word, stray))
    or (has_only(first, stray) and not opens_pair)
    or (has_only(last, stray) and not closes_pair)
}

// Says whether an unquoted value has punctuation at one end that a name mustn't have.
fn has_stray_end(value: Span, line: Str, all_words: [Part]) -> Bool {
  if has_lone_punctuation(value.of(line)) { return true }
  all_words.filter(word => word.value != word.span).any(quotation => {
    Span { start, end } = quotation.span
    opening = unicode.split_suffix_where(line[..start], is_opening).1
    closing = unicode.split_prefix_where(line[end..], is_closing).0
    value.overlaps(Span { start: start - opening.size, end: end + closing.size })
  })
}

// Like `cued_scrawl`, but most of the words between the cues are only punctuation.
fn cued_punctuation(edit rng: Rng) -> (Text, Text, Text) {
  pieces = "a a a (a a) ( ( ) ) [ ] (( )) ). -) (- -( (?) - – … ? & «a» («a»)".words().list()
  run = List.filled_by(1 + rng.below(4), _ => pieces[rng.below(pieces.size)]).join(" ")
  ("for", "said", ["for {run}", "for:{run}", "{run} said"][rng.below(3)])
}

test "in odd text, a text field's unquoted values are a cued recognizer's, without stray ends" (
  seed: u64,
) {
  var rng = random.new(seed)
  (leading, trailing, line) = if each(true, false) {
    cued_scrawl(edit rng)
  } else {
    cued_punctuation(edit rng)
  }

  all_words = new_form().read(line)[0].parts
  recognized = every_part(
    form_of(recognizer("any", as_typed, max_words: 4).only_with_cue(), leading, trailing),
    line,
  )
  var expected = Set<(Span, Text)>(), actual = Set<(Span, Text)>(), untidy = List<Part>()
  for part in recognized {
    run = all_words.filter(word => word.span.overlaps(part.value))
    if run[..run.size - 1].any(word => line[word.span.end - 1] is ',' | ';') { continue }
    if has_stray_end(part.value, line, all_words) {
      untidy.push(part)
    } else {
      expected.add((part.span, part.value.of(line)))
    }
  }

  for part in every_part(form_of(text_field("any", max_words: 4), leading, trailing), line) {
    is_quoted = all_words.any(word => word.value != word.span and word.value == part.value)
    if is_quoted { continue }

    expect not has_stray_end(part.value, line, all_words)
    name: (Span, Text) = (part.span, part.value.of(line))
    is_tidied = untidy.any(one => one.span == part.span and one.value.contains(part.value))
    if expected.has(name) or not is_tidied { actual.add(name) }
  }

  expect actual == expected
}

test "in odd text, no field takes the word after a negation without the negation" (seed: u64) {
  var rng = random.new(seed)
  (leading, trailing, rest) = cued_scrawl(edit rng)
  field = each(recognizer("any", as_typed, max_words: 2), text_field("any", max_words: 2))
  var form = form_of(field.repeated(), leading, trailing)
  line = "{scrawl(edit rng, 3)} not {rest}"
  all_words = new_form().read(line)[0].parts
  negation = all_words.find_where(word => word.span.of(line) == "not") else return
  next = all_words.get(negation + 1) else return

  form.add_negations(["not"])
  for reading in form.read(line, max_readings: 50) {
    expect reading.parts_of("any").all(part => part.span.start != next.span.start)
    expect form.read(line, reading.parts.map(part => part.pin()), max_readings: 10_000).has(reading)
  }
}

// Says whether a cue would begin right after a sign that can join a negation, if that had a space
// after it. Opening punctuation doesn't count as the cue's beginning.
fn has_cue_after_sign(cued: Form<Calls>, line: Str) -> Bool {
  unicode.char_indices(line).any(((at, char)) => {
    end = at + char.utf8_size()
    char is ':' | '=' | '(' | '[' | '–' | '—'
      and not (line[end..].char_list().first() is some(next) and is_opening(next))
      and cued.read("{line[..end]} {line[end..]}")
        .any(reading => reading.parts_of("n").any(part => part.span.start == end + 1))
  })
}

test "a negation that a form accepts matches just where that cue would stand apart, or after a sign" (
  seed: u64,
) {
  var rng = random.new(seed), negating = new_form(), cued = new_form()
  negation = scrawl(edit rng, 4)
  negating.add_negations([negation]) catch :unusable_phrase(_) { return }
  add(edit negating, integer("n", 7, 7))
  add(edit cued, integer("n", 7, 7).preceded_by([negation]).only_with_cue())
  expect not negating.read("{negation} 7")[0].record.has("n=7")

  before = scrawl(edit rng, 2)
  after = scrawl(edit rng, 2)
  for sign in ["", ":", "=", "(", "[", "–", "—", "-", "/", ".", ")"] {
    for line in ["{before}{sign}{negation}{after} 7", "a{before}{sign}{negation} 7"] {
      is_quoted = not new_form().read(line)[0].parts.any(word => word.span.of(line) == "7")
      is_negated = not is_quoted and not negating.read(line)[0].record.has("n=7")
      expect is_negated == (cued.read(line)[0].record.has("n=7") or has_cue_after_sign(cued, line))
    }
  }
}

test "a negation that isn't in the line changes none of its readings" (seed: u64) {
  var rng = random.new(seed)
  (leading, trailing, line) = cued_scrawl(edit rng)
  var form = form_of(text_field("any", max_words: 2).repeated(), leading, trailing)
  expected = form.read(line)
  form.add_negations(["not", "anything but"])
  expect form.read(line) == expected
}
