// Where a negation matches, what it covers, and when a field may still take those words.

import oneline { Field, Form, Span, integer, recognizer, text_field }
import random
import unicode
import ./forms { orders }
import ./helpers { Calls, add, as_typed, best, new_form, read, read_pinned, words_field }
import ./scrawls { cued_scrawl, form_with_usable_cues, is_opening, scrawl }

fn color() -> Field<Text> { words_field("color", ["blue", "light blue", "red"]) }

// Has a value of two words, a value that holds a negation, and a negation that's also a cue.
fn jobs(
  take color_field: Field<Text> = color(),
  negations: [Str] = ["not", "no", "anything but"],
) -> Form<Calls> {
  var form = new_form()
  form.add_negations(negations)
  add(edit form, integer("quantity", 1, 999))
  add(edit form, color_field)
  add(edit form, words_field("due", ["Monday", "Friday"]).preceded_by(["by"]))
  add(edit form, words_field("status", ["started", "not started"]))
  add(edit form, integer("order", 1, 9999).preceded_by(["no"]).only_with_cue())
  add(edit form, text_field("customer").preceded_by(["for"]))
  form
}

// Listing negations

test "a form that lists no negations reads past them" {
  expect read(jobs(negations: []), "3 mugs not blue")[0] == "20 quantity=3|color=blue|text=mugs not"
}

test "a negation that could never match is refused, along with the rest of its list" {
  var form = jobs(negations: [])
  unusable = each("", "  ", "(", `"no"`, "'no'", "(, no")
  expect form.add_negations(["not", unusable]) fails :unusable_phrase(phrase) and phrase == unusable
  expect best(form, "not blue") == "color=blue text=not"
}

test "negations can be added to those that are listed" {
  var form = jobs()
  form.add_negations(["isn't"])
  line = each("isn’t blue", "not blue")
  expect read(form, line) == ["0 text={line}"]
}

// What a negation covers

test "a negated value goes to the free text, and scores nothing" {
  expect read(jobs(), "3 mugs not blue")
    == ["10 quantity=3|text=mugs not blue", "0 text=3 mugs not blue"]
}

test "a negation covers the longest phrase after it, with its cues" {
  line = each(
    "mugs not light blue",
    "mugs NOT (blue)",
    "mugs anything but red",
    "mugs not by Friday",
    "mugs not not blue",
    "mugs (not blue)",
    "mugs not: blue",
    "mugs not = blue",
  )
  expect read(jobs(), line) == ["0 text={line}"]
}

test "a negation with no phrase right after it is an ordinary word" {
  expect read(jobs(), "no, blue mugs")[0] == "10 color=blue|text=no, mugs"
  expect read(jobs(), "knot blue")[0] == "10 color=blue|text=knot"
  expect read(jobs(), "not many blue mugs")[0] == "10 color=blue|text=not many mugs"
  expect read(jobs(), "blue or not")[0] == "10 color=blue|text=or not"
  expect read(jobs(), `"not" blue`)[0] == "10 color=blue|text=not"
  expect read(jobs(), "mugs for Dr No")[0] == "17 customer=Dr No|text=mugs"

  // An order's number is only a phrase if it has its cue.
  expect read(jobs(), "for Not 5000")[0] == "17 customer=Not 5000"
}

test "a negation has to end where a word does" {
  expect read(orders(), "mugs no12 blue")[0] == "10 color=blue|text=mugs no12"
  expect read(orders(), `not("Ann" said)`)[0] == "16 source=Ann|text=not("
}

test "a negation doesn't reach past a cue that's no part of the phrase" {
  expect read(orders(), "not due by Friday")[0] == "27 due=Friday|text=not due"
}

test "a negation reaches no further than one phrase" {
  expect read(jobs(), "mugs not blue, red by Monday")[0]
    == "37 color=red|due=Monday|text=mugs not blue"
  expect read(jobs(), "mugs not blue or red")[0] == "10 color=red|text=mugs not blue or"
}

test "a negation covers only the shortest phrase of a text field" {
  expect read(jobs(), "mugs not for resale by Friday")[0]
    == "27 due=Friday|text=mugs not for resale"
  expect read(jobs(), `mugs not for "Ann Lee"`) == ["0 text=mugs not for Ann Lee"]
}

test "a negation covers all the words up to a text field's trailing cue" {
  line = "rush 3 blue mugs by Friday Ann said"
  expect read(orders(), "no {line}") == ["0 text=no {line}"]
  expect read(orders(), line)[0] == "63 quantity=3|color=blue|due=Friday|source=Ann|text=rush mugs"
}

test "a text field's shortest phrase doesn't cut short another field's" {
  line = "not for light blue"
  expect read(jobs(color().preceded_by(["for"])), line) == ["0 text={line}"]
}

test "a text field stops at a negation" {
  expect read(jobs(), "mugs for Ann not blue")
    == ["16 customer=Ann|text=mugs not blue", "0 text=mugs for Ann not blue"]
}

test "a name may hold a negation, but only if no phrase follows that" {
  expect read(orders(), "mugs for Ann not Bob")[0] == "18 customer=Ann not Bob|text=mugs"
  expect read(orders(), "mugs for No 5 Studio") == ["0 text=mugs for No 5 Studio"]
}

test "a required field is missing if its only value is negated" {
  form = jobs(color().required())
  expect form.read("mugs not blue") fails :missing("color")
  expect read(form, "red mugs not blue") == ["10 color=red|text=mugs not blue"]
}

fn is_dark(calls: Calls) -> Bool { not calls.has("color=light blue") }

test "a negation covers a phrase that a rule forbids" {
  var form = jobs()
  form.add_rule("is dark", is_dark)
  expect read(form, "not light blue") == ["0 text=not light blue"]
}

test "a bracket may open between a negation and a quotation" {
  var form = jobs()
  add(edit form, text_field("source").followed_by(["said"]))
  expect read(form, `not ("Ann" said)`) == ["0 text=not (Ann said)"]
  expect read(form, `for Not ("Ann")`)[0] == "16 customer=Not|text=(Ann)"
}

test "a negation covers a bracketed quotation after a cue" {
  expect read(orders(), `mugs not for ("Ann" said)`) == ["0 text=mugs not for (Ann said)"]
  expect read(orders(), `mugs not for("Ann")`) == ["0 text=mugs not for(Ann)"]
  expect read(orders(), `mugs not for ("Ann"), 3 blue`)[0]
    == "20 quantity=3|color=blue|text=mugs not for (Ann)"
}

// A negation that touches the text before it

test "a negation counts right after a label's sign, an opening bracket or a long dash" {
  line = each(
    "mugs due:not Friday",
    "mugs due=not Friday",
    "mugs(not blue)",
    "mugs[no blue]",
    "mugs—not blue",
    "mugs –NOT: blue",
    "mugs color:anything but red",
  )
  expect read(orders(), line) == ["0 text={line}"]
}

test "nothing else joins a negation to the text before it" {
  expect read(orders(), "forget-me-not blue mugs")[0] == "10 color=blue|text=forget-me-not mugs"
  expect read(orders(), "mugs:knot blue")[0] == "10 color=blue|text=mugs:knot"
  expect read(orders(), `"mugs:not" blue`)[0] == "10 color=blue|text=mugs:not"
}

test "a joined negation covers its whole word, but not the word before that" {
  expect read(orders(), "for Ann Lee(not blue)")
    == ["16 customer=Ann|text=Lee(not blue)", "0 text=for Ann Lee(not blue)"]
  expect read(orders(), "for Ann: not blue")[0] == "16 customer=Ann|text=not blue"
}

test "a joined negation with no phrase right after it is an ordinary word" {
  expect read(orders(), "mugs(not many) blue")[0] == "10 color=blue|text=mugs(not many)"
}

// The exception

test "a phrase may have both the negation and the word after it" {
  expect read(jobs(), "mugs not started")
    == ["22 status=not started|text=mugs", "0 text=mugs not started"]
  expect read(jobs(), "mugs no 12") == ["27 order=12|text=mugs", "0 text=mugs no 12"]
}

test "a phrase that has a negation can itself be negated" {
  line = each("not not started", "not no 12", "anything but no 5000")
  expect read(jobs(), line) == ["0 text={line}"]
}

test "a phrase that has only some of a negation gets no exception" {
  form = jobs(color().preceded_by(["but"]).followed_by(["anything but"]))
  expect read(form, "anything but red") == ["0 text=anything but red"]
  expect read(form, "blue anything but 3")
    == ["10 color=blue|text=anything but 3", "0 text=blue anything but 3"]
}

test "a negation earns the exception in a text field's cue, but not in its value" {
  var form = jobs()
  add(edit form, text_field("barred").preceded_by(["not for", "anything"]))
  expect read(form, "not for Ann") == ["26 barred=Ann", "0 text=not for Ann"]
  expect read(form, "anything but red") == ["0 text=anything but red"]
  expect read(form, "for not blue") == ["0 text=for not blue"]
}

test "a phrase may have both a joined negation and the word after it" {
  expect read(orders(), "mugs status:not started")
    == ["27 status=not started|text=mugs", "0 text=mugs status:not started"]
}

test "a joined negation earns the exception in a text field's cue, but not in its value" {
  var form = orders()
  add(edit form, text_field("picky").followed_by(["(no red)"]))
  expect best(form, "Ann(no red)") == "picky=Ann"
  expect read(orders(), "for:not blue") == ["0 text=for:not blue"]
}

// Pins

test "a negated value that I pin is in its field in every reading" {
  expect read_pinned(jobs(), "mugs not blue", "blue", "color") == ["10 color=blue|text=mugs not"]
  expect read_pinned(jobs(), "not light blue", "blue", "color") == ["10 color=blue|text=not light"]
  expect read_pinned(jobs(), "not by Friday", "by Friday", "due") == ["27 due=Friday|text=not"]
  expect read_pinned(jobs(), `not for "Ann", mugs`, `"Ann"`, "customer")
    == ["1 customer=Ann|text=not for mugs"]
}

test "a pinned value gains a cue only if the cue isn't covered, or has the exception" {
  expect read_pinned(jobs(), "mugs not by Friday", "Friday", "due")
    == ["10 due=Friday|text=mugs not by"]
  expect read_pinned(jobs(), "for Dr No 2", "Dr No 2", "customer")
    == ["18 customer=Dr No 2", "3 customer=Dr No 2|text=for"]
  expect read_pinned(jobs(), "no 12", "12", "order") == ["27 order=12", "10 order=12|text=no"]
}

test "a negated quotation can be pinned with its brackets, with or without its cue" {
  line = `mugs not for ("Ann"), 3 blue`
  expect read_pinned(orders(), line, `("Ann")`, "customer")[0]
    == "21 customer=Ann|quantity=3|color=blue|text=mugs not for"
  expect read_pinned(orders(), line, `for ("Ann"),`, "customer")[0]
    == "36 customer=Ann|quantity=3|color=blue|text=mugs not"
}

test "a pin on other words doesn't bring back a negated value" {
  expect read_pinned(jobs(), "not light blue", each("not", "light"), "text")
    == ["0 text=not light blue"]
  expect read_pinned(jobs(), "not started", "not", "text") == ["0 text=not started"]
  expect read_pinned(jobs(), "not light blue", "light", "customer")
    == ["1 customer=light|text=not blue"]
}

test "pinning a part doesn't swap it for a negated one with the same words and value" {
  var form = new_form()
  form.add_negations(["no"])
  add(edit form, text_field("answer").preceded_by(["no"]).followed_by(["no"]))
  line = `no no "thanks"`
  shown = form.read(line)[0]
  expect shown.parts[0].value == Span { start: 3, end: 5 }
  expect form.read(line, [shown.parts[0].pin()]).has(shown)
}

test "a pin beats a joined negation" {
  expect read_pinned(orders(), "mugs due:not Friday", "Friday", "due")
    == ["10 due=Friday|text=mugs due:not"]
}

// Odd text

test "in odd text, no field takes the word after a negation without the negation" (seed: u64) {
  var rng = random.new(seed)
  (leading, trailing, rest) = cued_scrawl(edit rng)
  field = each(recognizer("any", as_typed, max_words: 2), text_field("any", max_words: 2))
  var form = form_with_usable_cues(field.repeated(), leading, trailing)
  line = "{scrawl(edit rng, 3)} not {rest}"
  all_words = new_form().read(line)[0].parts
  negation = all_words.find_where(word => word.span.of(line) == "not") else return
  next = all_words.get(negation + 1) else return

  form.add_negations(["not"])
  for reading in form.read(line, max_readings: 50) {
    expect reading.parts_of("any").all(part => part.span.start != next.span.start)
    expect form.read(line, reading.parts.map(part => part.pin()), max_readings: 10_000).has(reading)
  }
}

// Says whether a cue would begin right after a sign that can join a negation, if that had a space
// after it. Opening punctuation doesn't count as the cue's beginning.
fn has_cue_after_sign(cued: Form<Calls>, line: Str) -> Bool {
  unicode.char_indices(line).any(((at, char)) => {
    end = at + char.utf8_size()
    char is ':' | '=' | '(' | '[' | '–' | '—'
      and not (line[end..].char_list().first() is some(next) and is_opening(next))
      and cued.read("{line[..end]} {line[end..]}")
        .any(reading => reading.parts_of("n").any(part => part.span.start == end + 1))
  })
}

test "a negation that a form accepts matches just where that cue would stand apart, or after a sign" (
  seed: u64,
) {
  var rng = random.new(seed), negating = new_form(), cued = new_form()
  negation = scrawl(edit rng, 4)
  negating.add_negations([negation]) catch :unusable_phrase(_) { return }
  add(edit negating, integer("n", 7, 7))
  add(edit cued, integer("n", 7, 7).preceded_by([negation]).only_with_cue())
  expect not negating.read("{negation} 7")[0].record.has("n=7")

  before = scrawl(edit rng, 2)
  after = scrawl(edit rng, 2)
  for sign in ["", ":", "=", "(", "[", "–", "—", "-", "/", ".", ")"] {
    for line in ["{before}{sign}{negation}{after} 7", "a{before}{sign}{negation} 7"] {
      is_quoted = not new_form().read(line)[0].parts.any(word => word.span.of(line) == "7")
      is_negated = not is_quoted and not negating.read(line)[0].record.has("n=7")
      expect is_negated == (cued.read(line)[0].record.has("n=7") or has_cue_after_sign(cued, line))
    }
  }
}

test "a negation that isn't in the line changes none of its readings" (seed: u64) {
  var rng = random.new(seed)
  (leading, trailing, line) = cued_scrawl(edit rng)
  var form = form_with_usable_cues(text_field("any", max_words: 2).repeated(), leading, trailing)
  expected = form.read(line)
  form.add_negations(["not", "anything but"])
  expect form.read(line) == expected
}
