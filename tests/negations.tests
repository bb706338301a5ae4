import oneline { Field, Form, Span, integer, text_field }
import ./helpers { Calls, add, best, new_form, read, read_pinned, words_field }

fn color() -> Field<Text> { words_field("color", ["blue", "light blue", "red"]) }

// Has a value of two words, a value that holds a negation, and a negation that's also a cue.
fn jobs(
  take color_field: Field<Text> = color(),
  negations: [Str] = ["not", "no", "anything but"],
) -> Form<Calls> {
  var form = new_form()
  form.add_negations(negations)
  add(edit form, integer("quantity", 1, 999))
  add(edit form, color_field)
  add(edit form, words_field("due", ["Monday", "Friday"]).preceded_by(["by"]))
  add(edit form, words_field("status", ["started", "not started"]))
  add(edit form, integer("order", 1, 9999).preceded_by(["no"]).only_with_cue())
  add(edit form, text_field("customer").preceded_by(["for"]))
  form
}

test "a negated value goes to the free text, and scores nothing" {
  expect read(jobs(), "3 mugs not blue")
    == ["10 quantity=3|text=mugs not blue", "0 text=3 mugs not blue"]
}

test "a form that lists no negations reads past them" {
  expect read(jobs(negations: []), "3 mugs not blue")[0] == "20 quantity=3|color=blue|text=mugs not"
}

test "a negation covers the longest phrase after it, with its cues" {
  line = each(
    "mugs not light blue",
    "mugs NOT (blue)",
    "mugs anything but red",
    "mugs not by Friday",
    "mugs not not blue",
    "mugs (not blue)",
    "mugs not: blue",
    "mugs not = blue",
  )
  expect read(jobs(), line) == ["0 text={line}"]
}

test "a negation with no phrase right after it is an ordinary word" {
  expect read(jobs(), "no, blue mugs")[0] == "10 color=blue|text=no, mugs"
  expect read(jobs(), "knot blue")[0] == "10 color=blue|text=knot"
  expect read(jobs(), "not many blue mugs")[0] == "10 color=blue|text=not many mugs"
  expect read(jobs(), "blue or not")[0] == "10 color=blue|text=or not"
  expect read(jobs(), `"not" blue`)[0] == "10 color=blue|text=not"
  expect read(jobs(), "mugs for Dr No")[0] == "17 customer=Dr No|text=mugs"

  // An order's number is only a phrase if it has its cue.
  expect read(jobs(), "for Not 5000")[0] == "17 customer=Not 5000"
}

test "a negation reaches no further than one phrase" {
  expect read(jobs(), "mugs not blue, red by Monday")[0]
    == "37 color=red|due=Monday|text=mugs not blue"
  expect read(jobs(), "mugs not blue or red")[0] == "10 color=red|text=mugs not blue or"
}

test "a negation covers only the shortest phrase of a text field" {
  expect read(jobs(), "mugs not for resale by Friday")[0]
    == "27 due=Friday|text=mugs not for resale"
  expect read(jobs(), `mugs not for "Ann Lee"`) == ["0 text=mugs not for Ann Lee"]
}

test "a text field's shortest phrase doesn't cut short another field's" {
  line = "not for light blue"
  expect read(jobs(color().preceded_by(["for"])), line) == ["0 text={line}"]
}

test "a text field stops at a negation" {
  expect read(jobs(), "mugs for Ann not blue")
    == ["16 customer=Ann|text=mugs not blue", "0 text=mugs for Ann not blue"]
}

test "a required field is missing if its only value is negated" {
  form = jobs(color().required())
  expect form.read("mugs not blue") fails :missing("color")
  expect read(form, "red mugs not blue") == ["10 color=red|text=mugs not blue"]
}

fn is_dark(calls: Calls) -> Bool { not calls.has("color=light blue") }

test "a negation covers a phrase that a rule forbids" {
  var form = jobs()
  form.add_rule("is dark", is_dark)
  expect read(form, "not light blue") == ["0 text=not light blue"]
}

test "a negation that could never match is refused, along with the rest of its list" {
  var form = jobs(negations: [])
  unusable = each("", "  ", "(", `"no"`, "'no'", "(, no")
  expect form.add_negations(["not", unusable]) fails :unusable_phrase(phrase) and phrase == unusable
  expect best(form, "not blue") == "color=blue text=not"
}

test "negations can be added to those that are listed" {
  var form = jobs()
  form.add_negations(["isn't"])
  line = each("isn’t blue", "not blue")
  expect read(form, line) == ["0 text={line}"]
}

test "a phrase may have both the negation and the word after it" {
  expect read(jobs(), "mugs not started")
    == ["22 status=not started|text=mugs", "0 text=mugs not started"]
  expect read(jobs(), "mugs no 12") == ["27 order=12|text=mugs", "0 text=mugs no 12"]
}

test "a phrase that has a negation can itself be negated" {
  line = each("not not started", "not no 12", "anything but no 5000")
  expect read(jobs(), line) == ["0 text={line}"]
}

test "a phrase that has only some of a negation gets no exception" {
  form = jobs(color().preceded_by(["but"]).followed_by(["anything but"]))
  expect read(form, "anything but red") == ["0 text=anything but red"]
  expect read(form, "blue anything but 3")
    == ["10 color=blue|text=anything but 3", "0 text=blue anything but 3"]
}

test "a negation earns the exception in a text field's cue, but not in its value" {
  var form = jobs()
  add(edit form, text_field("barred").preceded_by(["not for", "anything"]))
  expect read(form, "not for Ann") == ["26 barred=Ann", "0 text=not for Ann"]
  expect read(form, "anything but red") == ["0 text=anything but red"]
  expect read(form, "for not blue") == ["0 text=for not blue"]
}

test "a negated value that I pin is in its field in every reading" {
  expect read_pinned(jobs(), "mugs not blue", "blue", "color") == ["10 color=blue|text=mugs not"]
  expect read_pinned(jobs(), "not light blue", "blue", "color") == ["10 color=blue|text=not light"]
  expect read_pinned(jobs(), "not by Friday", "by Friday", "due") == ["27 due=Friday|text=not"]
  expect read_pinned(jobs(), `not for "Ann", mugs`, `"Ann"`, "customer")
    == ["1 customer=Ann|text=not for mugs"]
}

test "a pinned value gains a cue only if the cue isn't covered, or has the exception" {
  expect read_pinned(jobs(), "mugs not by Friday", "Friday", "due")
    == ["10 due=Friday|text=mugs not by"]
  expect read_pinned(jobs(), "for Dr No 2", "Dr No 2", "customer")
    == ["18 customer=Dr No 2", "3 customer=Dr No 2|text=for"]
  expect read_pinned(jobs(), "no 12", "12", "order") == ["27 order=12", "10 order=12|text=no"]
}

test "a pin on other words doesn't bring back a negated value" {
  expect read_pinned(jobs(), "not light blue", each("not", "light"), "text")
    == ["0 text=not light blue"]
  expect read_pinned(jobs(), "not started", "not", "text") == ["0 text=not started"]
  expect read_pinned(jobs(), "not light blue", "light", "customer")
    == ["1 customer=light|text=not blue"]
}

test "a bracket may open between a negation and a quotation" {
  var form = jobs()
  add(edit form, text_field("source").followed_by(["said"]))
  expect read(form, `not ("Ann" said)`) == ["0 text=not (Ann said)"]
  expect read(form, `for Not ("Ann")`)[0] == "16 customer=Not|text=(Ann)"
}

test "pinning a part doesn't swap it for a negated one with the same words and value" {
  var form = new_form()
  form.add_negations(["no"])
  add(edit form, text_field("answer").preceded_by(["no"]).followed_by(["no"]))
  line = `no no "thanks"`
  shown = form.read(line)[0]
  expect shown.parts[0].value == Span { start: 3, end: 5 }
  expect form.read(line, [shown.parts[0].pin()]).has(shown)
}
