// Reads a pasted page, a huge word, a deep quotation, a huge vocabulary, huge names and many
// negations within the default number of steps. It declares no decimal type, so it also shows that
// the package builds in such a program.

import oneline { Form, Pin, Span }

data Tally { values: List<Int> = [], names: List<Text> = [], text: Text = "" }

fn add_value(edit tally: Tally, value: Int) { tally.values.push(value) }
fn add_name(edit tally: Tally, name: Text) { tally.names.push(name) }
fn set_text(edit tally: Tally, text: Text) { tally.text = text }

fn check(form: Form<Tally>, line: Str, expected: Tally, pins: [Pin] = []) {
  if form.read(line, pins)[0].record != expected { panic("the best reading is wrong") }
}

fn check_text_fields() {
  var form = Form.new(Tally {}, "text", set_text)
  form.add(oneline.text_field("contact").preceded_by(["@"]).repeated(), add_name)
  form.add(
    oneline.text_field("note", max_words: 2_000).preceded_by(["note"]).followed_by(["he said"]),
    add_name,
  )

  check(form, "@Ann Lee ".repeat(10_000), Tally { names: List.filled(10_000, "Ann Lee") })
  check(form, `@"Ann", `.repeat(10_000), Tally { names: List.filled(10_000, "Ann") })
  check(form, `@"Ann"` + ",".repeat(20_000), Tally { names: ["Ann"] })

  bracketed = "(".repeat(200_000) + " Ann " + ")".repeat(200_000)
  check(form, "note {bracketed}. -", Tally { names: [bracketed], text: "-" })
  check(form, `@Ann - ("x"), `.repeat(5_000), Tally {
    names: List.filled(5_000, "Ann"),
    text: "- (x), ".repeat(5_000).trim(),
  })

  // A high limit costs nothing away from the field's cues.
  note = "word ".repeat(2_000)
  page = "word ".repeat(40_000)
  check(form, "note {note}{page}", Tally { names: [note.trim()], text: page.trim() })

  name = "Smith, Jones ".repeat(20_000) + "and Sons"
  check(form, "@“{name}”", Tally { names: [name] })
  line = "note {name} he said"
  check(form, line, Tally { names: [name] }, [
    Pin { field: "note", span: Span { start: 0, end: line.size } },
  ])
}

fn check_negations() {
  var form = Form.new(Tally {}, "text", set_text)
  form.add_negations(["not", "anything but"])
  form.add(oneline.integer("count", 1, 9).repeated(), add_value)
  form.add(oneline.text_field("note", max_words: 2_000).followed_by(["he said"]), add_name)

  text = "not 1 anything but 2 ".repeat(10_000)
  check(form, "not 1 3 anything but 2 ".repeat(10_000), Tally {
    values: List.filled(10_000, 3),
    text: text.trim(),
  })

  for joined in [
    "a:not 1 a—anything but 2 ".repeat(10_000).trim(),
    ":".repeat(1_000_000) + "not 1",
  ] {
    check(form, joined, Tally { text: joined })
  }

  // Each of these negations covers all that follows it.
  line = "not ".repeat(2_000) + "he said"
  check(form, line, Tally { text: line })

  name = "not 1 ".repeat(20_000) + "more"
  check(form, name, Tally { names: [name] }, [
    Pin { field: "note", span: Span { start: 0, end: name.size } },
  ])
}

fn main() {
  depots = List.filled_by(100_000, number => ("depot d{number}", number))
  var form = Form.new(Tally {}, "text", set_text)
  form.add(oneline.integer("count", 1, 9), add_value)
  form.add(
    oneline.vocabulary("depot", depots.map(depot => (depot.0[..], depot.1))).preceded_by(["to"]),
    add_value,
  )
  form.add(oneline.integer("tag", 1, 9).preceded_by(["#"]).only_with_cue().repeated(), add_value)

  page = "3 boxes to depot d77777 ".repeat(4_000)
  check(form, "2 to depot d5 {page}", Tally { values: [2, 5], text: page.trim() })
  check(form, "#1 ".repeat(20_000), Tally { values: List.filled(20_000, 1) })
  for text in ["#1a".repeat(300_000), "'a ".repeat(20_000) + "b", ",".repeat(20_000)] {
    check(form, text, Tally { text })
  }

  heart = "❤" + "\u{fe0f}".repeat(300_000)
  check(form, "{heart}'a 1 b'{heart} 2", Tally { values: [2], text: "{heart}a 1 b{heart}" })

  nested = "“a’ ".repeat(200_000) + "1" + "”".repeat(200_000)
  check(form, "“{nested}” 2", Tally { values: [2], text: nested })
  check(form, "“{nested} 2", Tally { text: "{nested} 2" })
  check_text_fields()
  check_negations()
}
