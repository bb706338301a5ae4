// Reads a pasted page, a huge word, a deep quotation and a huge vocabulary within the default
// number of steps. It declares no decimal type, so it also shows that the package builds in such a
// program.

import oneline { Form }

data Tally { values: List<Int> = [], text: Text = "" }

fn add_value(edit tally: Tally, value: Int) { tally.values.push(value) }
fn set_text(edit tally: Tally, text: Text) { tally.text = text }

fn check(form: Form<Tally>, line: Str, expected: Tally) {
  if form.read(line)[0].record != expected { panic("the best reading is wrong") }
}

fn main() {
  depots = List.filled_by(100_000, number => ("depot d{number}", number))
  var form = Form.new(Tally {}, "text", set_text)
  form.add(oneline.integer("count", 1, 9), add_value)
  form.add(
    oneline.vocabulary("depot", depots.map(depot => (depot.0[..], depot.1))).preceded_by(["to"]),
    add_value,
  )
  form.add(oneline.integer("tag", 1, 9).preceded_by(["#"]).only_with_cue().repeated(), add_value)

  page = "3 boxes to depot d77777 ".repeat(4_000)
  check(form, "2 to depot d5 {page}", Tally { values: [2, 5], text: page.trim() })
  check(form, "#1 ".repeat(20_000), Tally { values: List.filled(20_000, 1) })
  for text in ["#1a".repeat(300_000), "'a ".repeat(20_000) + "b", ",".repeat(20_000)] {
    check(form, text, Tally { text })
  }

  nested = "“a’ ".repeat(200_000) + "1" + "”".repeat(200_000)
  check(form, "“{nested}” 2", Tally { values: [2], text: nested })
  check(form, "“{nested} 2", Tally { text: "{nested} 2" })
}
