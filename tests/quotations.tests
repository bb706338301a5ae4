import oneline { Form, vocabulary }
import random { Rng }
import ./helpers { Calls, add, best, new_form }

fn colors() -> Form<Calls> {
  var form = new_form()
  add(edit form, vocabulary("color", [("blue", 1), ("red", 2)]).repeated())
  form
}

test "a mark for feet or inches doesn't open a quotation" {
  expect best(colors(), `¾" bolt "big red one" blue`) == `color=1 text=¾" bolt big red one`
  expect best(colors(), "6½' blue 8' pole") == "color=1 text=6½' 8' pole"
  expect best(colors(), "12'' x 8'' blue pan") == "color=1 text=12'' x 8'' pan"
}

const numbers: List<Text> = ["7", "2.5", "3/4", "½", "1⅜", "٣", "７"]
const units: List<Text> = ["\"", "'", "''", "”", "’", "’’", "\u{2033}", "\"x8\"", "'2\""]
const double_marks: List<(Text, Text)> = [("\"", "\""), ("“", "”"), ("„", "“"), ("«", "»")]
const single_marks: List<(Text, Text)> = [("'", "'"), ("‘", "’")]

fn pick<T: Owned + Copy>(edit rng: Rng, choices: [T]) -> T { choices[rng.below(choices.size)] }

// The answer is known from how the line was built, and not from any rule about its marks.
test "measurements stay as they were typed, and quotations among them stay quoted" (seed: u64) {
  var rng = random.new(seed), typed = List<Text>(), kept = List<Text>()
  for _ in 0..1 + rng.below(4) {
    if rng.below(3) == 0 {
      (opening, closing) = pick(edit rng, double_marks + single_marks)
      typed.push("{opening}a red one{closing}")
      kept.push("a red one")
    } else {
      measurement = pick(edit rng, numbers) + pick(edit rng, units)
      typed.push(measurement)
      kept.push(measurement)
    }
  }

  typed.insert(rng.below(typed.size + 1), "blue")
  expect best(colors(), typed.join(" ")) == "color=1 text={kept.join(" ")}"
}

test "an apostrophe between double marks doesn't end their quotation" {
  expect best(colors(), `'90s "kids' red toys" blue`) == "color=1 text='90s kids' red toys"
  expect best(colors(), `'the "kids' toys" are red' blue`)
    == `color=1 text=the "kids' toys" are red`
}
