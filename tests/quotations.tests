// What's quoted, and that it's never interpreted. text_fields.tests has quotations as values.

import oneline { Form, Pin, Span, vocabulary }
import random { Rng }
import ./forms { orders, shop }
import ./helpers { Calls, add, best, new_form, pick, read, shown }

fn colors() -> Form<Calls> {
  var form = new_form()
  add(edit form, vocabulary("color", [("blue", 1), ("red", 2)]).repeated())
  form
}

test "quoted text goes to the free text as it was typed, in every reading" {
  expect shown(shop().read(`"blue  moon," large`))
    == ["size=2 text=blue  moon,", "text=blue  moon, large"]
  expect shown(shop().read(`extra "large`)) == ["text=extra large"]
}

test "a quotation is a word of its own, even if it touches other text" {
  expect read(orders(), `blue"berry" jam`)[0] == "10 color=blue|text=berry jam"
}

test "doubled marks quote nothing" {
  expect best(orders(), `""big blue box""`) == "color=blue text=big box"
}

test "a mark for feet or inches doesn't open a quotation" {
  expect best(colors(), `¾" bolt "big red one" blue`) == `color=1 text=¾" bolt big red one`
  expect best(colors(), "6½' blue 8' pole") == "color=1 text=6½' 8' pole"
  expect best(colors(), "12'' x 8'' blue pan") == "color=1 text=12'' x 8'' pan"
  expect read(orders(), `2"big blue box"`)[0] == `10 color=blue|text=2"big box`
}

const numbers: List<Text> = ["7", "2.5", "3/4", "½", "1⅜", "٣", "７"]
const units: List<Text> = ["\"", "'", "''", "”", "’", "’’", "\u{2033}", "\"x8\"", "'2\""]
const double_marks: List<(Text, Text)> = [("\"", "\""), ("“", "”"), ("„", "“"), ("«", "»")]
const single_marks: List<(Text, Text)> = [("'", "'"), ("‘", "’")]

// The answer is known from how the line was built, and not from any rule about its marks.
test "measurements stay as they were typed, and quotations among them stay quoted" (seed: u64) {
  var rng = random.new(seed), typed = List<Text>(), kept = List<Text>()
  for _ in 0..1 + rng.below(4) {
    if rng.below(3) == 0 {
      (opening, closing) = pick(edit rng, double_marks + single_marks)
      typed.push("{opening}a red one{closing}")
      kept.push("a red one")
    } else {
      measurement = pick(edit rng, numbers) + pick(edit rng, units)
      typed.push(measurement)
      kept.push(measurement)
    }
  }

  typed.insert(rng.below(typed.size + 1), "blue")
  expect best(colors(), typed.join(" ")) == "color=1 text={kept.join(" ")}"
}

test "an apostrophe between double marks doesn't end their quotation" {
  expect best(colors(), `'90s "kids' red toys" blue`) == "color=1 text='90s kids' red toys"
  expect best(colors(), `'the "kids' toys" are red' blue`)
    == `color=1 text=the "kids' toys" are red`
}

const loose_words: List<Text> = [
  "'90s", "‘til", "kids'", "rockin’", "'n'", "Ann's", "6'", "'", "('em)", "a", "red",
]

fn loose_phrase(edit rng: Rng) -> Text {
  List.filled_by(rng.below(4), _ => pick(edit rng, loose_words)).join(" ")
}

test "what's between double marks is one piece of free text, whatever the apostrophes" (seed: u64) {
  var rng = random.new(seed), line = loose_phrase(edit rng), quoted = List<Span>()
  for _ in 0..1 + rng.below(3) {
    (opening, closing) = pick(edit rng, double_marks)
    line.add(" {opening}")
    start = line.size
    line.add("{loose_phrase(edit rng)} red {loose_phrase(edit rng)}")
    quoted.push(Span { start, end: line.size })
    line.add("{closing} {loose_phrase(edit rng)}")
  }

  for reading in colors().read(line) {
    for span in quoted {
      expect reading.parts_of("text").any(part => part.value.contains(span))
    }
  }
}

test "single quotes can quote a double mark, and leave the rest of the line alone" {
  mark = each(double_marks.flat_map(marks => [marks.0, marks.1]))
  (opening, closing) = each(single_marks)
  expect best(colors(), "{opening}a red {mark} one{closing} blue")
    == "color=1 text=a red {mark} one"

  (left, right) = each(double_marks)
  expect best(colors(), "{opening}{mark}{closing} {left}a red one{right} blue")
    == "color=1 text={mark} a red one"
}

test "a quotation inside a quotation doesn't end it" {
  line = "“the “big” blue box” red"
  expect shown(orders().read(line))
    == ["color=red text=the “big” blue box", "text=the “big” blue box red"]
  pin = Pin { field: "color", span: Span { start: 17, end: 21 } }
  expect orders().read(line, [pin]) fails :bad_pin(0, :quoted)
  expect best(orders(), "«the «big» blue box» red") == "color=red text=the «big» blue box"
  expect best(orders(), "„the „big“ blue box“ red") == "color=red text=the „big“ blue box"
}

test "with too few closing marks, a quotation runs to the end of the line" {
  expect shown(orders().read("“the “big” blue box red")) == ["text=the “big” blue box red"]
}

test "a quotation with no copy of its opening mark inside ends at its first closing mark" {
  expect best(orders(), "“a” blue “b”") == "color=blue text=a b"
  expect best(orders(), "“a 12” blue pan”") == "color=blue text=a 12 pan”"
  expect best(orders(), "“a «b „c” blue") == "color=blue text=a «b „c"
  expect best(orders(), "‘a ‘b’ blue c’") == "color=blue text=a ‘b c’"
}

test "an apostrophe doesn't end a quotation that holds another" {
  expect best(orders(), "'80s “the “big” kids' blue box” red")
    == "color=red text='80s the “big” kids' blue box"
  expect shown(orders().read("'80s “the kids' “big” blue box"))
    == ["text='80s the kids' “big” blue box"]
}

// A mark that can be nested, the marks that close it, and those that are plain text inside it.
data Nesting { opening: Text, closings: List<Text>, others: List<Text> }

const nestings: List<Nesting> = [
  Nesting { opening: "“", closings: ["”"], others: ["„", "«", "»", "\""] },
  Nesting { opening: "„", closings: ["“", "”"], others: ["«", "»", "\""] },
  Nesting { opening: "«", closings: ["»"], others: ["“", "„", "”", "\""] },
]

// Returns text that holds whole quotations of this kind, up to `depth` deep.
fn nested_text(edit rng: Rng, nesting: Nesting, depth: Size) -> Text {
  var text = ""
  for _ in 0..rng.below(5) {
    if depth > 0 and rng.below(2) == 0 {
      inner = nested_text(edit rng, nesting, depth - 1)
      text.add(nesting.opening + inner + pick(edit rng, nesting.closings))
    } else {
      text.add(pick(edit rng, loose_words + nesting.others + [" red "]))
    }

    if rng.below(2) == 0 { text.add(" ") }
  }

  text
}

test "a quotation keeps all that it holds, to any depth, and nothing after it" (seed: u64) {
  var rng = random.new(seed), typed = List<Text>(), kept = List<Text>()
  if rng.below(2) == 0 {
    typed.push("'90s")
    kept.push("'90s")
  }

  for _ in 0..1 + rng.below(2) {
    nesting = pick(edit rng, nestings)
    inside = "{nested_text(edit rng, nesting, 4)} red"
    typed.push(nesting.opening + inside + pick(edit rng, nesting.closings))
    kept.push(inside)
  }

  text = kept.join(" ")
  expect shown(colors().read("{typed.join(" ")} blue"))
    == ["color=1 text={text}", "text={text} blue"]
}

test "a quotation that's short of any number of closing marks keeps the rest of the line" (
  seed: u64,
) {
  var rng = random.new(seed)
  nesting = pick(edit rng, nestings)
  inside = List
    .filled_by(1 + rng.below(3), _ => "{nested_text(edit rng, nesting, 3)} red ")
    .join(nesting.opening)
  expect shown(colors().read("blue {nesting.opening}{inside}"))
    == ["color=1 text={inside}", "text=blue {inside}"]
}
