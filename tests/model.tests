// Compares whole readings with a plain model of one form, which shares no code with the package.

import oneline { Form, Pin, Reading, Span, integer, vocabulary }
import random
import ./helpers { Calls, add, new_form }

fn is_allowed(calls: Calls) -> Bool { not (calls.has("count=2") and calls.has("color=1")) }
fn has_text(calls: Calls) -> Bool { calls.any(call => call.starts_with("text=")) }

fn real_form(needs_count: Bool) -> Form<Calls> {
  var form = new_form()
  count = integer("count", 1, 5).preceded_by(["x"])
  add(edit form, if needs_count { count.required() } else { count })
  add(edit form, integer("kg", 1, 9).followed_by(["kg"]).only_with_cue())
  add(edit form, vocabulary("color", [("blue", 1), ("sky blue", 2)]))
  add(edit form, vocabulary("tag", [("sky", 1), ("blue", 2)]).repeated().weighted(-3))
  form.add_rule("allowed", is_allowed)
  form.add_preference("has text", has_text, penalty: 8)
  form
}

// Everything that the form can claim, with its field, value and score.
const meanings: List<(Text, Text, Int, Int)> = [
  ("2", "count", 2, 10),
  ("x2", "count", 2, 15),
  ("x 2", "count", 2, 27),
  ("x x2", "count", 2, 32),
  ("2 kg", "kg", 2, 27),
  ("7 kg", "kg", 7, 27),
  ("blue", "color", 1, 10),
  ("sky blue", "color", 2, 22),
  ("sky", "tag", 1, 7),
  ("blue", "tag", 2, 7),
]

const typed_words: List<Text> = ["2", "7", "x", "x2", "kg", "sky", "blue", "box", `"blue"`]

// `parts` has the field and the text of each part.
data Outcome { score: Int = 0, calls: Calls = [], parts: List<(Text, Text)> = [] }

Outcome is Ordered

fn outcome_of(reading: Reading<Calls>, line: Str) -> Outcome {
  parts = reading.parts.map(part => (part.field, "{part.span.of(line)}"))
  Outcome { score: reading.score, calls: reading.record, parts }
}

fn model_outcomes(words: [Text], needs_count: Bool) -> List<Outcome> {
  // This holds the ways to read each number of words from the start.
  var ways = List.filled(words.size + 1, List<Outcome>())
  ways[0].push(Outcome {})
  for first, word in words {
    for way in copy ways[first] {
      ways[first + 1].push(Outcome { ..way, parts: way.parts + [("text", word)] })
      for end in first + 1..=words.size {
        for (phrase, field, value, score) in meanings {
          is_full = field != "tag" and way.parts.any(part => part.0 == field)
          if is_full or words[first..end].join(" ") != phrase { continue }
          ways[end].push(Outcome {
            score: way.score + score,
            calls: way.calls + ["{field}={value}"],
            parts: way.parts + [(field, phrase)],
          })
        }
      }
    }
  }

  var outcomes = ways[words.size].filter(way => is_allowed(way.calls))
  if needs_count {
    outcomes.retain(way => way.parts.any(part => part.0 == "count"))
  }

  for edit outcome in outcomes {
    leftover = outcome.parts.filter(part => part.0 == "text").map(part => part.1.replace(`"`, ""))
    if leftover.is_empty() {
      outcome.score -= 8
    } else {
      outcome.calls.push("text={leftover.join(" ")}")
    }
  }

  outcomes.sorted()
}

test "the readings are those of the model, best first" (seed: u64, needs_count: Bool) {
  var rng = random.new(seed)
  words = List.filled_by(rng.below(8), _ => typed_words[rng.below(typed_words.size)])
  line = words.join(" ")
  form = real_form(needs_count)
  expected = model_outcomes(words, needs_count)
  if expected.is_empty() {
    expect form.read(line) fails :missing("count")
    return
  }

  readings = form.read(line, max_readings: 100_000)
  expect readings.map(reading => outcome_of(reading, line)).sorted() == expected
  expect readings.map(reading => -reading.score).is_sorted()

  few = 1 + rng.below(4)
  expect form.read(line, max_readings: few) == readings.first_items(few)
}

const scraps: List<Text> = [
  " ", " ", " ", " ", "2", "x", "kg", "sky ", "blue ", "é", ",", ":", "(", "«2 blue»",
]

// These rules are put in terms of bytes, so they don't depend on how the line is split into words.
test "in a messy line, nothing is lost, shared, unquoted or unpinned" (seed: u64) {
  var rng = random.new(seed)
  line = List.filled_by(rng.below(16), _ => scraps[rng.below(scraps.size)]).join("")
  form = real_form(false)
  unpinned = form.read(line, max_readings: 20)

  // Any parts of a reading can be pinned together, since that reading keeps them all.
  pins =
    unpinned[rng.below(unpinned.size)].parts.filter(_ => rng.below(2) == 0).map(part => part.pin())
  pinned = form.read(line, pins, max_readings: 20)
  for reading in pinned {
    expect pins.all(pin => reading.parts_of(pin.field).any(part => part.span.contains(pin.span)))
  }

  for reading in unpinned + pinned {
    expect reading.parts.map(part => part.span.of(line)).join("").replace(" ", "")
      == line.replace(" ", "")
    for part in reading.parts {
      expect part.span.contains(part.value)
      expect part.field == "text" or not part.span.of(line).contains("«")
    }

    text = reading.record.first_where(call => call.starts_with("text=")) else ""
    expect text.count("2 blue") >= line.count("«")
  }
}
