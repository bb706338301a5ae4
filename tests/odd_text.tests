// Draws phrases, cues and lines from scraps of punctuation and odd characters, which the plain
// version in plain_form.tests doesn't model.

import oneline { Pin, integer, recognizer, vocabulary }
import random { Rng }
import ./helpers { add, new_form }

const scraps = "    aa1½ßé\u{301}😀\u{a0},;:=.#!¿…()[]'’\"«»"

fn scrawl(edit rng: Rng, most: Size) -> Text {
  chars = scraps.char_list()
  List.filled_by(rng.below(most + 1), _ => "{chars[rng.below(chars.size)]}").join("")
}

fn as_typed(phrase: Str) -> Text? { phrase }

test "in odd text, each value is what its span shows, and can be pinned" (seed: u64) {
  var rng = random.new(seed), form = new_form()
  leading = scrawl(edit rng, 3)
  trailing = scrawl(edit rng, 3)
  field = recognizer("any", as_typed, max_words: 2).repeated()
  add(edit form, field.preceded_by([leading]).followed_by([trailing])) catch :unusable_phrase(_) {
    add(edit form, field)
  }

  line = scrawl(edit rng, 3) + leading + scrawl(edit rng, 6) + trailing + scrawl(edit rng, 3)
  for reading in form.read(line) {
    claimed = reading.parts_of("any")
    expect reading.record[..claimed.size] == claimed.map(part => "any={part.value.of(line)}")
    for part in claimed {
      for span in [part.span, part.value] {
        pinned = form.read(line, [Pin { field: "any", span }])[0]
        expect pinned.parts_of("any").any(other => other.span.contains(part.value))
      }
    }
  }
}

test "a phrase that a form accepts matches when it's typed as it was listed" (seed: u64) {
  var rng = random.new(seed), form = new_form()
  phrase = scrawl(edit rng, 6)
  add(edit form, vocabulary("term", [(phrase, 1)])) catch :unusable_phrase(_) { return }
  expect form.read(phrase)[0].record.has("term=1")
}

test "a cue that a form accepts matches, attached or apart" (seed: u64, is_leading: Bool) {
  var rng = random.new(seed), form = new_form()
  cue = scrawl(edit rng, 4)
  field = integer("n", 7, 7).only_with_cue()
  cued = if is_leading { field.preceded_by([cue]) } else { field.followed_by([cue]) }
  add(edit form, cued) catch :unusable_phrase(_) { return }

  lines = if is_leading { ["{cue}7", "{cue} 7"] } else { ["7{cue}", "7 {cue}"] }
  expect lines.any(line => form.read(line)[0].record.has("n=7"))
}
