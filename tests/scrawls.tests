// Draws phrases, cues and lines from scraps of punctuation and odd characters, which the plain
// version in plain_form.tests doesn't model.

import oneline { Field, Form }
import random { Rng }
import ./helpers { Calls, add, new_form }

const scraps = "    aa1½ßé\u{301}😀\u{a0},;:=.#!¿…-—()[]'’\"«»"

pub fn scrawl(edit rng: Rng, most: Size) -> Text {
  chars = scraps.char_list()
  List.filled_by(rng.below(most + 1), _ => "{chars[rng.below(chars.size)]}").join("")
}

// Returns a form with just this field, which gets those of the cues that can be used.
pub fn form_with_usable_cues(take field: Field<Text>, leading: Str, trailing: Str) -> Form<Calls> {
  var form = new_form()
  for cued in [
    field.preceded_by([leading]).followed_by([trailing]),
    field.preceded_by([leading]),
    field.followed_by([trailing]),
    field,
  ] {
    add(edit form, cued) catch :unusable_phrase(_) { continue }
    break
  }

  form
}

// Returns a leading cue, a trailing one, and a line that has them both.
pub fn cued_scrawl(edit rng: Rng) -> (Text, Text, Text) {
  leading = scrawl(edit rng, 3)
  trailing = scrawl(edit rng, 3)
  value = if rng.below(3) == 0 { "«{scrawl(edit rng, 3)}»" } else { scrawl(edit rng, 4) }
  around = [scrawl(edit rng, 1), value, scrawl(edit rng, 2)].join("")
  (leading, trailing, scrawl(edit rng, 3) + leading + around + trailing + scrawl(edit rng, 3))
}

pub fn is_opening(char: Char) -> Bool { "([¿¡".contains("{char}") }
pub fn is_closing(char: Char) -> Bool { ")].,;:!?…".contains("{char}") }
