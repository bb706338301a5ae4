// An emoji isn't a letter, even if it ends in U+FE0F, which Unicode counts among the accents.

import oneline { text_field }
import ./helpers { add, new_form, shown }
import ./orders { read }

test "a single quote opens a quotation after an emoji" {
  expect read("mugs ❤️'big blue box'") == ["0 text=mugs ❤️big blue box"]
}

test "a cue that's an emoji can be attached to its value" {
  expect read("mugs 🗓️Friday")[0] == "15 due=Friday|text=mugs"
  expect read("mugs ☎️Ann")[0] == "6 customer=Ann|text=mugs"
}

test "what's typed after a letter to change its look is still part of it" {
  name = each("Andre\u{301}", "Ann\u{fe0f}")
  expect read("{name}'s blue kids' mugs")[0] == "10 color=blue|text={name}'s kids' mugs"
  expect read("for\u{301}Ann").size == 1
}

test "a cue doesn't leave the rest of its emoji in a name" {
  var form = new_form()
  add(edit form, text_field("name").preceded_by(["☎", "☎️", "❤️"]))
  expect shown(form.read("☎️Ann")) == ["name=Ann", "text=☎️Ann"]
  expect shown(form.read("❤️\u{200d}🔥Ann")) == ["text=❤️\u{200d}🔥Ann"]
}
