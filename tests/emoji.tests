// An emoji isn't a letter, even if it ends in U+FE0F, which Unicode counts among the accents.

import oneline { integer, text_field }
import unicode
import ./forms { orders }
import ./helpers { add, new_form, read, shown }

test "a single quote opens a quotation after an emoji" {
  expect read(orders(), "mugs ❤️'big blue box'") == ["0 text=mugs ❤️big blue box"]
}

test "a cue that's an emoji can be attached to its value" {
  expect read(orders(), "mugs 🗓️Friday")[0] == "15 due=Friday|text=mugs"
  expect read(orders(), "mugs ☎️Ann")[0] == "6 customer=Ann|text=mugs"
}

test "what's typed after a letter to change its look is still part of it" {
  name = each("Andre\u{301}", "Ann\u{fe0f}")
  expect read(orders(), "{name}'s blue kids' mugs")[0] == "10 color=blue|text={name}'s kids' mugs"
  expect read(orders(), "for\u{301}Ann").size == 1
}

test "a cue doesn't leave the rest of its emoji in a name" {
  var form = new_form()
  add(edit form, text_field("name").preceded_by(["☎", "☎️", "❤️"]))
  expect shown(form.read("☎️Ann")) == ["name=Ann", "text=☎️Ann"]
  expect shown(form.read("❤️\u{200d}🔥Ann")) == ["text=❤️\u{200d}🔥Ann"]
}

// Returns the readings of lines that have this emoji beside quotation marks and as a cue.
fn readings_with(emoji: Str) -> List<Text> {
  var form = new_form()
  add(edit form, integer("count", 7, 7).preceded_by([emoji]).followed_by([emoji]))
  add(edit form, text_field("name").preceded_by([emoji]).followed_by([emoji]))
  ["*'a 7 b'", "a*‘a 7 b’", "'a 7 b'*", "*Ann", "Ann*", "*7", "7*", "* Ann"].flat_map(
    line => form.read(line.replace("*", emoji))
      .map(reading => "{reading.score} {reading.record.join("|").replace(emoji, "*")}")
  )
}

test "every emoji that can end in U+FE0F is read just as one that doesn't" {
  expected = readings_with("📦")
  for symbol in with_property("Emoji").difference(with_property("Emoji_Presentation")) {
    keycap = if symbol.utf8_size() == 1 { "\u{20e3}" } else { "" }
    expect (symbol, readings_with("{symbol}\u{fe0f}{keycap}")) == (symbol, expected)
  }

  for joined in ["🤷\u{200d}♀️", "🏳️\u{200d}🌈", "⭐\u{fe0f}", "❤\u{fe0f}\u{fe0f}", "❤\u{fe0e}"] {
    expect readings_with(joined) == expected
  }
}

fn with_property(name: Str) -> Set<Char> {
  ranges = unicode.property_ranges(name) else panic("Unicode has that property")
  var chars = Set<Char>()
  for range in ranges.chunks(2) {
    for code in range[0]..=range[1] { chars.add(Char.of(u32(code)) else panic("it's a character")) }
  }

  chars
}
