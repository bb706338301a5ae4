// Which phrases can be listed, and where they match.

import oneline { vocabulary }
import random
import ./forms { shop }
import ./helpers { add, best, new_form, read, shown }
import ./scrawls { scrawl }

test "case, spacing and the punctuation around a phrase don't matter" {
  expect best(shop(), "(EXTRA   Large), E\u{301}cru.") == "size=3 color=E"
}

test "a phrase matches whole words, and doesn't cross punctuation that it lacks" {
  expect best(shop(), "blueberry") == "text=blueberry"
  expect best(shop(), "light, blue") == "weight=1 color=B"

  var form = new_form()
  add(edit form, vocabulary("city", [("St. Louis", 1), ("Washington, D.C.", 2)]).repeated())
  expect best(form, "st. louis, washington, d.c.") == "city=1 city=2"
}

test "a phrase has a reading for each of its different values" {
  var form = new_form()
  add(edit form, vocabulary("person", [("Sam", 1), ("sam", 2), ("SAM", 1)]))
  expect shown(form.read("sam")) == ["person=1", "person=2", "text=sam"]
}

test "a listed phrase loses its outer punctuation" {
  var form = new_form()
  add(edit form, vocabulary("state", [("done", 1), ("done?", 2)]))
  expect read(form, "tax done?")
    == ["10 state=1|text=tax", "10 state=2|text=tax", "0 text=tax done?"]
}

test "a form refuses a name twice, and a phrase that could never match" {
  var form = shop()
  name = each("size", "text")
  expect add(edit form, vocabulary(name, [("a", 1)])) fails :duplicate_field(_)
  expect add(edit form, vocabulary("new", [(" ", 1)])) fails :unusable_phrase(" ")
  expect add(edit form, vocabulary("new", [(",", 1)])) fails :unusable_phrase(",")
  expect add(edit form, vocabulary("new", [(`a "b"`, 1)])) fails :unusable_phrase(_)
  expect best(form, "a") == "text=a"
}

test "a phrase that opens with a separator is refused, since no value can" {
  var form = shop()
  expect add(edit form, vocabulary("mood", [(";)", 1)])) fails :unusable_phrase(";)")
}

test "whether a phrase has a quotation goes by its marks as they're listed" {
  var form = new_form()
  expect add(edit form, vocabulary("genre", [("rock 'n' roll", 1)])) fails :unusable_phrase(_)
  add(edit form, vocabulary("genre", [("rock ’n’ roll", 1)]))
  expect read(form, "rock ’n’ roll")[0] == "34 genre=1"
}

test "separators after a listed phrase don't stop it matching" {
  var form = new_form()
  add(edit form, vocabulary("firm", [("Acme Inc.,;", 1)]))
  expect best(form, "Acme Inc.") == "firm=1"
}

test "a phrase that a form accepts matches when it's typed as it was listed" (seed: u64) {
  var rng = random.new(seed), form = new_form()
  phrase = scrawl(edit rng, 6)
  add(edit form, vocabulary("term", [(phrase, 1)])) catch :unusable_phrase(_) { return }
  expect form.read(phrase)[0].record.has("term=1")
}
