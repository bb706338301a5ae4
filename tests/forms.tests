// The forms that the tests of several subjects use.

import oneline { Form, integer, text_field, vocabulary }
import ./helpers { Calls, add, new_form, words_field }

// Has negations, and each kind of cue.
pub fn orders(needs_customer: Bool = false) -> Form<Calls> {
  var form = new_form()
  form.add_negations(["not", "no", "anything but"])
  add(edit form, integer("quantity", 1, 999))
  add(edit form, words_field("color", ["blue", "red"]))
  add(edit form, words_field("due", ["Friday"]).preceded_by(["by", "due", "🗓️"]))
  add(edit form, words_field("status", ["started", "not started"]).preceded_by(["status"]))
  customer = text_field("customer").preceded_by(["for", "☎️"])
  add(edit form, if needs_customer { customer.required() } else { customer })
  add(edit form, text_field("source").followed_by(["said"]))
  form
}

// Has three vocabularies, two of which compete for "light blue".
pub fn shop() -> Form<Calls> {
  var form = new_form()
  add(edit form, vocabulary("size", [("small", 1), ("large", 2), ("extra large", 3)]))
  add(edit form, vocabulary("weight", [("light", 1), ("heavy", 2)]))
  add(edit form, vocabulary<Text>("color", [("blue", "B"), ("light blue", "LB"), ("écru", "E")]))
  form
}
