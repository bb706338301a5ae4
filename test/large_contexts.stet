// Checks that a read takes about as long with a table of 100,000 customers behind a form's
// functions as with a table of 10. A copy of the table takes time, so this covers memory too.

import oneline { Form, Pin, Reading }
import random

type Ids = Map<Text, Int>
type Usd = Decimal(2)
data Order { ids: List<Int?> = [], item: Text = "" }

fn customers(count: Size) -> Ids {
  Map.of_pairs(List.filled_by(count, id => ("Customer {id}", id)))
}

fn set_item(edit order: Order, item: Text) { order.item = item }
fn look_up(edit order: Order, name: Text, ids: Ids) { order.ids.push(ids.get(name)) }

fn look_up_any<Value: Shown>(edit order: Order, value: Value, ids: Ids) {
  look_up(edit order, "Customer {value}", ids)
}

fn recognize(phrase: Str, ids: Ids) -> Int? { ids.get("Customer {phrase}") }
fn is_unlisted(order: Order, ids: Ids) -> Bool { not ids.has(order.item) }

fn timed_read(form: Form<Order>, line: Str, pins: [Pin]) -> (List<Reading<Order>>, Duration) {
  start = Clock.monotonic()
  readings = form.read(line, pins)
  (readings, Clock.monotonic() - start)
}

// A busy machine can hold up any one read, so the large form gets several tries.
fn check_alike(small: Form<Order>, large: Form<Order>, line: Str, pins: [Pin] = []) {
  for _ in 0..10 {
    (expected, usual_time) = timed_read(small, line, pins)
    (readings, time) = timed_read(large, line, pins)
    if readings != expected { panic("the size of the table changed the readings") }
    if time <= usual_time * 3 + 200us { return }
    Log.line("{line.size} bytes took {time}, against {usual_time} with a small table")
  }

  panic("a large table slowed the read")
}

fn customer_form(ids: Ids) -> Form<Order> {
  var form = Form.new(Order {}, "item", set_item)
  form.add(oneline.text_field("customer").preceded_by(["for"]), look_up(_, _, ids))
  form
}

// Gives the table to every kind of function that a form can hold. Some phrases have two values, and
// some give one value in two ways, so that the form has to tell those apart.
fn full_form(ids: Ids) -> Form<Order> {
  var form = Form.new(Order {}, "item", look_up(_, _, ids))
  size = oneline.vocabulary("size", [("large", 1), ("large", 2), ("#large", 1)]).preceded_by(["#"])
  form.add(size.repeated(), look_up_any<Int>(_, _, ids))
  form.add(oneline.integer("count", 1, 9).followed_by(["x"]), look_up_any<Int>(_, _, ids))
  form.add(oneline.decimal<Usd>("price", 0, 9).preceded_by(["$"]), look_up_any<Usd>(_, _, ids))
  form.add(oneline.recognizer("account", recognize(_, ids)), look_up_any<Int>(_, _, ids))
  form.add(
    oneline.text_field("name").preceded_by(["for", "@"]).followed_by(["said"]),
    look_up(_, _, ids),
  )
  form.add_negations(["not"])
  form.add_rule("rule", is_unlisted(_, ids))
  form.add_preference("preference", is_unlisted(_, ids))
  form
}

fn check_drawn_lines() {
  small = full_form(customers(10))
  large = full_form(customers(100_000))
  words = `large #large 3 3x $2.50 for @Ann said "Bob" not mugs`.words().list()
  var rng = random.new(1)
  for _ in 0..300 {
    line = List.filled_by(1 + rng.below(12), _ => words[rng.below(words.size)]).join(" ")
    check_alike(small, large, line)
    check_alike(small, large, line, [small.read(line)[0].parts[0].pin()])
  }
}

fn check_pasted_page() {
  small = customer_form(customers(10))
  large = customer_form(customers(100_000))
  if large.read("mugs for Customer 7")[0].record != (Order { ids: [7], item: "mugs" }) {
    panic("the customer wasn't found")
  }

  for count in [1, 50] {
    check_alike(small, large, "3 mugs for Customer 7 and her team at work ".repeat(count))
  }
}

fn main() {
  check_drawn_lines()
  check_pasted_page()
}
