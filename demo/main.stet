// Reads an order such as "3 large blue boxes by Friday" from its arguments, and shows the best
// readings, with the stretch of the line behind each value.

import oneline { Form, Reading }
import time { Date }
import unicode

type BoxSize = small | large | extra_large
type Color = red | orange | blue | light_blue
type Usd = Decimal(2)

data Order {
  quantity: Int = 1,
  size: BoxSize? = none,
  color: Color? = none,
  due: Date? = none,
  budget: Usd? = none,
  tags: List<Text> = [],
  customer: Text? = none,
  item: Text = "",
}

fn set_quantity(edit order: Order, quantity: Int) { order.quantity = quantity }
fn set_size(edit order: Order, size: BoxSize) { order.size = size }
fn set_color(edit order: Order, color: Color) { order.color = color }
fn set_due(edit order: Order, due: Date) { order.due = due }
fn set_budget(edit order: Order, budget: Usd) { order.budget = budget }
fn add_tag(edit order: Order, tag: Text) { order.tags.push(tag) }
fn set_customer(edit order: Order, customer: Text) { order.customer = customer }
fn set_item(edit order: Order, item: Text) { order.item = item }

fn order_form(today: Date) -> Form<Order> {
  quantity = oneline.integer("quantity", 1, 999).or_vocabulary([("a dozen", 12)]).followed_by(["x"])
  size = oneline.vocabulary<BoxSize>("size", [
    ("small", :small),
    ("large", :large),
    ("extra large", :extra_large),
    ("xl", :extra_large),
  ])
  color = oneline.vocabulary<Color>("color", [
    ("red", :red),
    ("orange", :orange),
    ("blue", :blue),
    ("light blue", :light_blue),
  ])
  due = oneline.recognizer("due", recognize_day(_, today)).preceded_by(["by", "due"])
  budget = oneline.decimal<Usd>("budget", 0, 10_000).preceded_by(["$", "under"]).only_with_cue()
  tags = oneline.recognizer("tags", recognize_tag).preceded_by(["#"]).only_with_cue().repeated()
  customer = oneline.text_field("customer").preceded_by(["for"])

  var form = Form.new(Order {}, "item", set_item)
  form.add(quantity, set_quantity)
  form.add(size, set_size)
  form.add(color, set_color)
  form.add(due, set_due)
  form.add(budget, set_budget)
  form.add(tags, add_tag)
  form.add(customer, set_customer)
  form.add_negations(["not", "no"])

  // The penalty is more than one word scores, so "1 orange" is a fruit and not a color.
  form.add_preference("names an item", names_an_item, penalty: 11)
  form
}

const weekdays = ["monday", "tuesday", "wednesday", "thursday", "friday", "saturday", "sunday"]

// Takes a date such as 2027-03-01, or the name of one of the next seven days.
fn recognize_day(phrase: Str, today: Date) -> Date? {
  index =
    weekdays.find_where(name => name.equals_no_case_ascii(phrase)) else return Date.read(phrase)
  today.plus_days((index - today.weekday()).floor_mod(7) + 1)
}

fn recognize_tag(phrase: Str) -> Text? { unicode.lower(phrase) }

fn names_an_item(order: Order) -> Bool { order.item.char_list().any(unicode.is_letter) }

// Shows the line with a row under it for each part.
fn explain(line: Str, reading: Reading<Order>) -> Text {
  var text = "score {reading.score}: {reading.record}\n  {line}\n"
  for part in reading.parts {
    indent = " ".repeat(unicode.display_width(line[..part.value.start]))
    marks = "^".repeat(unicode.display_width(part.value.of(line)))
    text.add("  {indent}{marks} {part.field}\n")
  }

  text
}

fn main() {
  arguments = Env.args()
  line = if arguments.is_empty() {
    "3 large blue boxes by Friday"
  } else {
    arguments.map(argument => "{argument}").join(" ")
  }

  form = order_form(time.date(Clock.now()))
  for reading in form.read(line, max_readings: 3) { Console.print(explain(line, reading)) }
}
