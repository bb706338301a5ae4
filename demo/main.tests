fn january(day: Int) -> Date { Date.of(2027, 1, day) else panic("January has that day") }

// The 6th is a Wednesday.
fn best(line: Str) -> Reading<Order> { order_form(january(6)).read(line)[0] }

test "an order can be typed in any order" {
  line = each("3 large blue boxes by Friday", "friday: boxes, blue, large, 3x")
  expect best(line).record
    == Order { quantity: 3, size: :large, color: :blue, due: january(8), item: "boxes" }
}

test "an order can have a budget, tags and a quoted name" {
  expect best(`a dozen "Red Friday" mugs under $49.90 #Office #gift due:Wednesday`).record
    == Order {
      quantity: 12,
      due: january(13),
      budget: 49.90,
      tags: ["office", "gift"],
      item: "Red Friday mugs",
    }
}

test "an order can have a customer" {
  line = each("3 mugs for Blue Moon Ltd by Friday", `for "Blue Moon Ltd", 3 mugs by Friday`)
  expect best(line).record
    == Order { quantity: 3, due: january(8), customer: "Blue Moon Ltd", item: "mugs" }
}

test "a negated value stays in the item" {
  expect best("3 mugs not blue").record == Order { quantity: 3, item: "mugs not blue" }
  expect best("red mugs no xl not by Friday").record
    == Order { color: :red, item: "mugs no xl not by Friday" }
}

test "an ordinary order takes only a few hundred steps" {
  line = "a dozen extra large light blue gift boxes by Friday under $50 #office #gift"
  expect order_form(january(6)).read(line, max_steps: 300)[0] == best(line)
}

test "orange is a color only if something else is the item" {
  expect best("2 orange").record == Order { quantity: 2, item: "orange" }
  expect best("2 orange hats").record == Order { quantity: 2, color: :orange, item: "hats" }
}

test "each value is marked under the line" {
  line = "thé by Friday"
  expect explain(line, best(line)).lines()[1..]
    == ["  thé by Friday", "  ^^^ item", "         ^^^^^^ due"]
}
