import oneline { Form, vocabulary }
import ./helpers { Calls, add, best, new_form }

fn colors() -> Form<Calls> {
  var form = new_form()
  add(edit form, vocabulary("color", [("blue", 1), ("red", 2)]).repeated())
  form
}

test "a mark for feet or inches doesn't open a quotation" {
  expect best(colors(), `¾" bolt "big red one" blue`) == `color=1 text=¾" bolt big red one`
  expect best(colors(), "6½' blue 8' pole") == "color=1 text=6½' 8' pole"
  expect best(colors(), "12'' x 8'' blue pan") == "color=1 text=12'' x 8'' pan"
}
