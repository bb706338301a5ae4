// Checks that a read takes about as long with a table of 100,000 customers behind a form's
// functions as with a table of 10. A copy of the table takes time, so this covers memory too.

import oneline { Form, Reading }

type Ids = Map<Text, Int>
data Order { ids: List<Int?> = [], item: Text = "" }

fn customers(count: Size) -> Ids {
  Map.of_pairs(List.filled_by(count, id => ("Customer {id}", id)))
}

fn set_item(edit order: Order, item: Text) { order.item = item }
fn look_up(edit order: Order, name: Text, ids: Ids) { order.ids.push(ids.get(name)) }

fn timed_read(form: Form<Order>, line: Str) -> (List<Reading<Order>>, Duration) {
  start = Clock.monotonic()
  readings = form.read(line)
  (readings, Clock.monotonic() - start)
}

// A busy machine can hold up any one read, so the large form gets several tries.
fn check_alike(small: Form<Order>, large: Form<Order>, line: Str) {
  for _ in 0..10 {
    (expected, usual_time) = timed_read(small, line)
    (readings, time) = timed_read(large, line)
    if readings != expected { panic("the size of the table changed the readings") }
    if time <= usual_time * 3 + 200us { return }
    Log.line("{line.size} bytes took {time}, against {usual_time} with a small table")
  }

  panic("a large table slowed the read")
}

fn customer_form(ids: Ids) -> Form<Order> {
  var form = Form.new(Order {}, "item", set_item)
  form.add(oneline.text_field("customer").preceded_by(["for"]), look_up(_, _, ids))
  form
}

fn main() {
  small = customer_form(customers(10))
  large = customer_form(customers(100_000))
  if large.read("mugs for Customer 7")[0].record != (Order { ids: [7], item: "mugs" }) {
    panic("the customer wasn't found")
  }

  for count in [1, 50] {
    check_alike(small, large, "3 mugs for Customer 7 and her team at work ".repeat(count))
  }
}
