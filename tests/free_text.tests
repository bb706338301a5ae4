// The words that no field claims.

import ./forms { orders, shop }
import ./helpers { best, read }

test "words find their fields in any order, and the rest stay in order" {
  expect best(shop(), "large blue gift boxes") == "size=2 color=B text=gift boxes"
  expect best(shop(), "gift blue boxes large") == "color=B size=2 text=gift boxes"
}

test "free text keeps its punctuation, apart from a separator that's left hanging" {
  expect best(shop(), "cups,plates,   and forks; blue, large")
    == "color=B size=2 text=cups,plates, and forks"
  expect best(shop(), "cups , blue") == "color=B text=cups"
  expect best(shop(), "blue cups, ") == "color=B text=cups,"
  expect best(shop(), `"" a ""b ("c")`) == "text=a b (c)"
}

test "the free text keeps the brackets of its own words, and a claimed word takes its own" {
  expect read(orders(), `3 mugs (not blue) for Ann ("VIP") by Friday`)[0]
    == "53 quantity=3|customer=Ann|due=Friday|text=mugs (not blue) (VIP)"
  expect read(orders(), "3 mugs (blue ceramic)")[0] == "20 quantity=3|color=blue|text=mugs ceramic)"
}

test "no separator is left hanging when several fields follow the free text" {
  expect best(shop(), "cups , blue , large") == "color=B size=2 text=cups"
}

test "however the fields after it are set off, the free text is the same" {
  (typed, kept) = each(("a, b", "a, b"), ("a ; b", "a ; b"), (`"a,"`, "a,"), (`a, ","`, "a, ,"))
  gaps: List<Text> = [" ", ",", ", ", " , ", " ; ", ",, ", " ,; , ", `, "" `]
  expect best(shop(), "{typed}{each(gaps)}blue{each(gaps)}large") == "color=B size=2 text={kept}"
}
