// A negation may touch the text before it, as in "due:not Friday".

import oneline { text_field }
import ./forms { orders }
import ./helpers { add, best, read, read_pinned }

test "a negation counts right after a label's sign, an opening bracket or a long dash" {
  line = each(
    "mugs due:not Friday",
    "mugs due=not Friday",
    "mugs(not blue)",
    "mugs[no blue]",
    "mugs—not blue",
    "mugs –NOT: blue",
    "mugs color:anything but red",
  )
  expect read(orders(), line) == ["0 text={line}"]
}

test "nothing else joins a negation to the text before it" {
  expect read(orders(), "forget-me-not blue mugs")[0] == "10 color=blue|text=forget-me-not mugs"
  expect read(orders(), "mugs:knot blue")[0] == "10 color=blue|text=mugs:knot"
  expect read(orders(), `"mugs:not" blue`)[0] == "10 color=blue|text=mugs:not"
}

test "a joined negation covers its whole word, but not the word before that" {
  expect read(orders(), "for Ann Lee(not blue)")
    == ["16 customer=Ann|text=Lee(not blue)", "0 text=for Ann Lee(not blue)"]
  expect read(orders(), "for Ann: not blue")[0] == "16 customer=Ann|text=not blue"
}

test "a joined negation with no phrase right after it is an ordinary word" {
  expect read(orders(), "mugs(not many) blue")[0] == "10 color=blue|text=mugs(not many)"
}

test "a phrase may have both a joined negation and the word after it" {
  expect read(orders(), "mugs status:not started")
    == ["27 status=not started|text=mugs", "0 text=mugs status:not started"]
}

test "a joined negation earns the exception in a text field's cue, but not in its value" {
  var form = orders()
  add(edit form, text_field("picky").followed_by(["(no red)"]))
  expect best(form, "Ann(no red)") == "picky=Ann"
  expect read(orders(), "for:not blue") == ["0 text=for:not blue"]
}

test "a pin beats a joined negation" {
  expect read_pinned(orders(), "mugs due:not Friday", "Friday", "due")
    == ["10 due=Friday|text=mugs due:not"]
}
