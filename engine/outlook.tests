// Field 0 can have either of two words, and field 1 only the first.
const phrases = [
  Phrase { first: 0, end: 1, field: 0, score: 10 },
  Phrase { first: 0, end: 1, field: 1, score: 7 },
  Phrase { first: 1, end: 2, field: 0, score: 12 },
]

fn outlook_with(first: Quota, second: Quota) -> Outlook {
  Outlook.new(phrases, [[0, 1], [2]], [first, second])
}

test "the potential counts a field once, unless it's repeated" {
  single = outlook_with(Quota {}, Quota {})
  expect single.potential(single.start()) == 19
  repeated = outlook_with(Quota { is_repeated: true }, Quota {})
  expect repeated.potential(repeated.start()) == 22
}

test "a full field takes no more, and one with no phrases left is forgotten" {
  outlook = outlook_with(Quota {}, Quota {})
  state = State { position: 1, unfilled: [] }
  expect outlook.after(outlook.start(), phrases[0]) == state
  expect outlook.after(state, phrases[2]) is none and outlook.potential(state) == 0
}

test "a required field's last chance can't be passed up" {
  outlook = outlook_with(Quota {}, Quota { is_required: true })
  expect not outlook.is_satisfied(outlook.start())
  expect outlook.after(outlook.start(), phrases[0]) is none
  expect outlook.after(outlook.start(), phrases[1]) == State { position: 1, unfilled: [0] }
}
