// Each word has two phrases, whose indexes are twice its position and one more than that.
fn two_way_paths(word_count: Size) -> Paths {
  Paths.new(List.filled_by(2 * word_count, i => Phrase {
    first: i / 2,
    end: i / 2 + 1,
    field: 0,
    score: 0,
  }))
}

test "a path lists its phrases in order" {
  var paths = two_way_paths(2)
  start = paths.extend(root, 1)
  whole = paths.extend(start, 2)
  expect paths.choices(root) == [] and paths.choices(whole) == [1, 2]
  expect paths.end(whole) == 2 and paths.parent(whole) == start
}

test "paths are ordered by their first difference, whatever follows it" {
  shared = each(0..9)
  var paths = two_way_paths(50), fork = root
  for word in 0..shared { fork = paths.extend(fork, 2 * word) }

  var early = paths.extend(fork, 2 * shared), late = paths.extend(fork, 2 * shared + 1)
  for _ in 0..each(0, 1, 2, 6, 33) { early = paths.extend(early, 2 * paths.end(early) + 1) }
  for _ in 0..each(0, 1, 3, 7, 40) { late = paths.extend(late, 2 * paths.end(late)) }
  expect paths.comes_first(early, late) and not paths.comes_first(late, early)
}
