import random

fn all_covers(phrases: [Phrase], word_count: Size, quotas: [Quota]) -> List<Cover> {
  var search = Search.new(phrases, word_count, quotas, 1_000_000), covers = List<Cover>()
  while search.next() is some(cover) { covers.push(cover) }
  covers
}

// The plain version, which builds every series of phrases and sorts those that are covers.
fn plain_covers(phrases: [Phrase], word_count: Size, quotas: [Quota]) -> List<Cover> {
  var unfinished: List<List<Size>> = [[]], covers = List<Cover>()
  while unfinished.pop() is some(choices) {
    end = choices.last().map(last => phrases[last].end) else 0
    for index, phrase in phrases {
      if phrase.first == end { unfinished.push(choices + [index]) }
    }

    var is_cover = end == word_count
    for field, quota in quotas {
      count = choices.count(choice => phrases[choice].field == field)
      if (count == 0 and quota.is_required) or (count > 1 and not quota.is_repeated) {
        is_cover = false
      }
    }

    if is_cover {
      covers.push(Cover { choices, score: choices.sum(i => phrases[i].score) })
    }
  }

  covers.sort_with((a, b) => a.score > b.score or (a.score == b.score and a.choices < b.choices))
  covers
}

test "it lists the same covers as the plain version, in the same order" (seed: u64) {
  var rng = random.new(seed)
  word_count = rng.below(7)
  quotas =
    List.filled_by(4, _ => Quota { is_required: rng.below(6) == 0, is_repeated: rng.below(3) == 0 })
  var phrases = List<Phrase>()
  for first in 0..word_count {
    for _ in 0..rng.below(6) {
      end = min(first + 1 + rng.below(5) / 2, word_count)

      // There are few scores, so that ties are common.
      phrases.push(Phrase { first, end, field: rng.below(4), score: rng.below(5) - 1 })
    }
  }

  rng.shuffle(edit phrases)
  expect all_covers(phrases, word_count, quotas) == plain_covers(phrases, word_count, quotas)
}

test "an empty line has one cover, unless a field is required" {
  expect all_covers([], 0, [Quota {}]) == [Cover { choices: [], score: 0 }]
  expect all_covers([], 0, [Quota { is_required: true }]) == []
}

// Offers each word to every field, of which the last is repeated and scores nothing.
fn crowded_search(word_count: Size, field_count: Size, max_steps: Size) -> Search {
  var phrases = List<Phrase>()
  for first in 0..word_count {
    for field in 0..=field_count {
      score = if field < field_count { 10 } else { 0 }
      phrases.push(Phrase { first, end: first + 1, field, score })
    }
  }

  quotas = List.filled(field_count, Quota {}) + [Quota { is_repeated: true }]
  Search.new(phrases, word_count, quotas, max_steps)
}

test "thirty fields that all want the same thirty words take few steps" {
  var search = crowded_search(30, 30, 2_000)
  expect search.next() == Cover { choices: List.filled_by(30, i => Size(i * 32)), score: 300 }
  for _ in 0..5 { expect search.next()?.score == 300 }
}

test "it stops when its steps run out" {
  var search = crowded_search(30, 30, 100)
  expect search.next() fails OutOfSteps {}
}
