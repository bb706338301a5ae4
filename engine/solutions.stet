// Says what it means for a line to be solvable, for the claims that the search doesn't give up on
// one that is. None of this is compiled.

import ./outlook { Quota, State }
import ./paths { Phrase }

pub spec data Puzzle { phrases: List<Phrase>, word_count: Int, quotas: List<Quota> }

// Whether these phrases, in any order, hold each word once and meet the quotas. A phrase that's
// listed again, with any score, counts only once.
pub spec fn Puzzle.is_solved_by(self, chosen: [Phrase]) -> Bool {
  (every phrase in chosen {
    @phrases.has(phrase) and phrase.end <= @word_count and phrase.field < @quotas.size
  })
    and (every word in 0..@word_count {
      any phrase in chosen { phrase.holds(word) }
    })
    and (every a in chosen {
      every b in chosen { @can_coexist(a, b) }
    })
    and every field, quota in @quotas {
      if quota.is_required {
        any phrase in chosen { phrase.field == field }
      }
    }
}

pub spec fn Puzzle.can_coexist(self, a: Phrase, b: Phrase) -> Bool {
  if a.end <= b.first or b.end <= a.first {
    a.field != b.field or @is_repeated(a.field)
  } else {
    a.field == b.field and a.first == b.first and a.end == b.end
  }
}

pub spec fn Puzzle.is_repeated(self, field: Int) -> Bool {
  @quotas.get(field) is some(quota) and quota.is_repeated
}

pub spec fn Puzzle.is_solvable(self) -> Bool {
  opaque

  any chosen: List<Phrase> { @is_solved_by(chosen) }
}

// Whether a path in this state could go on with the rest of this solution.
spec fn Puzzle.can_follow(self, state: State, chosen: [Phrase]) -> Bool {
  opaque

  @is_solved_by(chosen)
    and state.position <= @word_count
    and (every phrase in chosen {
      phrase.end <= state.position
        or (state.position <= phrase.first
          and (@is_repeated(phrase.field) or state.unfilled.has(phrase.field)))
    })
    and every field in state.unfilled {
      if @quotas.get(field) is some(quota) and quota.is_required {
        any phrase in chosen { phrase.field == field and state.position <= phrase.first }
      }
    }
}

pub spec fn Puzzle.can_finish(self, state: State) -> Bool {
  opaque

  any chosen: List<Phrase> { @can_follow(state, chosen) }
}

pub spec fn Puzzle.can_finish_through(self, state: State, phrase: Phrase) -> Bool {
  opaque

  phrase.first == state.position
    and any chosen: List<Phrase> { @can_follow(state, chosen) and chosen.has(phrase) }
}

pub spec fn Puzzle.has_phrase_from(self, position: Int, field: Int) -> Bool {
  any phrase in @phrases { phrase.field == field and position <= phrase.first }
}

pub proof fn start_can_finish(puzzle: Puzzle, start: State) {
  require start.position == 0, puzzle.word_count >= 0
  require every field, quota in puzzle.quotas { quota.is_repeated or start.unfilled.has(field) }
  claim if puzzle.is_solvable() { puzzle.can_finish(start) }
}

pub proof fn has_a_way_on(puzzle: Puzzle, state: State) {
  require puzzle.can_finish(state)
  claim if state.position == puzzle.word_count {
    every field in state.unfilled { puzzle.quotas.get(field)?.is_required != true }
  } else {
    any phrase in puzzle.phrases {
      phrase.first == state.position and puzzle.can_finish_through(state, phrase)
    }
  }
}

pub proof fn way_on_can_finish(puzzle: Puzzle, state: State, phrase: Phrase, next: State) {
  require puzzle.can_finish_through(state, phrase), next.position == phrase.end
  require every field in next.unfilled { field != phrase.field and state.unfilled.has(field) }
  require every field in state.unfilled {
    if field != phrase.field and puzzle.has_phrase_from(phrase.end, field) {
      next.unfilled.has(field)
    }
  }

  claim puzzle.can_finish(next)
}
