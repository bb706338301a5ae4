// Says what the rest of a line can still give a path, so that the search tries the best ones first.

import ./paths { Phrase }
import ./solutions { Puzzle }

// How many phrases a field takes. If neither is set, it takes one or none.
pub data Quota { is_required: Bool = false, is_repeated: Bool = false }

// Whether the chosen phrases fill each required field, and no field twice unless it's repeated.
pub spec fn meet_quotas(phrases: [Phrase], choices: [Size], quotas: [Quota]) -> Bool {
  (every choice in choices { choice < phrases.size }) and every field, quota in quotas {
    (if quota.is_required {
      any choice in choices { phrases[choice].field == field }
    })
      and (quota.is_repeated or every j in 0..choices.size {
        every i in 0..j {
          phrases[choices[i]].field != field or phrases[choices[j]].field != field
        }
      })
  }
}

// All that matters about a path when choosing how it goes on.
pub data State {
  position: Size,
  // The fields that have no value yet and could still get one, in order. A field that takes any
  // number of phrases is never listed.
  unfilled: List<Size>,
}

// Whether this state is right for a path whose phrases have these fields.
pub spec fn State.follows(self, fields: [Size], quotas: [Quota]) -> Bool {
  every field, quota in quotas {
    (if quota.is_required { fields.has(field) or @unfilled.has(field) })
      and not (fields.has(field) and @unfilled.has(field))
      and (quota.is_repeated or every j in 0..fields.size {
        every i in 0..j { fields[i] != field or fields[j] != field }
      })
  }
}

// Upper bounds on the score of the words from some position on.
type Bounds {
  // What they'd score if every field could be repeated.
  any_fields: Int,
  // What the repeated fields would score if they had the words to themselves.
  repeated_fields: Int,
  // The score of each field's best phrase, if it has any.
  best_phrases: List<Int?>,
}

pub type Outlook {
  pub readonly quotas: List<Quota>,
  bounds: List<Bounds>,
  pub readonly puzzle: ProofOnly<Puzzle>,
}
  claim @puzzle.quotas == @quotas and @puzzle.word_count == @bounds.size - 1 and @bounds.size > 0
  // No field is written off while it still has a phrase ahead.
  claim every position, bound in @bounds {
    position == @bounds.size - 1 or bound.knows_of(@puzzle.phrases, position)
  }
  claim every phrase in @puzzle.phrases { phrase.first < @puzzle.word_count }

spec fn Bounds.knows_of(self, phrases: [Phrase], position: Int) -> Bool {
  every phrase in phrases {
    if position <= phrase.first { @has_phrase_for(phrase.field) }
  }
}

spec fn Bounds.has_phrase_for(self, field: Int) -> Bool {
  0 <= field < @best_phrases.size and @best_phrases[field] is not none
}

pub spec fn lists_every_phrase(starting_at: [List<Size>], phrases: [Phrase]) -> Bool {
  every index, phrase in phrases {
    phrase.first < starting_at.size and starting_at[phrase.first].has(index)
  }
}

// `starting_at` has the indexes of the phrases that begin at each word.
pub fn Outlook.new(phrases: [Phrase], starting_at: [List<Size>], quotas: [Quota]) -> Outlook {
  proved require lists_every_phrase(starting_at, phrases)
  claim result.puzzle == Puzzle { phrases, word_count: starting_at.size, quotas }

  nothing = Bounds { any_fields: 0, repeated_fields: 0, best_phrases: quotas.map(_ => none) }
  var bounds = List.filled(starting_at.size + 1, nothing)
  for position, indexes in reverse starting_at {
    var here = copy bounds[position + 1]
    for done, index in indexes {
      invariant here.knows_of(phrases, position + 1)
      invariant every earlier in indexes[..done] {
        earlier < phrases.size and here.has_phrase_for(phrases[earlier].field)
      }

      Phrase { end, field, score, .. } = phrases[index]
      here.any_fields = max(here.any_fields, score + bounds[end].any_fields)
      here.best_phrases[field] = max(score, here.best_phrases[field] else score)
      if quotas[field].is_repeated {
        here.repeated_fields = max(here.repeated_fields, score + bounds[end].repeated_fields)
      }
    }

    bounds[position] = here
  }

  Outlook {
    quotas,
    bounds,
    puzzle: proof_only(Puzzle { phrases, word_count: starting_at.size, quotas }),
  }
}

// Returns the state of the empty path.
pub fn Outlook.start(self) -> State {
  claim result.follows([], @quotas) and result.position == 0
  claim if @puzzle.is_solvable() { @puzzle.can_finish(result) } by {
    solutions.start_can_finish(@puzzle, result)
  }

  var unfilled = List<Size>()
  for field, quota in @quotas {
    if quota.is_required or not quota.is_repeated { unfilled.push(field) }
  }

  State { position: 0, unfilled }
}

// Returns the state after a phrase. It's none if the phrase's field is full, or if a required field
// has then lost its last chance.
pub fn Outlook.after(self, state: State, phrase: Phrase) -> State? {
  claim if result is some(next) { @is_step(state, phrase, next) }
  claim if @puzzle.can_finish_through(state, phrase) { result is not none }

  claim if @puzzle.can_finish_through(state, phrase) and result is some(next) {
    @puzzle.can_finish(next)
  } by {
    if result is some(next) { solutions.way_on_can_finish(@puzzle, state, phrase, next) }
  }

  if not @quotas[phrase.field].is_repeated and not state.unfilled.has(phrase.field) { return none }

  var unfilled = List<Size>()
  for field in state.unfilled {
    if field == phrase.field { continue }
    if @bounds[phrase.end].best_phrases[field] is not none {
      unfilled.push(field)
    } else if @quotas[field].is_required {
      return none
    }
  }

  State { position: phrase.end, unfilled }
}

pub spec fn Outlook.is_step(self, state: State, phrase: Phrase, next: State) -> Bool {
  phrase.field < @quotas.size
    and next.position == phrase.end
    and (@quotas[phrase.field].is_repeated or state.unfilled.has(phrase.field))
    and (every field in next.unfilled { field != phrase.field and state.unfilled.has(field) })
    and every field in state.unfilled {
      if field != phrase.field and field < @quotas.size and @quotas[field].is_required {
        next.unfilled.has(field)
      }
    }
}

// Says whether a path in this state has filled every required field.
pub fn Outlook.is_satisfied(self, state: State) -> Bool {
  state.unfilled.all(field => not @quotas[field].is_required)
}

// Returns at least as much as a path in this state can still score. If it were ever too low, the
// readings would come out of order.
pub fn Outlook.potential(self, state: State) -> Int {
  bounds = @bounds[state.position]
  var each_field_alone = bounds.repeated_fields
  for field in state.unfilled {
    if not @quotas[field].is_repeated and bounds.best_phrases[field] is some(score) and score > 0 {
      each_field_alone += score
    }
  }

  min(bounds.any_fields, each_field_alone)
}
