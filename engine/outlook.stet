// Says what the rest of a line can still give a path, so that the search tries the best ones first.

import ./paths { Phrase }

// How many phrases a field takes. If neither is set, it takes one or none.
pub data Quota { is_required: Bool = false, is_repeated: Bool = false }

// Whether the chosen phrases fill each required field, and no field twice unless it's repeated.
pub spec fn meet_quotas(phrases: [Phrase], choices: [Size], quotas: [Quota]) -> Bool {
  (every choice in choices { choice < phrases.size }) and every field, quota in quotas {
    (if quota.is_required {
      any choice in choices { phrases[choice].field == field }
    })
      and (quota.is_repeated or every j in 0..choices.size {
        every i in 0..j {
          phrases[choices[i]].field != field or phrases[choices[j]].field != field
        }
      })
  }
}

// All that matters about a path when choosing how it goes on.
pub data State {
  position: Size,
  // The fields that have no value yet and could still get one, in order. A field that takes any
  // number of phrases is never listed.
  unfilled: List<Size>,
}

// Whether this state is right for a path whose phrases have these fields.
pub spec fn State.follows(self, fields: [Size], quotas: [Quota]) -> Bool {
  every field, quota in quotas {
    (if quota.is_required { fields.has(field) or @unfilled.has(field) })
      and not (fields.has(field) and @unfilled.has(field))
      and (quota.is_repeated or every j in 0..fields.size {
        every i in 0..j { fields[i] != field or fields[j] != field }
      })
  }
}

// Upper bounds on the score of the words from some position on.
type Bounds {
  // What they'd score if every field could be repeated.
  any_fields: Int,
  // What the repeated fields would score if they had the words to themselves.
  repeated_fields: Int,
  // The score of each field's best phrase, if it has any.
  best_phrases: List<Int?>,
}

pub type Outlook { pub readonly quotas: List<Quota>, bounds: List<Bounds> }

// `starting_at` has the indexes of the phrases that begin at each word.
pub fn Outlook.new(phrases: [Phrase], starting_at: [List<Size>], quotas: [Quota]) -> Outlook {
  claim result.quotas == quotas

  nothing = Bounds { any_fields: 0, repeated_fields: 0, best_phrases: quotas.map(_ => none) }
  var bounds = List.filled(starting_at.size + 1, nothing)
  for position, indexes in reverse starting_at {
    var here = copy bounds[position + 1]
    for index in indexes {
      Phrase { end, field, score, .. } = phrases[index]
      here.any_fields = max(here.any_fields, score + bounds[end].any_fields)
      here.best_phrases[field] = max(score, here.best_phrases[field] else score)
      if quotas[field].is_repeated {
        here.repeated_fields = max(here.repeated_fields, score + bounds[end].repeated_fields)
      }
    }

    bounds[position] = here
  }

  Outlook { quotas, bounds }
}

// Returns the state of the empty path.
pub fn Outlook.start(self) -> State {
  claim result.follows([], @quotas)

  var unfilled = List<Size>()
  for field, quota in @quotas {
    if quota.is_required or not quota.is_repeated { unfilled.push(field) }
  }

  State { position: 0, unfilled }
}

// Returns the state after a phrase. It's none if the phrase's field is full, or if a required field
// has then lost its last chance.
pub fn Outlook.after(self, state: State, phrase: Phrase) -> State? {
  claim if result is some(next) { @is_step(state, phrase, next) }

  if not @quotas[phrase.field].is_repeated and not state.unfilled.has(phrase.field) { return none }

  var unfilled = List<Size>()
  for field in state.unfilled {
    if field == phrase.field { continue }
    if @bounds[phrase.end].best_phrases[field] is not none {
      unfilled.push(field)
    } else if @quotas[field].is_required {
      return none
    }
  }

  State { position: phrase.end, unfilled }
}

pub spec fn Outlook.is_step(self, state: State, phrase: Phrase, next: State) -> Bool {
  phrase.field < @quotas.size
    and (@quotas[phrase.field].is_repeated or state.unfilled.has(phrase.field))
    and (every field in next.unfilled { field != phrase.field and state.unfilled.has(field) })
    and every field in state.unfilled {
      if field != phrase.field and field < @quotas.size and @quotas[field].is_required {
        next.unfilled.has(field)
      }
    }
}

// Says whether a path in this state has filled every required field.
pub fn Outlook.is_satisfied(self, state: State) -> Bool {
  state.unfilled.all(field => not @quotas[field].is_required)
}

// Returns at least as much as a path in this state can still score. If it were ever too low, the
// readings would come out of order.
pub fn Outlook.potential(self, state: State) -> Int {
  bounds = @bounds[state.position]
  var each_field_alone = bounds.repeated_fields
  for field in state.unfilled {
    if not @quotas[field].is_repeated and bounds.best_phrases[field] is some(score) and score > 0 {
      each_field_alone += score
    }
  }

  min(bounds.any_fields, each_field_alone)
}
