// Lists the ways to cover a line with phrases, best first.
//
// It's an A* search from the left of the line. Paths that reach the same state have the same ways
// to finish, so only the best of them, the leader, goes on. The others wait until a cover that
// begins with the leader has been returned, since none of their covers can come before that one.
// Nothing is thrown away, so a caller that rejects covers can keep asking for more.

part search_rules

import ./outlook { Outlook, Quota, State, lists_every_phrase, meet_quotas }
import ./paths { Paths, Phrase, is_cover, root }
import ./solutions { Puzzle }

// The indexes of phrases that cover the line from end to end, and their total score.
pub data Cover { choices: List<Size>, score: Int }

pub data OutOfSteps {}

// A path that's yet to be extended. No cover that begins with it scores more than `bound`.
type Entry { path: Size, score: Int, bound: Int }

// The paths that have reached one state.
type Junction { state: State, potential: Int, leader: Entry? = none, waiting: Heap<Entry> = Heap() }

pub type Search {
  pub readonly paths: Paths,
  // The indexes of the phrases that begin at each word.
  pub readonly starting_at: List<List<Size>>,
  pub readonly outlook: Outlook,
  steps_left: Size,
  queue: Heap<Entry> = Heap(),
  junctions: List<Junction>,
  junction_of_state: Map<State, Size>,
  junction_of_path: List<Size>,
}
  claim is_indexed(@paths.phrases, @starting_at)
  claim every state, junction in @junction_of_state {
    junction < @junctions.size and @junctions[junction].state == state
  }
  // Each path's state agrees with the fields that it has filled.
  claim @junction_of_path.size == @paths.count()
  claim every path, junction in @junction_of_path {
    junction < @junctions.size
      and @junctions[junction].state.follows(@paths.fields(path), @outlook.quotas)
  }
  claim @outlook.puzzle.phrases == @paths.phrases
    and @outlook.puzzle.word_count == @starting_at.size
  claim lists_every_phrase(@starting_at, @paths.phrases)
  claim every path, junction in @junction_of_path {
    junction < @junctions.size and @junctions[junction].state.position == @paths.length(path)
  }

// Of two covers with the same score, the first is the one that has the earlier of `phrases` where
// they first differ.
pub fn Search.new(phrases: [Phrase], word_count: Size, quotas: [Quota], max_steps: Size) -> Search {
  claim result.paths.phrases == phrases and result.starting_at.size == word_count
  claim result.outlook.quotas == quotas
  claim if Puzzle { phrases, word_count, quotas }.is_solvable() { result.is_on_course() }

  var starting_at = List.filled(word_count, List<Size>())
  for index, phrase in phrases { starting_at[phrase.first].push(index) }

  outlook = Outlook.new(phrases, starting_at, quotas)
  start = outlook.start()
  var search = Search {
    paths: Paths.new(phrases),
    starting_at,
    junctions: [Junction { state: start, potential: outlook.potential(start) }],
    junction_of_state: Map.of_pairs([(start, Size(0))]),
    junction_of_path: [0],
    outlook,
    steps_left: max_steps,
  }

  search.enqueue(root, 0)
  search
}

// Returns the best cover that hasn't been returned yet.
pub fn Search.next(edit self) -> Cover? fails OutOfSteps {
  claim if succeeds and result is some(cover) {
    is_cover(@paths.phrases, cover.choices, @starting_at.size)
  }

  claim if succeeds and result is some(cover) {
    meet_quotas(@paths.phrases, cover.choices, @outlook.quotas)
  }

  claim @paths.phrases == old @paths.phrases and @starting_at == old @starting_at

  // A new search finds a cover if there is one, unless it runs out of steps.
  claim if (old self).is_on_course() and succeeds { result is not none }

  while @queue.pop((a, b) => is_better(@paths, a, b)) is some(entry) {
    invariant if (old self).is_on_course() { @is_on_course() }

    prove if (old self).is_on_course() { @is_on_course() or @has_clear_way(entry) }
    proof if @state_of(entry.path) is some(state) and @outlook.puzzle.can_finish(state) {
      solutions.has_a_way_on(@outlook.puzzle, state)
    }

    if @paths.end(entry.path) != @starting_at.size {
      @advance(entry)
    } else if @outlook.is_satisfied(@junctions[@junction_of_path[entry.path]].state) {
      choices = @paths.choices(entry.path)
      prove meet_quotas(@paths.phrases, choices, @outlook.quotas)
      @spend(choices.size)
      @release_followers(entry.path)
      return Cover { choices, score: entry.score }
    }
  }

  none
}

fn is_better(paths: Paths, a: Entry, b: Entry) -> Bool {
  if a.bound == b.bound { paths.comes_first(a.path, b.path) } else { a.bound > b.bound }
}

fn Search.advance(edit self, entry: Entry) fails OutOfSteps {
  claim if succeeds and ((old self).is_on_course() or (old self).has_clear_way(entry)) {
    @is_on_course()
  }

  spec before = self
  if @lead_or_wait(entry) {
    @expand(entry)
    prove every other in before.queue.items() {
      if before.has_clear_way(other) { @has_clear_way(other) or before.has_clear_way(entry) }
    }
  }
}

// Returns true if the entry becomes its junction's leader, and otherwise leaves it waiting there.
fn Search.lead_or_wait(edit self, entry: Entry) -> Bool {
  edit junction = @junctions[@junction_of_path[entry.path]]
  if junction.leader is some(leader) and is_better(@paths, leader, entry) {
    junction.waiting.push(entry, (a, b) => is_better(@paths, a, b))
    return false
  }

  junction.leader = entry
  true
}

fn Search.expand(edit self, entry: Entry) fails OutOfSteps {
  claim @grew_from(old self)
  claim if succeeds
      and (old self).state_of(entry.path) is some(state)
      and @outlook.puzzle.can_finish(state) {
    @has_way_past(state.position)
  }

  junction = @junction_of_path[entry.path]
  indexes = copy @starting_at[@paths.end(entry.path)]
  @spend(indexes.size)
  spec from = @junctions[junction].state
  proof if @outlook.puzzle.can_finish(from) { solutions.has_a_way_on(@outlook.puzzle, from) }
  for done, index in indexes {
    invariant @grew_from(old self)
    invariant @has_way_past(from.position) or every earlier in indexes[..done] {
      not @outlook.puzzle.can_finish_through(from, @paths.phrases[earlier])
    }

    phrase = @paths.phrases[index]
    state = @outlook.after(@junctions[junction].state, phrase) else continue
    next_junction = @junction_for(state)
    path = @paths.extend(entry.path, index)
    @junction_of_path.push(next_junction)
    @enqueue(path, entry.score + phrase.score)
  }
}

// Returns the index of a state's junction, which it adds if the state is new.
fn Search.junction_for(edit self, state: State) -> Size {
  claim result < @junctions.size and @junctions[result].state == state
  claim @grew_from(old self)

  junction = @junction_of_state.get_or_insert(state, @junctions.size)
  if junction == @junctions.size {
    @junctions.push(Junction { state, potential: @outlook.potential(state) })
  }

  junction
}

fn Search.enqueue(edit self, path: Size, score: Int) {
  claim every entry in old @queue.items() { @queue.items().has(entry) }
  claim any entry in @queue.items() { entry.path == path }

  junction = @junction_of_path[path]
  entry = Entry { path, score, bound: score + @junctions[junction].potential }
  @queue.push(entry, (a, b) => is_better(@paths, a, b))
}

// Wherever the start of a finished path is the leader, lets the next best path go on.
fn Search.release_followers(edit self, finished: Size) {
  var path = finished
  while path != root {
    edit junction = @junctions[@junction_of_path[path]]
    if junction.leader is some(leader) and leader.path == path {
      junction.leader = none
      if junction.waiting.pop((a, b) => is_better(@paths, a, b)) is some(follower) {
        @queue.push(follower, (a, b) => is_better(@paths, a, b))
      }
    }

    path = @paths.parent(path)
  }
}

fn Search.spend(edit self, steps: Size) fails OutOfSteps {
  @steps_left = Size.of(@steps_left - steps) else fail OutOfSteps {}
}
