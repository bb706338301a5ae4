// The terms of the search's claims. None of this is compiled.

part of search

spec fn Search.state_of(self, path: Int) -> State? {
  (try @junctions.get(try @junction_of_path.get(path))).state
}

// Whether some queued path can still become a cover, and won't be made to wait for a leader.
pub spec fn Search.is_on_course(self) -> Bool {
  opaque

  any entry in @queue.items() { @has_clear_way(entry) }
}

spec fn Search.has_clear_way(self, entry: Entry) -> Bool {
  @state_of(entry.path) is some(state)
    and @outlook.puzzle.can_finish(state)
    and @is_past_leaders(state.position)
}

spec fn Search.is_past_leaders(self, position: Int) -> Bool {
  every junction in @junctions {
    if junction.leader is not none and @outlook.puzzle.can_finish(junction.state) {
      junction.state.position < position
    }
  }
}

// Whether this is an earlier search with more paths queued, and the same leaders.
spec fn Search.grew_from(self, earlier: Search) -> Bool {
  earlier.junction_of_path.is_prefix_of(@junction_of_path)
    and earlier.junctions.size <= @junctions.size
    and (every index, junction in @junctions {
      if index < earlier.junctions.size {
        identical(junction, earlier.junctions[index])
      } else {
        junction.leader is none
      }
    })
    and every entry in earlier.queue.items() { @queue.items().has(entry) }
}

spec fn Search.has_way_past(self, position: Int) -> Bool {
  any entry in @queue.items() {
    @state_of(entry.path) is some(state)
      and @outlook.puzzle.can_finish(state)
      and state.position > position
  }
}

spec fn is_indexed(phrases: [Phrase], starting_at: [List<Size>]) -> Bool {
  every position, indexes in starting_at {
    every index in indexes { index < phrases.size and phrases[index].first == position }
  }
}
