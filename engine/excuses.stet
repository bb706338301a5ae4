// What a pin excuses. A pin says what's meant, so the rules that keep a field from guessing give
// way to it. Pinned words need no cue, may be negated, may be too long for a name, and keep their
// punctuation. What a pin rules out is in pins.stet.

part of candidates

// Says whether a field may take this candidate. It has to keep every pin, and only a pin excuses it
// from having its cues and from heeding the negations.
fn Candidate.is_admitted(
  self,
  shape: Shape,
  negated: Negations,
  line: Str,
  words: [Word],
  anchors: [Anchor],
) -> Bool {
  (@is_cued_enough(shape) or @is_pinned(anchors))
    and @keeps(anchors)
    and (@heeds(negated, shape) or @is_freed_by_pins(shape, negated, line, words, anchors))
}

fn Candidate.is_pinned(self, anchors: [Anchor]) -> Bool {
  anchors.any(anchor => anchor.touches(@phrase))
}

// A pin frees its own words from a negation, but not a cue beside them. A pinned quotation has to
// take its closing punctuation, so that's freed too.
fn Candidate.is_freed_by_pins(
  self,
  shape: Shape,
  negated: Negations,
  line: Str,
  words: [Word],
  anchors: [Anchor],
) -> Bool {
  if not @is_pinned(anchors) { return false }
  if anchors.any(anchor => anchor.is_matched_by(@phrase, line, words)) { return true }
  every word in @phrase.first..@phrase.end {
    negated.allow_word(word, @phrase, @text_value(shape))
      or anchors.any(anchor => anchor.first <= word < anchor.end)
  }
}

// Of candidates with the same words and value, the one with the lowest rank is kept. One that a pin
// has freed from a negation comes last, so that pinning a part doesn't replace it.
fn Candidate.rank_among_repeats(self, negated: Negations, shape: Shape) -> (Bool, Int) {
  (not @heeds(negated, shape), -@phrase.score)
}

// Returns the first and last words of the names that a pin allows. They may run past separators and
// the field's limit, and the pinned words at either end may be cues.
fn Shape.pinned_runs(self, anchor: Anchor, words: [Word]) -> List<(Size, Size)> {
  claim every (first, last) in result { is_unquoted(words, first, last + 1) }

  var runs = List<(Size, Size)>()
  if anchor.has_quotation(words) { return runs }
  for first in anchor.first..min(anchor.first + @leading.reach() + 1, anchor.end) {
    for last in max(anchor.end - 1 - @trailing.reach(), first)..anchor.end {
      runs.push((first, last))
    }
  }

  runs
}

// What becomes of stray punctuation at the ends of a name.
type StrayEnds = trimmed | kept | kept_then_trimmed

// Pinned words keep their punctuation. But the pin may be a whole part that was shown without it,
// and then it mustn't take that reading away.
fn Candidate.stray_ends(
  self,
  shape: Shape,
  line: Str,
  words: [Word],
  anchors: [Anchor],
) -> StrayEnds {
  pin = anchors.first_where(anchor => anchor.touches(@phrase)) else return :trimmed
  could_be_shown = pin.is_matched_by(@phrase, line, words) and @is_cued_enough(shape)
  if could_be_shown { :kept_then_trimmed } else { :kept }
}

// A pin that begins at a word of a quotation's punctuation says where that word goes. So a pinned
// bracket needs no cue to go with its quotation, and closing punctuation can be pinned elsewhere.
fn begins_pin(anchors: [Anchor], word: Size) -> Bool { anchors.any(anchor => anchor.first == word) }
