// Finds the words that negations cover, as in "not light blue", and keeps them from the fields.

part negation_rules

import ./candidates { Candidate, Slot }
import ./characters { char_before }
import ./cues { Cues }
import ./paths { Phrase }
import ./punctuation { is_joining_sign, opening_of }
import ./spans { Span }
import ./words { Word }

// The negations that a form lists. Each is matched like a cue that stands apart before its value.
pub type NegationList { cues: Cues = Cues.new(:leading) }

pub fn NegationList.new() -> NegationList { NegationList {} }

// Returns false for a phrase that could never match, as when it could only be an attached cue.
pub fn NegationList.add(edit self, phrase: Str) -> Bool {
  alone = Cues.of_one(:leading, phrase) else return false
  if not alone.can_match(phrase, :apart) { return false }
  @cues.add_all(alone)
  true
}

// A negation as it's typed in a line. Its own words run from `first` up to `next`. Its span leaves
// out any text that it's joined to, such as the label in "due:not".
pub data Negation { first: Size, next: Size, span: Span }

// The negations that cover each word of a line. It's empty if the line has none.
pub type Negations { covering: List<List<Negation>> = [] }

// Pins play no part here, or pinning "light" to the free text would bring back "blue".
pub fn find<Record>(
  listed: NegationList,
  slots: [Slot<Record>],
  line: Str,
  words: [Word],
) -> Negations {
  claim result.are_complete(listed, slots, line, words)

  typed = listed.negations_in(line, words)
  if typed.is_empty() { return Negations {} }

  ends = phrase_ends(slots, line, words)
  var covering = List.filled(words.size, List<Negation>())
  for done, negation in typed {
    invariant covering.size == words.size and every earlier in typed[..done] {
      every word in earlier.first..ends[earlier.next] {
        if earlier.first < earlier.next < ends[earlier.next] {
          has_negation_over(covering, earlier, word)
        }
      }
    }

    end = ends[negation.next]
    if end == negation.next { continue }

    for word in negation.first..end { covering[word].push(negation) }
  }

  Negations { covering }
}

// Returns each negation in the line that has a word after it.
fn NegationList.negations_in(self, line: Str, words: [Word]) -> List<Negation> {
  claim every next in 0..words.size {
    every first in 0..next { @has_found_negation(result, line, words, first, next) }
  }

  var found = List<Negation>()
  for next in 0..words.size {
    invariant every earlier in 0..next {
      every first in 0..earlier { @has_found_negation(found, line, words, first, earlier) }
    }

    for first in max(next - @cues.max_words, 0)..next {
      invariant every earlier in 0..=next {
        every done in 0..earlier {
          if earlier < next or done < first {
            @has_found_negation(found, line, words, done, earlier)
          }
        }
      }

      span = @negation_span(line, words[first..next]) else continue
      found.push(Negation { first, next, span })
    }
  }

  found
}

// Returns the longest negation that has just these words, apart from any text that it's joined to.
fn NegationList.negation_span(self, line: Str, words: [Word]) -> Span? {
  claim if result is some(span) {
    (span.start == words[0].span.start or words[0].core.start < span.start < words[0].span.end)
      and span.end == words[words.size - 1].span.end
  }

  if words.any(word => word.is_quoted) { return none }

  first = words[0]
  end = words[words.size - 1].span.end
  if @cues.has(line[first.core.start..end]) { return Span { start: first.span.start, end } }

  // Only the end of a long word could be a negation, and trying all of its signs would be slow.
  earliest = max(first.core.start + 1, first.span.end - @cues.max_chars * max_char_size)
  for start in earliest..first.span.end {
    if follows_joining_sign(line, start) and @cues.has(line[start..end]) {
      return Span { start, end }
    }
  }

  none
}

const max_char_size = 4

fn follows_joining_sign(line: Str, at: Size) -> Bool {
  line.is_boundary(at) and char_before(line, at) is some(char) and is_joining_sign(char)
}

// Returns the end of the longest phrase that begins at each word, or that word if none does. A text
// field could run on over any words, so only its shortest phrase counts.
fn phrase_ends<Record>(slots: [Slot<Record>], line: Str, words: [Word]) -> List<Size> {
  claim result.size == words.size and every next, end in result {
    every word in 0..words.size {
      if is_in_reach(slots, line, words, next, word) { next < end and word < end }
    }
  }

  var longest = List<Size>.filled_by(words.size, word => word)
  for field, slot in slots {
    invariant longest.size == words.size and every next, end in longest {
      every word in 0..words.size {
        if any earlier in 0..field { can_reach(slots[earlier], earlier, line, words, next, word) } {
          next < end and word < end
        }
      }
    }

    var cued = slot.candidates(field, line, words, [])
    cued.retain(candidate => candidate.is_cued_enough(slot.shape))
    all = cued.map(candidate => candidate.phrase)
    phrases = if slot.shape.is_text { shortest_at_each_word(all) } else { all }
    spec before = longest
    for done, Phrase { first, end, .. } in phrases {
      invariant longest.size == before.size
        and every word, least in before { least <= longest[word] }
      invariant every phrase in phrases[..done] {
        phrase.first < longest.size and phrase.end <= longest[phrase.first]
      }

      longest[first] = max(longest[first], end)

      // A negation reaches a quotation through its opening punctuation, as in `not ("Ann" said)`.
      if opening_of(line, words, first) is :own_word {
        longest[first - 1] = max(longest[first - 1], end)
      }
    }
  }

  longest
}

fn shortest_at_each_word(phrases: [Phrase]) -> List<Phrase> {
  claim every phrase in phrases {
    any kept in result { kept.first == phrase.first }
  }

  var shortest = Map<Size, Phrase>()
  for done, phrase in phrases {
    invariant every first, kept in shortest { kept.first == first }
    invariant every earlier in phrases[..done] { shortest.has(earlier.first) }

    edit rival = shortest.get_or_insert(phrase.first, phrase)
    if phrase.end < rival.end { rival = phrase }
  }

  prove every phrase in phrases {
    shortest.get(phrase.first) is some(kept) and shortest.values().has(kept)
  }

  shortest.values()
}

// Says whether a field may take this phrase. `text_value` is its value, if that's a text field's.
pub fn Negations.allow(self, phrase: Phrase, text_value: Span?) -> Bool {
  claim if result { @spare(phrase, text_value) }

  @covering.is_empty()
    or every word in phrase.first..phrase.end { @allow_word(word, phrase, text_value) }
}

// Says whether the phrase has the exception from each negation that covers this word of it.
pub fn Negations.allow_word(self, word: Size, phrase: Phrase, text_value: Span?) -> Bool {
  @covering.is_empty() or @covering[word].all(negation => negation.is_part_of(phrase, text_value))
}

// Says whether the phrase gives the negation a meaning of its own, as "not started" and "no 12"
// may. A text field's value doesn't, since any words would do for that.
fn Negation.is_part_of(self, phrase: Phrase, text_value: Span?) -> Bool {
  phrase.first <= @first
    and @next < phrase.end
    and not (text_value is some(value) and value.overlaps(@span))
}
