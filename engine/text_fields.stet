// Finds the phrases of a text field, whose value is whatever was typed.

part of candidates

fn Slot.text_candidates(
  self,
  field: Size,
  line: Str,
  words: [Word],
  anchors: [Anchor],
) -> List<Candidate<Record>> {
  claim every candidate in result { @offers(line, candidate.value, candidate.fill) }
  claim every candidate in result { candidate.phrase.field == field }
  claim if are_laid_out(words, line) {
    every candidate in result { candidate.surrounds_value(words) }
  }

  claim every candidate in result { candidate.keeps_quotations_whole(words) }
  claim if are_laid_out(words, line) {
    every candidate in result { candidate.counts_real_cues(@shape, line, words) }
  }

  var runs = @shape.cued_runs(line, words)
  for anchor in anchors {
    if anchor.field == field { runs.append(@shape.pinned_runs(anchor, words)) }
  }

  runs.sort()
  runs.dedup()
  prove every (first, last) in runs { is_unquoted(words, first, last + 1) }

  var found = List<Candidate<Record>>()
  for index, word in words {
    if word.is_quoted {
      found.append(@quotation_candidates(field, line, words, anchors, index))
    }
  }

  of_quotations = punctuation.of_quotations(line, words)
  for (first, last) in runs {
    if words[first].is_only_separators() or words[last].is_only_separators() { continue }
    for candidate in @values_in(field, line, words, first, last) {
      name =
        names.without_stray_ends(line, candidate.value, words[first], words[last], of_quotations)
      found.append(@name_candidates(candidate, name, last + 1 - first, line, words, anchors))
    }
  }

  found
}

// Returns a run of unquoted words as a value, with each choice of its cues. `name` is what's left
// of that value without any stray punctuation at its ends.
fn Slot.name_candidates(
  self,
  run: Candidate<Record>,
  name: Span?,
  word_count: Size,
  line: Str,
  words: [Word],
  anchors: [Anchor],
) -> List<Candidate<Record>> {
  spec is_inside = if name is some(value) {
    run.value.start <= value.start < value.end <= run.value.end
  }

  claim if @offers(line, run.value, run.fill) {
    every candidate in result { @offers(line, candidate.value, candidate.fill) }
  }

  claim every candidate in result { candidate.phrase.field == run.phrase.field }
  claim if is_unquoted(words, run.phrase.first, run.phrase.end) {
    every candidate in result {
      is_unquoted(words, candidate.phrase.first, candidate.phrase.end)
    }
  }

  claim if are_laid_out(words, line)
      and is_inside
      and run.surrounds_value(words)
      and run.counts_real_cues(@shape, line, words) {
    every candidate in result {
      candidate.surrounds_value(words) and candidate.counts_real_cues(@shape, line, words)
    }
  }

  choices = run.cue_choices(@shape, line, words, run.trailing_edge(words))
  if name == run.value { return choices }

  var found = List<Candidate<Record>>()
  for choice in choices {
    found.append(@kept_or_trimmed(choice, name, word_count, line, words, anchors))
  }

  found
}

// Returns what's left of a candidate whose value has stray punctuation around `name`, or has no
// name in it.
fn Slot.kept_or_trimmed(
  self,
  candidate: Candidate<Record>,
  name: Span?,
  word_count: Size,
  line: Str,
  words: [Word],
  anchors: [Anchor],
) -> List<Candidate<Record>> {
  claim every one in result {
    identical(one, candidate)
      or (name == one.value
        and one.phrase == candidate.phrase
        and one.cue_count == candidate.cue_count
        and @offers(line, one.value, one.fill))
  }

  ends = candidate.stray_ends(@shape, line, words, anchors)
  var found = List<Candidate<Record>>()
  if ends is not :trimmed { found.push(candidate) }
  if ends is :kept { return found }

  value = name else return found
  for fill in @fills_for(value.of(line), word_count) {
    proof is_offered_for(self, line, value, word_count, fill)
    found.push(Candidate { ..candidate, value, fill })
  }

  found
}

// Returns the quotation with this index as a value, with each choice of its cues.
fn Slot.quotation_candidates(
  self,
  field: Size,
  line: Str,
  words: [Word],
  anchors: [Anchor],
  index: Size,
) -> List<Candidate<Record>> {
  claim every candidate in result { @offers(line, candidate.value, candidate.fill) }
  claim every candidate in result { candidate.phrase.field == field }
  claim if are_laid_out(words, line) {
    every candidate in result { candidate.surrounds_value(words) }
  }

  claim every candidate in result { candidate.keeps_quotations_whole(words) }
  claim if are_laid_out(words, line) {
    every candidate in result { candidate.counts_real_cues(@shape, line, words) }
  }

  value = words[index].core
  var found = List<Candidate<Record>>()
  if value.of(line).is_blank() { return found }

  // Its closing punctuation goes with it and scores nothing, unless that has a pin of its own.
  closing_end = end_with_closing(line, words, index)
  var end = index + 1
  while end < closing_end and not begins_pin(anchors, end) { end += 1 }

  phrase = Phrase { first: index, end, field, score: @shape.value_score(1) }
  for fill in @fills_for(value.of(line), 1) {
    proof is_offered_for(self, line, value, 1, fill)
    found.append(
      Candidate { phrase, value, fill }.quotation_cue_choices(@shape, line, words, anchors)
    )
  }

  found
}

// Returns a quotation's candidate with each choice of its cues, attached or apart, including none.
fn Candidate.quotation_cue_choices(
  self,
  shape: Shape,
  line: Str,
  words: [Word],
  anchors: [Anchor],
) -> List<Candidate<Record>> {
  claim every candidate in result {
    candidate.value == @value and identical(candidate.fill, @fill)
  }

  claim every candidate in result { candidate.phrase.field == @phrase.field }
  claim if are_laid_out(words, line) and @surrounds_value(words) {
    every candidate in result { candidate.surrounds_value(words) }
  }

  claim if @keeps_quotations_whole(words) {
    every candidate in result { candidate.keeps_quotations_whole(words) }
  }

  claim if are_laid_out(words, line)
      and @surrounds_value(words)
      and @value == words[@phrase.first].core
      and @cue_count == 0 {
    every candidate in result { candidate.counts_real_cues(shape, line, words) }
  }

  index = @phrase.first
  has_punctuation = @phrase.end > index + 1
  attached_after = if has_punctuation {
    []
  } else {
    shape.trailing.lengths_touching(line, words, index)
  }

  // A bracket may open between a cue and the quotation. If it's in the cue's word, the cue is
  // attached. If it's a word of its own, it only comes along with a cue or a pin.
  opening = opening_of(line, words, index)
  var attached_before = shape.leading.lengths_touching(line, words, index)
  if opening is :ends_word(start) {
    attached_before.append(shape.leading.lengths_beside(line, words, index, start))
  }

  befores = or_no_cue(attached_before)
  var found = List<Candidate<Record>>()
  for after in or_no_cue(attached_after) {
    edge = if after > 0 { words[index + after].core.end } else { words[index].span.end }
    for before in befores {
      found.append(@with_cues(shape, before, after).cue_choices(shape, line, words, edge))
    }

    if opening is :own_word {
      bracketed = Candidate { ..self, phrase: Phrase { ..@phrase, first: index - 1 } }
      cued = bracketed.with_cues(shape, 0, after).cue_choices(shape, line, words, edge)
      found.append(
        cued.filter(one => one.phrase.first < index - 1 or begins_pin(anchors, index - 1))
      )
    }
  }

  found
}

// Returns the first and last words of the runs that may have a cue. Any words could be a value, so
// it starts from the cues, or a field with a high limit would copy a long line many times over.
fn Shape.cued_runs(self, line: Str, words: [Word]) -> List<(Size, Size)> {
  claim every (first, last) in result { is_unquoted(words, first, last + 1) }

  var runs = List<(Size, Size)>()
  for index in 0..words.size {
    if @leading.may_flank(line, words, index) {
      for last in index..min(index + @max_words, words.size) {
        if words[last].is_quoted { break }
        runs.push((index, last))
        if words[last].ends_in_separator(line) { break }
      }
    }

    if @trailing.may_flank(line, words, index) {
      for first in reverse max(index + 1 - @max_words, 0)..=index {
        if words[first].is_quoted { break }
        if first < index and words[first].ends_in_separator(line) { break }
        runs.push((first, index))
      }
    }
  }

  runs
}
