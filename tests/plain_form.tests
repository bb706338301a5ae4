// A slow, plain version of a form, written from README.md and NOTES.md. It lists every way to spell
// each value and every way to assign the words, and shares no code with the package.

import oneline { Part, Pin, ReadError, Reading, Span }
import ./helpers { Calls }

pub data PlainField {
  name: Text,
  terms: List<(Text, Int)>,
  // It takes the numbers from 1 to this.
  highest: Int,
  leading: List<Text>,
  trailing: List<Text>,
  needs_cue: Bool,
  is_required: Bool,
  is_repeated: Bool,
  weight: i32,
  // A text field has a limit on its words, and makes no use of the terms or numbers above.
  text_limit: Size? = none,
}

// A rule or a preference is named after the start of a setter's call, which it wants or forbids.
pub data Wish { name: Text, is_wanted: Bool, penalty: u32 }

pub fn meets(calls: Calls, wish: Wish) -> Bool {
  calls.any(call => call.starts_with(wish.name)) == wish.is_wanted
}

pub data PlainForm {
  fields: List<PlainField>,
  rules: List<Wish>,
  preferences: List<Wish>,
  negations: List<Text> = [],
}

// A line is built from its words, so nothing has to split it.
pub data Line { text: Text = "", words: List<Span> = [] }

pub fn Line.add(edit self, word: Str) {
  @words.push(Span { start: @text.size, end: @text.size + word.size })
  @text.add("{word} ")
}

// Adds a word with no space before it. Only a quotation and its neighbors can touch like this.
pub fn Line.attach(edit self, word: Str) {
  _ = @text.pop()
  @add(word)
}

fn Line.at(self, span: Span) -> Str { @text[span.start..span.end] }

fn share_a_byte(a: Span, b: Span) -> Bool {
  any at in a.start..a.end { b.start <= at < b.end }
}

fn is_inside(inner: Span, outer: Span) -> Bool {
  every at in inner.start..inner.end { outer.start <= at < outer.end }
}

// One use of some words. `call` is what its setter logs, or none for a word of free text.
data Use { part: Part, call: Text?, score: Int, has_cue: Bool }

// Returns each text that can stand on one side of a value, with the number of cues in it.
fn surroundings(cues: [Text], is_leading: Bool, is_number: Bool) -> List<(Text, Int)> {
  var near: List<(Text, Int)> = [("", 0)]
  for cue in cues {
    if cue == "#" or is_number { near.push((cue, 1)) }
  }

  var all = copy near
  for (text, count) in near {
    for cue in cues {
      all.push((if is_leading { "{cue} {text}" } else { "{text} {cue}" }, count + 1))
      if is_leading { all.push(("{cue} ({text}", count + 1)) }
    }
  }

  all
}

// Returns the same text for all the ways to curl its apostrophes and inch marks.
fn straight(text: Str) -> Text { text.replace("’", "'").replace("‘", "'").replace("”", `"`) }

// Returns how many bytes of `typed` are taken by as many characters as `listed` has.
fn typed_size(typed: Str, listed: Str) -> Int {
  typed.char_list()[..listed.char_count()].sum(char => char.utf8_size())
}

data Spelling { before: Text, term: Text, after: Text, value: Int, cue_count: Int }

fn PlainField.spellings(self) -> Map<Text, List<Spelling>> {
  var all = List<Spelling>()
  for (term, value) in @terms + List.filled_by(@highest, i => ("{i + 1}", i + 1)) {
    is_number = term.to_int() is not none
    for (before, leading_count) in surroundings(@leading, true, is_number) {
      for (after, trailing_count) in surroundings(@trailing, false, is_number) {
        all.push(Spelling { before, term, after, value, cue_count: leading_count + trailing_count })
      }
    }
  }

  all.sort_by(one => (-one.cue_count, one.before.char_count(), one.term.char_count()))
  all.group_by(one => straight("{one.before}{one.term}{one.after}"))
}

fn PlainField.uses_in(self, line: Line) -> List<Use> {
  spellings = @spellings()
  var found = List<Use>()
  for first in 0..line.words.size {
    for last in first..line.words.size {
      span = Span { start: line.words[first].start, end: line.words[last].end }
      opened = line.at(span).trim_prefix("(")
      bare = opened.trim_suffix(",").trim_suffix(")").lower_ascii()
      matching = spellings.get(straight(bare)) else continue
      for Spelling { before, term, value, cue_count, .. } in matching {
        start = span.end - opened.size + typed_size(opened, before)
        end = start + typed_size(line.text[start..], term)
        found.push(Use {
          part: Part { field: @name, span, value: Span { start, end } },
          call: "{@name}={value}",
          score: 10 + 12 * (last - first) + 5 * cue_count + @weight,
          has_cue: cue_count > 0,
        })
      }
    }
  }

  found
}

fn Line.word(self, index: Int) -> Str { @at(@words[index]) }

// One side of a text field's phrase: its outermost word, where the value stops, and its cues.
data Flank { word: Int, edge: Int, cue_words: Int = 0, cue_count: Int = 0 }

fn is_cue(typed: Str, cues: [Text]) -> Bool {
  cues.any(cue => straight(cue) == straight(typed.trim().lower_ascii()))
}

// Adds each way for a cue to stand apart, before one of these flanks.
fn PlainField.cued_before(self, line: Line, near: [Flank]) -> List<Flank> {
  var all = copy near
  for flank in near {
    for word in 0..flank.word {
      typed = line.text[line.words[word].start..line.words[flank.word].start]
      if is_cue(typed.trim_prefix("("), @leading) {
        all.push(flank.with_cue(word, flank.word - word))
      }
    }
  }

  all
}

// Adds each way for a cue to stand apart after a flank, whose own text ends at `end`.
fn PlainField.cued_after(self, line: Line, flank: Flank, end: Int) -> List<Flank> {
  var all: List<Flank> = [flank]
  for word in flank.word + 1..line.words.size {
    typed = line.text[end..line.words[word].end]
    if is_cue(typed.trim_suffix(",").trim_suffix(")"), @trailing) {
      all.push(flank.with_cue(word, word - flank.word))
    }
  }

  all
}

fn Flank.with_cue(self, word: Int, cue_words: Int) -> Flank {
  Flank { word, edge: @edge, cue_words: @cue_words + cue_words, cue_count: @cue_count + 1 }
}

// Of the words that are drawn, only "#a", "a2" and "1b" can have a cue attached, and only "(b)"
// has brackets to lose.
fn PlainField.flanks_of_run(self, line: Line, first: Int, last: Int) -> (List<Flank>, List<Flank>) {
  bracket = if first == last and line.word(first) == "(b)" { 1 } else { 0 }
  start = line.words[first].start + bracket
  var near: List<Flank> = [Flank { word: first, edge: start }]
  if line.word(first) is "#a" | "a2" and is_cue(line.word(first)[..1], @leading) {
    near.push(Flank { word: first, edge: start + 1, cue_count: 1 })
  }

  end = line.words[last].start + line.word(last).trim_suffix(",").size - bracket
  var after = @cued_after(line, Flank { word: last, edge: end }, end)
  if line.word(last) == "1b" and is_cue("b", @trailing) {
    after.append(@cued_after(line, Flank { word: last, edge: end - 1, cue_count: 1 }, end))
  }

  (@cued_before(line, near), after)
}

// Returns the last word of a quotation's closing punctuation, which is only ever drawn touching it.
fn Line.end_of_quotation(self, word: Int, pins: [Pin]) -> Int {
  next = @words.get(word + 1) else return word
  if @at(next) is not ("," | ")") or pins.any(pin => pin.span.start == next.start) { return word }
  @end_of_quotation(word + 1, pins)
}

fn PlainField.flanks_of_quotation(
  self,
  line: Line,
  word: Int,
  pins: [Pin],
) -> (List<Flank>, List<Flank>) {
  Span { start, end } = line.words[word]
  var near: List<Flank> = [Flank { word, edge: start + "«".size }]
  if line.text[..start].ends_with("#") and is_cue("#", @leading) {
    near.push(near[0].with_cue(word - 1, 1))
  }

  var before = @cued_before(line, near)
  if line.text[..start].ends_with("(") {
    bracketed = @cued_before(line, [Flank { ..near[0], word: word - 1 }])
    is_pinned = pins.any(pin => pin.span.start == start - 1)
    before.append(bracketed.filter(flank => is_pinned or flank.cue_count > 0))
  }

  outer = Flank { word: line.end_of_quotation(word, pins), edge: end - "»".size }
  var after = @cued_after(line, outer, end)
  if line.text[end..].starts_with("#") and is_cue("#", @trailing) {
    after.append(@cued_after(line, outer.with_cue(word + 1, 1), end + 1))
  }

  (before, after)
}

// A lone bracket is only ever drawn as a quotation's punctuation, so it has no partner in a name.
fn Line.is_stray(self, word: Int) -> Bool { @word(word) is "(" | ")" | "-" }

fn PlainField.text_uses_in(self, line: Line, limit: Size, pins: [Pin]) -> List<Use> {
  var found = List<Use>()
  for first in 0..line.words.size {
    if line.word(first).starts_with("«") and line.word(first) != "« »" {
      (befores, afters) = @flanks_of_quotation(line, first, pins)
      for before in befores {
        for after in afters { found.push(@text_use(line, before, after, 1)) }
      }
    }

    for last in first..line.words.size {
      run = Span { start: line.words[first].start, end: line.words[last].end }
      if line.at(run).contains("«") or line.word(first) == "," or line.word(last) == "," {
        continue
      }

      is_pinned = pins.any(pin => pin.field == @name and is_inside(run, pin.span))
      has_comma = line.text[run.start..line.words[last].start].contains(",")
      has_stray_end = line.is_stray(first) or line.is_stray(last)
      if not is_pinned and (has_comma or has_stray_end or last - first >= limit) { continue }

      (befores, afters) = @flanks_of_run(line, first, last)
      for before in befores {
        for after in afters { found.push(@text_use(line, before, after, last + 1 - first)) }
      }
    }
  }

  found.sorted_by(one => -one.score)
}

fn PlainField.text_use(self, line: Line, before: Flank, after: Flank, value_words: Int) -> Use {
  span = Span { start: line.words[before.word].start, end: line.words[after.word].end }
  value = Span { start: before.edge, end: after.edge }
  cue_count = before.cue_count + after.cue_count
  Use {
    part: Part { field: @name, span, value },
    call: "{@name}={line.at(value)}",
    score: value_words + 10 * (before.cue_words + after.cue_words) + 5 * cue_count + @weight,
    has_cue: cue_count > 0,
  }
}

// Returns the pins, each widened to whole words.
fn PlainForm.widened(self, line: Line, pins: [Pin]) -> List<Pin> fails ReadError {
  var wide = List<Pin>()
  for index, Pin { field, span } in pins {
    if span.end > line.text.size { fail :bad_pin(index, :outside_line) }
    known = @fields.first_where(one => one.name == field)
    if field != "text" and known is none { fail :bad_pin(index, :unknown_field) }
    touched = line.words.filter(word => share_a_byte(word, span))
    if touched.is_empty() { fail :bad_pin(index, :no_words) }

    pin = Pin { field, span: Span { start: touched[0].start, end: touched[touched.size - 1].end } }
    if known is some(one) and one.text_limit is none and line.at(pin.span).contains("«") {
      fail :bad_pin(index, :quoted)
    }

    for earlier in wide {
      if earlier == pin or (earlier.field == "text" and field == "text") { continue }
      is_full = earlier.field == field and known?.is_repeated == false
      if is_full or share_a_byte(earlier.span, pin.span) { fail :bad_pin(index, :conflict) }
    }

    wide.push(pin)
  }

  wide
}

fn keeps_pin(part: Part, is_repeated: Bool, pin: Pin) -> Bool {
  if not share_a_byte(part.span, pin.span) { return part.field != pin.field or is_repeated }
  if part.field != pin.field { return false }
  part.field == "text" or (is_inside(pin.span, part.span) and is_inside(part.value, pin.span))
}

fn PlainField.cued_uses_in(self, line: Line, pins: [Pin]) -> List<Use> {
  all = match @text_limit {
    some(limit) => @text_uses_in(line, limit, pins)
    none => @uses_in(line)
  }

  all.filter(one => {
    is_pinned = pins.any(pin => share_a_byte(pin.span, one.part.span))
    one.has_cue or is_pinned or not (@needs_cue or @text_limit is not none)
  })
}

// A negation as it was typed, the word after it, and all that it covers.
data Negated { negation: Span, next_word: Span, covered: Span }

fn PlainForm.negated_in(self, line: Line) -> List<Negated> {
  phrases = @fields.map(field => field.cued_uses_in(line, []).map(one => one.part.span))
  var found = List<Negated>()
  for next, next_word in line.words {
    // A lone bracket is only ever drawn touching a quotation.
    start = if line.word(next) == "(" { next_word.end } else { next_word.start }
    var ends = List<Size>()
    for index, field in @fields {
      of_field = phrases[index].filter(span => span.start == start).map(span => span.end).sorted()
      ends.extend(if field.text_limit is none { of_field[..] } else { of_field.first_items(1) })
    }

    end = ends.max() else continue
    for word in line.words[..next] {
      // Of the signs that join a negation to a word, only this one is drawn.
      joined = line.at(word).cut_text("—").1 else line.at(word)
      negation = Span { start: word.end - joined.size, end: next_word.start }
      if is_cue(line.at(negation).trim_prefix("("), @negations) {
        found.push(Negated { negation, next_word, covered: Span { start: word.start, end } })
      }
    }
  }

  found
}

fn Negated.rules_out(self, part: Part, is_text: Bool, line: Line, pins: [Pin]) -> Bool {
  has_both = is_inside(@negation, part.span) and is_inside(@next_word, part.span)
  if has_both and not (is_text and share_a_byte(@negation, part.value)) { return false }
  if pins.any(pin => line.with_closing_punctuation(pin, pins) == part.span) { return false }

  line.words.any(
    word => is_inside(word, part.span)
      and is_inside(word, @covered)
      and not pins.any(pin => is_inside(word, pin.span))
  )
}

// Returns the pin's span, and the punctuation that a quotation in it takes along.
fn Line.with_closing_punctuation(self, pin: Pin, pins: [Pin]) -> Span {
  var span = copy pin.span
  for word, typed in @words {
    if pin.field != "text" and is_inside(typed, span) and @at(typed).starts_with("«") {
      span.end = max(span.end, @words[@end_of_quotation(word, pins)].end)
    }
  }

  span
}

fn PlainForm.uses_in(self, line: Line, pins: [Pin]) -> List<Use> {
  negated = if @negations.is_empty() { [] } else { @negated_in(line) }
  var found = List<Use>()
  for field in @fields {
    is_text = field.text_limit is not none
    negated_last = field.cued_uses_in(line, pins)
      .sorted_by(one => negated.any(stretch => stretch.rules_out(one.part, is_text, line, [])))
    for one in negated_last {
      if negated.any(stretch => stretch.rules_out(one.part, is_text, line, pins)) { continue }
      is_new = not found.any(other => other.part.span == one.part.span and other.call == one.call)
      if is_new and pins.all(pin => keeps_pin(one.part, field.is_repeated, pin)) { found.push(one) }
    }
  }

  for span in line.words {
    mark = if line.at(span).starts_with("«") { "«".size } else { 0 }
    part = Part {
      field: "text",
      span,
      value: Span { start: span.start + mark, end: span.end - mark },
    }

    if pins.all(pin => keeps_pin(part, true, pin)) {
      found.push(Use { part, call: none, score: 0, has_cue: false })
    }
  }

  found
}

// Returns every series of uses that takes each of these words once.
fn assignments(found: [Use], words: [Span]) -> List<List<Use>> {
  last = words.last() else return [[]]
  var all = List<List<Use>>()
  for one in found.filter(one => one.part.span.end == last.end) {
    earlier_words = words.filter(word => word.start < one.part.span.start)
    for earlier in assignments(found, earlier_words) { all.push(earlier + [one]) }
  }

  all
}

fn PlainField.accepts(self, chosen: [Use]) -> Bool {
  count = chosen.count(one => one.part.field == @name)
  (count >= 1 or not @is_required) and (count <= 1 or @is_repeated)
}

fn reading_of(chosen: [Use], line: Line) -> Reading<Calls> {
  parts = chosen.map(one => one.part)
  var calls = chosen.filter_map(one => one.call)
  leftover = parts.filter(part => part.field == "text")
  if leftover.last() is some(last) {
    var text = "", hanging = 0
    for index, Part { span, value, .. } in leftover {
      gap = if index > 0 and leftover[index - 1].span.end < span.start { " " } else { "" }
      text.add("{gap}{line.at(value)}")

      // This counts the bytes of the unquoted commas at the end, and the spaces before them.
      hanging = match line.at(span) {
        "," => hanging + gap.size + 1
        word => if word.ends_with(",") { 1 } else { 0 }
      }
    }

    calls.push("text={text[..text.size - if parts.last() == last { 0 } else { hanging }]}")
  }

  Reading { record: calls, score: chosen.sum(one => one.score), parts }
}

// Returns every reading, in no order. If they all break rules, the failure lists each rule that
// could be named, since several readings may tie for the best.
pub fn PlainForm.read(self, line: Line, pins: [Pin]) -> List<Reading<Calls>> fails ReadError {
  wide = @widened(line, pins)
  found = @uses_in(line, wide)
  for index, pin in wide {
    span = line.with_closing_punctuation(pin, wide)
    if pin.field != "text" and not found.any(one => one.part.span == span) {
      joins_quotation = line.at(pin.span).contains("«") and not line.words.has(pin.span)
      fail :bad_pin(index, if joins_quotation { :quoted } else { :not_a_value })
    }
  }

  for field in @fields {
    if field.is_required and not found.any(one => one.part.field == field.name) {
      fail :missing(field.name)
    }
  }

  all = assignments(found, line.words)
    .filter(chosen => @fields.all(field => field.accepts(chosen)))
    .map(chosen => reading_of(chosen, line))
  top_score = all.map(reading => reading.score).max() else fail :required_fields_overlap
  var allowed = all.filter(reading => @rules.all(rule => meets(reading.record, rule)))
  if allowed.is_empty() {
    names = all
      .filter(reading => reading.score == top_score)
      .map(reading => @rules.filter(rule => not meets(reading.record, rule))[0].name)
    fail :broken_rule(names.join(" "))
  }

  for edit reading in allowed {
    for preference in @preferences.filter(wish => not meets(reading.record, wish)) {
      reading.score -= preference.penalty
      reading.unmet_preferences.push(preference.name)
    }
  }

  allowed
}
