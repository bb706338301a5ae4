// What a form makes of a line.

part of oneline

pub data Reading<Record> {
  record: Record,
  // Higher is better. It only compares readings of the same line by the same form.
  score: Int,
  // The whole line in order, with a part for each claimed phrase and each word of free text.
  parts: List<Part>,
  // The names of the form's preferences that the record doesn't meet.
  unmet_preferences: List<Text> = [],
}

// A stretch of the line, and the field that it went to.
pub data Part {
  field: Text,
  // The part's words, with their cues, punctuation and quotation marks.
  span: Span,
  // Just the text that gave the value.
  value: Span,
}

// Returns the pin that keeps these words in this field.
pub fn Part.pin(self) -> Pin { Pin { field: @field, span: @span } }

// Returns the stretches of the line behind a field's value, in order.
pub fn Reading.parts_of(self, field: Str) -> List<Part> {
  @parts.filter(part => part.field == field)
}

// Joins the leftover words, with one space between those that didn't touch in the line.
fn free_text(line: Str, leftover: [Part], ends_in_field: Bool) -> Text {
  claim result.bytes == joined(line, leftover, ends_in_field, leftover.size)

  last_with_text = leftover.find_last_where(part => not part.trimmed(line).is_empty()) else 0
  var text = "", owes_space = false
  for index, part in leftover {
    invariant text.bytes == joined(line, leftover, ends_in_field, index)
    invariant owes_space
      == (index > 0
        and kept_text(line, leftover, ends_in_field, index - 1).size == 0
        and follows_gap(line, leftover, ends_in_field, index - 1))

    // In "boxes, blue" the comma only set off what a field has taken.
    is_before_fields = ends_in_field and index >= last_with_text
    word = if is_before_fields { part.trimmed(line) } else { part.value.of(line) }
    prove word.bytes == kept_text(line, leftover, ends_in_field, index)

    if index > 0 and leftover[index - 1].span.end < part.span.start { owes_space = true }
    if word.is_empty() { continue }
    if owes_space and not text.is_empty() { text.add(" ") }
    text.add(word)
    owes_space = false
  }

  text
}

// Returns a leftover word without the separators that end it, unless they're quoted.
fn Part.trimmed(self, line: Str) -> Str {
  claim result.bytes == trimmed_text(line, self)

  is_quoted = @value != @span
  if is_quoted { @value.of(line) } else { punctuation.without_separators(@value.of(line)) }
}
