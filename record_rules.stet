// Says which record goes with a reading's parts, for the claims on `Form.read`.

part of oneline

// Whether the record is what the blank one becomes if each claimed part's value is set, in the
// order of the line, and then the free text is.
spec fn Form.record_matches_parts(self, record: Record, parts: [Part], line: Str) -> Bool {
  opaque

  any fills: List<(fn(edit Record))?> {
    @are_fills_of(fills, parts, line)
      and @built_record(fills, parts, line) is some(built)
      and identical(built, record)
  }
}

spec fn Form.are_fills_of(self, fills: [(fn(edit Record))?], parts: [Part], line: Str) -> Bool {
  fills.size == parts.size
    and every index, part in parts { @is_fill_of(fills[index], part.field, part.value, line) }
}

spec fn Form.is_fill_of(
  self,
  fill: (fn(edit Record))?,
  field: Str,
  value: Span,
  line: Str,
) -> Bool {
  if field == @free_text_field { return fill is none }
  any slot in @slots { slot.shape.name == field and slot.offers(line, value, fill) }
}

spec fn Form.offers_all(self, found: [Candidate<Record>], line: Str) -> Bool {
  every candidate in found {
    @targets.get(candidate.phrase.field) is some(target)
      and @is_fill_of(candidate.fill, target.name, candidate.value, line)
  }
}

spec fn Form.built_record(self, fills: [(fn(edit Record))?], parts: [Part], line: Str) -> Record? {
  record = try after_fills(@blank, fills)
  leftover = parts.filter(part => part.field == @free_text_field)
  if leftover.size == 0 { return record }
  text = joined(line, leftover, parts.last() != leftover.last(), leftover.size)

  // A proof's bytes can be any bytes, and any number of them, but the setter takes a real Text.
  if text.size > Size.max_items() or not is_utf8(text) { return none }
  after_setter<Record, Text>(record, @set_free_text, text)
}

spec fn after_fills<Record: Owned + Copy>(blank: Record, fills: [(fn(edit Record))?]) -> Record? {
  if fills.size == 0 { return blank }
  record = try after_fills(blank, fills[..fills.size - 1])
  if fills[fills.size - 1] is some(fill) { after_fill(record, fill) } else { record }
}

// Only claims call these two, since they can't make a call that edits its argument.
fn after_fill<Record: Owned + Copy>(take record: Record, take fill: fn(edit Record)) -> Record? {
  fill(edit record)
  record
}

fn after_setter<Record: Owned + Copy, Value>(
  take record: Record,
  take set: fn(edit Record, Value),
  value: Value,
) -> Record? {
  set(edit record, value)
  record
}

// The first `count` leftover words in order, with a space between those that were apart.
spec fn joined(line: Str, leftover: [Part], ends_in_field: Bool, count: Int) -> [u8] {
  // Apart from spaces, nothing is added, dropped or moved.
  claim result.filter(byte => byte != ' ') == range_list(0, count)
    .flat_map(index => kept_text(line, leftover, ends_in_field, index).filter(byte => byte != ' '))

  if count <= 0 { return [] }
  earlier = joined(line, leftover, ends_in_field, count - 1)
  word = kept_text(line, leftover, ends_in_field, count - 1)
  if earlier.size > 0 and word.size > 0 and follows_gap(line, leftover, ends_in_field, count - 1) {
    earlier + [' '] + word
  } else {
    earlier + word
  }
}

// A word is kept as it was typed, except that the free text loses the separators at its end if a
// field follows it.
spec fn kept_text(line: Str, leftover: [Part], ends_in_field: Bool, index: Int) -> [u8] {
  opaque

  part = leftover.get(index) else return []
  is_at_end = every later in index + 1..leftover.size {
    trimmed_text(line, leftover[later]).size == 0
  }

  if ends_in_field and is_at_end { trimmed_text(line, part) } else { typed_text(line, part) }
}

spec fn typed_text(line: Str, part: Part) -> [u8] {
  if not part.value.start <= part.value.end <= line.size { return [] }
  line.bytes[part.value.start..part.value.end]
}

spec fn trimmed_text(line: Str, part: Part) -> [u8] {
  typed = typed_text(line, part)
  if part.value == part.span { punctuation.before_separators(typed) } else { typed }
}

// Whether the line has a gap between this word and the last one that gave any text.
spec fn follows_gap(line: Str, leftover: [Part], ends_in_field: Bool, index: Int) -> Bool {
  0 < index < leftover.size
    and (leftover[index - 1].span.end < leftover[index].span.start
      or (kept_text(line, leftover, ends_in_field, index - 1).size == 0
        and follows_gap(line, leftover, ends_in_field, index - 1)))
}

// Whether a slot has the field's shape, and the fills that it gives for a phrase call the field's
// setter with each of that phrase's values.
spec fn is_slot_of<Record: Owned + Copy, Value: Owned + Copy + Equal>(
  slot: Slot<Record>,
  binding: Binding<Record, Value>,
) -> Bool {
  identical(slot.shape, binding.field.shape) and every phrase: Text {
    every word_count: Size {
      if slot.fills_for(phrase, word_count) returns fills {
        set_values(fills, binding, binding.field.values_of(phrase, word_count))
      }
    }
  }
}

spec fn set_values<Record: Owned + Copy, Value: Owned + Copy + Equal>(
  fills: [fn(edit Record)],
  binding: Binding<Record, Value>,
  values: [Value],
) -> Bool {
  fills.size == values.size
    and every index, value in values { identical(fills[index], binding.fill(value)) }
}
