// Assigns the words of a freely ordered line to a record's typed fields.

pub module

part fields, readings

import unicode
import ./engine/candidates { Candidate, Shape, Slot }
import ./engine/numbers
import ./engine/outlook { Quota }
import ./engine/search { Cover, Search }
import ./engine/words { Word }

// A stretch of the line, in bytes. `span.of(line)` returns its text.
pub type Span = words.Span

// A mistake in a form's description.
pub type FormError = duplicate_field(Text) | unusable_phrase(Text) | empty_range(Text)

FormError is Shown {
  fn text(self) -> Text {
    match self {
      :duplicate_field(name) => "the form already has a field called {name}"
      :unusable_phrase(phrase) =>
        "the phrase <{phrase}> can never match, as it's blank or has a quotation"
      :empty_range(name) => "the range of the field {name} has no numbers in it"
    }
  }
}

// Why a line has no readings.
pub type ReadError = | out_of_steps(Size)

ReadError is Shown {
  fn text(self) -> Text {
    match self {
      :out_of_steps(limit) => "ranking the readings takes more than max_steps, which is {limit}"
    }
  }
}

pub type Count = Size where it >= 1

// The fields of a record, and how each is written. Build it once, and read any number of lines.
pub type Form<Record: Owned + Copy> {
  blank: Record,
  free_text_field: Text,
  set_free_text: fn(edit Record, Text),
  slots: List<Slot<Record>> = [],
}

// Each reading starts as a copy of `blank`. If any words are left over, `set_free_text` gets them.
pub fn Form.new(
  take blank: Record,
  free_text_field: Str,
  take set_free_text: fn(edit Record, Text),
) -> Form<Record> {
  Form { blank, free_text_field, set_free_text }
}

// Adds a field, whose values `set` puts in the record. Between readings with the same score, the
// earlier words go to the fields that were added first.
pub fn Form.add<Record: Owned + Copy, Value: Owned + Copy + Equal>(
  edit self,
  take field: Field<Value>,
  take set: fn(edit Record, Value),
) fails FormError {
  if field.mistake is some(mistake) { fail mistake }
  if @field_names().has(field.shape.name) { fail :duplicate_field(field.shape.name) }
  @slots.push(field.into_slot(set))
}

// Returns the best readings of a line, best first. There's always at least one.
//
// Choosing among overlapping phrases can take exponential time, so the search fails after
// `max_steps`, each of which tries one phrase. An ordinary line takes a few hundred.
pub fn Form.read(
  self,
  line: Str,
  max_readings: Count = 5,
  max_steps: Size = 1_000_000,
) -> List<Reading<Record>> fails ReadError {
  line_words = words.split(line)
  found = candidates.find(@slots, line, line_words)
  quotas = @slots.map(slot => slot.shape.quota) + [Quota { is_repeated: true }]

  var covers =
    Search.new(found.map(candidate => candidate.phrase), line_words.size, quotas, max_steps)
  var best = List<Reading<Record>>()
  while best.size < max_readings {
    next = covers.next() catch _ { fail :out_of_steps(max_steps) }
    cover = next else break
    best.push(@reading(line, line_words, found, cover))
  }

  best
}

// The free text comes last, as it does in the numbering of candidates.
fn Form.field_names(self) -> List<Text> { @slots.map(slot => slot.shape.name) + [@free_text_field] }

fn Form.reading(
  self,
  line: Str,
  line_words: [Word],
  found: [Candidate<Record>],
  cover: Cover,
) -> Reading<Record> {
  names = @field_names()
  var reading = Reading { record: @blank, score: cover.score, parts: [] }
  for choice in cover.choices {
    Candidate { phrase, value, fill, .. } = found[choice]
    if fill is some(put_value) { put_value(edit reading.record) }
    span = Span {
      start: line_words[phrase.first].span.start,
      end: line_words[phrase.end - 1].span.end,
    }

    reading.parts.push(Part { field: names[phrase.field], span, value })
  }

  leftover = reading.parts_of(@free_text_field)
  if not leftover.is_empty() {
    @set_free_text(edit reading.record, free_text(line, leftover))
  }

  reading
}
