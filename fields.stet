// Describes the fields of a form.

part of oneline

// The ways to write a value of one field. Start with `vocabulary`, `integer`, `decimal`,
// `recognizer` or `text_field`, and refine it with its methods.
pub type Field<Value: Owned + Copy + Equal> {
  shape: Shape,
  terms: Map<Text, List<Value>> = Map(),
  recognizers: List<Recognizer<Value>> = [],
  // The first mistake in the description. It waits for `Form.add`, so that calls can be chained.
  mistake: FormError? = none,
}

type Recognizer<Value> { max_words: Count, recognize: fn(Str) -> Value? }

// Returns a field that takes these phrases, in any case. A phrase may have several words, and one
// that's listed with several values gives a reading for each.
pub fn vocabulary<Value: Owned + Copy + Equal>(name: Str, terms: [(Str, Value)]) -> Field<Value> {
  Field<Value> { shape: Shape { name } }.or_vocabulary(terms)
}

// Returns a field that takes a whole number from `low` to `high`, such as -3 or 1,200.
pub fn integer(name: Str, low: Int, high: Int) -> Field<Int> {
  var field = recognizer(name, numbers.read_integer(_, low, high))
  if low > high { field.note_mistake(:empty_range(name)) }
  field
}

// Returns a field that takes a decimal from `low` to `high`, if its type can hold it exactly.
pub fn decimal<Value: Decimal>(name: Str, low: Value, high: Value) -> Field<Value> {
  var field = recognizer(name, numbers.read_decimal(_, low, high))
  if low > high { field.note_mistake(:empty_range(name)) }
  field
}

// Returns a field whose values come from a function of yours. It's offered each unquoted phrase of
// up to `max_words` words as it was typed, without its cues or the punctuation around it. A bracket
// stays if its partner is inside the phrase, as in "(555) 123-4567".
pub fn recognizer<Value: Owned + Copy + Equal>(
  name: Str,
  take recognize: fn(Str) -> Value?,
  max_words: Count = 1,
) -> Field<Value> {
  Field<Value> { shape: Shape { name } }.or_recognizer(recognize, max_words)
}

// Returns a field whose value is what was typed, such as a name or a place. It needs a cue or a
// pin, and takes up to `max_words` words, as far as a comma or a semicolon, or one quotation.
pub fn text_field(name: Str, max_words: Count = 8) -> Field<Text> {
  // Its only value for any phrase is that phrase.
  claim result.shape.is_text and every phrase: Text {
    if keys.key(phrase) returns _ {
      every word_count: Size {
        every value in result.values_of(phrase, word_count) { value == phrase }
      }
    }
  }

  // The limit is only in the shape, since pinned words may run past it.
  Field<Text> {
    shape: Shape { name, max_words, is_text: true },
    recognizers: [Recognizer { max_words: Size.max_items(), recognize: as_typed }],
  }
}

fn as_typed(phrase: Str) -> Text? { phrase }

// Adds more phrases, such as "a dozen" for a number.
pub fn Field.or_vocabulary(take self, terms: [(Str, Value)]) -> Field<Value> {
  if @shape.is_text { @note_mistake(:text_field_with_values(@shape.name)) }
  for (phrase, value) in terms {
    phrase_words = words.split(phrase)
    if phrase_words.is_empty()
        or phrase_words[0].is_only_separators()
        or phrase_words.any(word => word.is_quoted) {
      @note_mistake(:unusable_phrase(phrase))
      continue
    }

    last = phrase_words.last_where(word => not word.is_only_separators())
      else panic("its first word has a core")
    listed =
      punctuation.value_of(phrase, phrase_words[0], last, 0, 0) else panic("so it has some text")
    @terms.get_or_insert(keys.key(listed.of(phrase)), []).push_unique(value)
    @shape.max_words = max(@shape.max_words, phrase_words.size)
  }

  self
}

// Adds another recognizer. Where two disagree, as they might about 3/4, each gives a reading.
pub fn Field.or_recognizer(
  take self,
  take recognize: fn(Str) -> Value?,
  max_words: Count = 1,
) -> Field<Value> {
  if @shape.is_text { @note_mistake(:text_field_with_values(@shape.name)) }
  @recognizers.push(Recognizer { max_words, recognize })
  @shape.max_words = max(@shape.max_words, max_words)
  self
}

// Adds cues that may come before a value, as in "by Friday", "due:Friday" and "#home". A cue is
// claimed along with its value, and raises its score.
pub fn Field.preceded_by(take self, cues: [Str]) -> Field<Value> {
  for cue in cues {
    if not @shape.leading.add(cue) { @note_mistake(:unusable_phrase(cue)) }
  }

  self
}

// Adds cues that may come after a value, as in "5 kg" and "5kg".
pub fn Field.followed_by(take self, cues: [Str]) -> Field<Value> {
  for cue in cues {
    if not @shape.trailing.add(cue) { @note_mistake(:unusable_phrase(cue)) }
  }

  self
}

// Makes the field ignore a value that has no cue on either side, unless it's pinned.
pub fn Field.only_with_cue(take self) -> Field<Value> {
  @shape.needs_cue = true
  self
}

// Makes every reading fill the field. A line that can't has no readings.
pub fn Field.required(take self) -> Field<Value> {
  @shape.quota.is_required = true
  self
}

// Lets the field take any number of phrases. Its setter is called for each, in the line's order.
pub fn Field.repeated(take self) -> Field<Value> {
  @shape.quota.is_repeated = true
  self
}

// Adds `points` to the score of each of the field's phrases. One plain word scores 10, or 1 in a
// text field.
pub fn Field.weighted(take self, points: i32) -> Field<Value> {
  @shape.weight = points
  self
}

pub fn Field.name(self) -> Str { @shape.name }

fn Field.note_mistake(edit self, take mistake: FormError) {
  if @mistake is none { @mistake = mistake }
}

fn Field.values_of(self, phrase: Str, word_count: Size) -> List<Value> {
  claim every value in result {
    (@terms.get(keys.key(phrase)) is some(listed) and listed.has(value))
      or any one in @recognizers { one.recognize(phrase) == value }
  }

  var values: List<Value> = @terms.get(keys.key(phrase)) else []
  for Recognizer { max_words, recognize } in @recognizers {
    if word_count <= max_words and recognize(phrase) is some(value) { values.push_unique(value) }
  }

  values
}

fn Field.into_slot<Value: Owned + Copy + Equal, Record: Owned + Copy>(
  take self,
  take set: fn(edit Record, Value),
) -> Slot<Record> {
  setter = Setter { field_name: @shape.name, function: Frozen.of(set) }
  Slot { shape: @shape, fills_for: fills_for(Binding { field: self, setter }, _, _) }
}

type Binding<Record: Owned + Copy, Value: Owned + Copy + Equal> {
  field: Field<Value>,
  setter: Setter<Record, Value>,
}

// A field's setter, whose context may be a large table. Each value that's found in a line holds
// one, and those get copied and compared, so neither may touch the context.
type Setter<Record: Owned + Copy, Value: Owned + Copy + Equal> {
  field_name: Text,
  function: Frozen<fn(edit Record, Value)>,
}

// A form has one setter for each name.
Setter<Record, Value> is Equal {
  fn equals(self, other: Self) -> Bool { @field_name == other.field_name }
}

fn fills_for<Record: Owned + Copy, Value: Owned + Copy + Equal>(
  binding: Binding<Record, Value>,
  phrase: Str,
  word_count: Size,
) -> List<fn(edit Record)> {
  claim set_values(result, binding, binding.field.values_of(phrase, word_count))

  binding.field.values_of(phrase, word_count).map(value => binding.fill(value))
}

fn Binding.fill(self, value: Value) -> fn(edit Record) {
  // It does to any record just what the setter does, given this value.
  claim every record: Record {
    if after_fill(record, result) is some(filled)
        and after_setter(record, @setter.function.value, value) is some(expected) {
      identical(filled, expected)
    }
  }

  set_value(_, @setter, value)
}

fn set_value<Record: Owned + Copy, Value: Owned + Copy + Equal>(
  edit record: Record,
  setter: Setter<Record, Value>,
  value: Value,
) {
  set = setter.function.value
  set(edit record, value)
}
