// The terms of the claims on `split`. None of this is compiled.

part of words

// Whether the words are in the order of the line, and none is empty or overlaps another.
pub spec fn are_in_order(words: [Word]) -> Bool {
  every j, word in words {
    word.span.start < word.span.end and every i in 0..j { words[i].span.end <= word.span.start }
  }
}

// Whether none of the words from `first` up to `end` is a quotation.
pub spec fn is_unquoted(words: [Word], first: Int, end: Int) -> Bool {
  every index, word in words {
    if first <= index < end { not word.is_quoted }
  }
}

pub spec fn Word.is_inside(self, line: Str) -> Bool {
  @span.start <= @core.start <= @core.end <= @span.end <= line.size
}

pub spec fn are_laid_out(words: [Word], line: Str) -> Bool {
  are_in_order(words) and every word in words { word.is_inside(line) }
}

// Whether a character other than a space begins at this byte.
pub spec fn is_visible(line: Str, at: Int) -> Bool {
  character(line, at) is some(char) and not char.is_space()
}

// Whether a character that's between quotation marks begins at this byte.
pub spec fn is_quoted_at(line: Str, at: Int) -> Bool {
  character(line, at) is not none
    and open_quotation(line, at) is not none
    and open_quotation(line, at + 1) is not none
}

// The quotation that the characters before this byte leave open, as its opening mark and the number
// of closing marks that it's owed.
spec fn open_quotation(line: Str, at: Int) -> (Char, Int)? {
  if at <= 0 { return none }
  if open_quotation(line, at - 1) is some((mark, owed)) {
    return still_open(mark, owed, character(line, at - 1), can_close(line, at - 1, mark))
  }

  char = character(line, at - 1) else return none
  if can_open(line, at - 1) { (char, 1) } else { none }
}

// Each further copy of “, „ or « is owed a closing mark of its own, and a quotation ends when it's
// owed none.
spec fn still_open(mark: Char, owed: Int, next: Char?, is_closing: Bool) -> (Char, Int)? {
  if is_closing {
    return if owed == 1 { none } else { (mark, owed - 1) }
  }

  (mark, if mark is '“' | '„' | '«' and next == mark { owed + 1 } else { owed })
}

spec fn can_open(line: Str, at: Int) -> Bool {
  opaque

  claim if result { character(line, at) is some(mark) and not mark.is_space() }

  char = character(line, at) else return false
  previous = previous_character(line, at)
  can_open_double(line, at)
    or (char is '\'' | '‘'
      and not is_alphanumeric_before(line, at)
      and not is_numeral(previous)
      and not (line.get(at - 1) == '\'' and is_numeral(previous_character(line, at - 1)))
      and any later in at + 1..line.size { can_close(line, later, '\'') })
}

spec fn can_close(line: Str, at: Int, mark: Char) -> Bool {
  opaque

  claim if result { character(line, at) is not none }

  if mark is '"' | '“' | '„' | '«' { return can_close_double(line, at, mark) }

  // A single quote closes nothing from between a pair of double marks.
  ends_word(line, at)
    and (open_double_quotation(line, at) is none or stays_open(line, at, line.size))
}

spec fn can_open_double(line: Str, at: Int) -> Bool {
  char = character(line, at) else return false
  char is '“' | '„' | '«' or (char == '"' and not is_numeral(previous_character(line, at)))
}

spec fn can_close_double(line: Str, at: Int, mark: Char) -> Bool {
  char = character(line, at) else return false
  (mark, char) is ('"', '"') | ('“', '”') | ('„', '“' | '”') | ('«', '»')
}

// Whether a single quote begins at this byte, and no letter or digit follows it.
spec fn ends_word(line: Str, at: Int) -> Bool {
  char = character(line, at) else return false
  char is '\'' | '’' and not is_alphanumeric_at(line, at + char.utf8_size())
}

// The quotation in double marks that's left open before this byte, if single quotes are only
// allowed to quote a mark that stands alone in them.
spec fn open_double_quotation(line: Str, at: Int) -> (Char, Int)? {
  if at <= 0 { return none }
  if open_double_quotation(line, at - 1) is some((mark, owed)) {
    return still_open(mark, owed, character(line, at - 1), can_close_double(line, at - 1, mark))
  }

  char = character(line, at - 1) else return none
  is_alone = previous_character(line, at - 1) is some('\'' | '‘')
    and character(line, at - 1 + char.utf8_size()) is some('\'' | '’')
  if can_open_double(line, at - 1) and not is_alone { (char, 1) } else { none }
}

// Whether a double mark is open at `start`, and gets none of its closing marks before `end`.
spec fn stays_open(line: Str, start: Int, end: Int) -> Bool {
  every at in start..end {
    open_double_quotation(line, at) is some((mark, _)) and not can_close_double(line, at, mark)
  }
}

spec fn is_last_closing_single_quote(line: Str, found: Size?) -> Bool {
  (if found is some(last) { last < line.size and can_close(line, last, '\'') })
    and every at in 0..line.size {
      if can_close(line, at, '\'') { found is some(last) and at <= last }
    }
}

pub spec fn hold_text_before(words: [Word], line: Str, end: Int) -> Bool {
  every at in 0..end {
    if is_visible(line, at) or is_quoted_at(line, at) {
      any word in words { word.span.has(at) }
    }
  }
}

pub spec fn Word.marks_quoted_text(self, line: Str) -> Bool {
  every at in @span.start..@span.end {
    if character(line, at) is not none { is_quoted_at(line, at) == (@is_quoted and @core.has(at)) }
  }
}

// Whether a quoted word has just its opening mark before its core, and at most a closing one after.
pub spec fn Word.sheds_only_marks(self, line: Str) -> Bool {
  if not @is_quoted { return true }
  mark = character(line, @span.start) else return false
  if not can_open(line, @span.start) or @core.start != @span.start + mark.utf8_size() {
    return false
  }

  closing = character(line, @core.end) else return @span.end == @core.end
  can_close(line, @core.end, mark) and @span.end == @core.end + closing.utf8_size()
}

// Whether a word is rightly marked, and doesn't end partway through a character or a quotation.
spec fn Word.is_whole(self, line: Str) -> Bool {
  @span.start < @span.end
    and @is_inside(line)
    and @marks_quoted_text(line)
    and @sheds_only_marks(line)
    and line.is_boundary(@span.end)
    and (@span.end == line.size or open_quotation(line, @span.end) is none)
}

// The code moves by characters, and the terms above by bytes.
proof fn step_over_character(line: Str, at: Int) {
  require line.is_boundary(at)
  claim at == line.size or character(line, at) is not none
  claim if character(line, at) is some(char) {
    next = at + char.utf8_size()
    line.is_boundary(next)
      and open_quotation(line, next) == open_quotation(line, at + 1)
      and every inner in at + 1..next { character(line, inner) is none }
  }

  if at < line.size {
    utf8_chars_cut(line, at)
    prove character(line, at) is some(char) and char.utf8_size() == utf8_width(line[at])
    width = utf8_width(line[at])
    prove every inner in at + 1..at + width { character(line, inner) is none }
  }
}
