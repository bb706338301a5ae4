// Finds where quotations open and close, and tells their marks from apostrophes and inch marks.

part of words

// Knowing where the last closing single quote is saves a search from each apostrophe.
type Scanner { line: Str, closing_single_quotes: Set<Size>, last_single_quote: Size? }
  claim every at: Size { @closing_single_quotes.has(at) == can_close(@line, at, '\'') }
  claim is_last_closing_single_quote(@line, @last_single_quote)

fn Scanner.new(line: Str) -> Scanner {
  claim result.line == line

  closing = closing_single_quotes(line)
  Scanner { line, closing_single_quotes: Set.of(closing), last_single_quote: closing.max() }
}

// A quotation that isn't closed runs to the end of the line, since it's still being typed.
fn Scanner.quotation_at(self, start: Size) -> Word? {
  claim (result is not none) == can_open(@line, start)
  claim if open_quotation(@line, start) is none and result is some(word) {
    word.span.start == start and word.is_whole(@line)
  }

  mark = try char_at(@line, start)
  if not @opens_quotation(start, mark) { return none }

  proof step_over_character(@line, start)
  inside = start + mark.utf8_size()
  var core = Span { start: inside, end: inside }, end = inside, depth = 1
  while char_at(@line, end) is some(char) {
    invariant core.start == inside and inside <= end and core.end == end and depth >= 1
    invariant if open_quotation(@line, start) is none {
      open_quotation(@line, end) == (mark, depth) and every at in start..end {
        if character(@line, at) is not none { is_quoted_at(@line, at) == (at >= inside) }
      }
    }

    decreases @line.size - end

    proof step_over_character(@line, end)
    if opens_inner_quotation(char, mark) { depth += 1 }
    if @closes_quotation(end, char, mark) { depth -= 1 }
    end += char.utf8_size()
    if depth == 0 { break }
    core.end = end
  }

  proof step_over_character(@line, end)
  Word { span: Span { start, end }, core, is_quoted: true }
}

fn Scanner.opens_quotation(self, at: Size, char: Char) -> Bool {
  claim if character(@line, at) == char { result == can_open(@line, at) }

  if char is not '\'' | '‘' { return opens_double(@line, at, char) }

  // Inside a word, or with nothing to close it, it's an apostrophe.
  not is_alphanumeric_before(@line, at)
    and not is_unit_mark(@line, at)
    and @last_single_quote is some(last)
    and last > at
}

// A straight mark after a number stands for inches.
fn opens_double(line: Str, at: Size, char: Char) -> Bool {
  char is '“' | '„' | '«' or (char == '"' and not is_numeral(char_before(line, at)))
}

// Says whether a single quote stands for feet, as in 6½', or is the second mark of 12''.
fn is_unit_mark(line: Str, at: Size) -> Bool {
  is_numeral(char_before(line, if at > 0 and line[at - 1] == '\'' { at - 1 } else { at }))
}

fn Scanner.closes_quotation(self, at: Size, char: Char, opening_mark: Char) -> Bool {
  claim if character(@line, at) == char { result == can_close(@line, at, opening_mark) }

  match opening_mark {
    '"' | '“' | '„' | '«' => closes_double(char, opening_mark)
    else => @closing_single_quotes.has(at)
  }
}

// Only these marks can be told from the ones that close them, so only these nest.
fn opens_inner_quotation(char: Char, opening_mark: Char) -> Bool {
  char == opening_mark and char is '“' | '„' | '«'
}

table closes_double(char: Char, opening_mark: Char) -> Bool {
  '"' | '"'        => true
  '“' | '„'        => true
  '”' | '“' or '„' => true
  '»' | '«'        => true
  _   | _          => false
}

// Returns where a single quote ends a word, unless that's between a pair of double marks. Those are
// paired first, since a single quote is far likelier to be an apostrophe than they are to be stray.
fn closing_single_quotes(line: Str) -> List<Size> {
  claim every at: Size { result.has(at) == can_close(line, at, '\'') }

  var found = List<Size>(), since_mark = List<Size>(), mark: Char? = none, depth = 0
  for at in 0..line.size {
    invariant open_double_quotation(line, at) == mark.map(opening => (opening, depth))
    invariant every earlier: Size {
      found.has(earlier)
        == (earlier < at
          and ends_word(line, earlier)
          and open_double_quotation(line, earlier) is none)
    }

    invariant every earlier: Size {
      since_mark.has(earlier)
        == (earlier < at and ends_word(line, earlier) and stays_open(line, earlier, at))
    }

    char = char_at(line, at) else continue
    if char is '\'' | '’' and not is_alphanumeric_at(line, at + char.utf8_size()) {
      if mark is none { found.push(at) } else { since_mark.push(at) }
    } else if mark is some(opening) {
      if opens_inner_quotation(char, opening) { depth += 1 }
      if closes_double(char, opening) {
        depth -= 1
        if depth == 0 { mark = none }
        since_mark.clear()
      }
    } else if opens_double(line, at, char) and not is_alone_in_single_quotes(line, at, char) {
      mark = char
      depth = 1
    }
  }

  found + since_mark
}

fn is_alone_in_single_quotes(line: Str, at: Size, char: Char) -> Bool {
  char_before(line, at) is some('\'' | '‘')
    and char_at(line, at + char.utf8_size()) is some('\'' | '’')
}
