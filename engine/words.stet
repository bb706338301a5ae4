// Splits a line into words. A quotation is one word, however many spaces it holds.

part quotations, word_rules

import ./characters {
  char_at, char_before, character, is_alphanumeric_at, is_alphanumeric_before, is_digit, is_numeral,
  previous_character,
}
import ./punctuation { core_of, is_separator }
import ./spans { Span }

pub data Word {
  span: Span,
  // The word without the punctuation or the quotation marks around it.
  core: Span,
  is_quoted: Bool,
}

pub fn Word.plain(line: Str, span: Span) -> Word {
  Word { span, core: core_of(line, span), is_quoted: false }
}

pub fn Word.is_only_separators(self) -> Bool { not @is_quoted and @core.start == @core.end }

pub fn Word.ends_in_separator(self, line: Str) -> Bool { is_separator(Char(line[@span.end - 1])) }

pub fn split(line: Str) -> List<Word> {
  claim are_laid_out(result, line)

  // Nothing is left out but the spaces outside quotations.
  claim hold_text_before(result, line, line.size)

  // The cores of the quoted words are the quoted text, and nothing else.
  claim every word in result { word.marks_quoted_text(line) and word.sheds_only_marks(line) }

  scanner = Scanner.new(line)
  var words = List<Word>(), at = 0
  while char_at(line, at) is some(char) {
    invariant line.is_boundary(at) and (at == line.size or open_quotation(line, at) is none)
    invariant are_in_order(words) and hold_text_before(words, line, at)
    invariant every word in words {
      word.span.end <= at
        and word.is_inside(line)
        and word.marks_quoted_text(line)
        and word.sheds_only_marks(line)
    }

    decreases line.size - at

    proof step_over_character(line, at)
    if char.is_space() {
      at += char.utf8_size()
    } else {
      word = scanner.quotation_at(at) else scanner.plain_word_at(at)
      words.push(word)
      at = word.span.end
    }
  }

  words
}

// A word runs to a space or a quotation, or to just after a separator that isn't inside a number.
fn Scanner.plain_word_at(self, start: Size) -> Word {
  spec starts_word = character(@line, start) is not none
    and open_quotation(@line, start) is none
    and not can_open(@line, start)
  claim if starts_word { result.span.start == start and result.is_whole(@line) }

  var end = start
  while char_at(@line, end) is some(char) {
    invariant if starts_word {
      start <= end
        and @line.is_boundary(end)
        and open_quotation(@line, end) is none
        and every at in start..end { not is_quoted_at(@line, at) }
    }

    decreases @line.size - end

    proof step_over_character(@line, end)
    if end > start and (char.is_space() or @opens_quotation(end, char)) { break }
    ends_word = is_separator(char) and not is_between_digits(@line, end)
    end += char.utf8_size()
    if ends_word { break }
  }

  Word.plain(@line, Span { start, end })
}

fn is_between_digits(line: Str, separator_at: Size) -> Bool {
  is_digit(char_before(line, separator_at)) and is_digit(char_at(line, separator_at + 1))
}
