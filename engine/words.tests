import unicode

// Lists the words' cores, with each quotation in angle brackets.
fn cores(line: Str) -> Text {
  split(line)
    .map(word => if word.is_quoted { "<{word.core.of(line)}>" } else { "{word.core.of(line)}" })
    .join("|")
}

test "words are split at any kind of space" {
  expect cores("") == "" and cores(" \t\n") == ""
  expect cores(" 3  large\u{a0}blue\tboxes ") == "3|large|blue|boxes"
}

test "a separator ends a word, unless it's inside a number" {
  expect cores("red,blue;green") == "red|blue|green"
  expect cores("1,000 3, 4") == "1,000|3|4"
}

test "punctuation around a word is in its span and not in its core" {
  expect cores("(blue), ¿qué? 2.5. #home !1 !!, a.b") == "blue|qué|2.5|#home|!1|!!|a.b"
  expect split(" (é),")
    == [Word { span: Span { start: 1, end: 6 }, core: Span { start: 2, end: 4 }, is_quoted: false }]
}

test "a quotation is one word" {
  quotation = each(`"a, b"`, "“a, b”", "„a, b“", "«a, b»", "'a, b'", "‘a, b’")
  expect cores("x {quotation} y") == "x|<a, b>|y"
  expect cores("note:{quotation}") == "note|<a, b>"
}

test "a quotation can be empty or unfinished, or hold other marks" {
  expect cores(`a "" b`) == "a|<>|b"
  expect cores(`a "blue moon`) == "a|<blue moon>"
  expect cores(`a "`) == "a|<>"
  expect cores(`“a 12" blue pan” b`) == `<a 12" blue pan>|b`
  expect cores("'don't be blue' b") == "<don't be blue>|b"
}

test "inch marks and apostrophes don't quote" {
  expect cores(`12" by 8" pan`) == `12"|by|8"|pan`
  expect cores("Ann's kids' toys") == "Ann's|kids'|toys"
  expect cores("'90s blue isn't in") == "'90s|blue|isn't|in"
}

test "where two kinds of quotation cross, double marks win, and otherwise the first does" {
  expect cores(`"a 'b" c'`) == "<a 'b>|c'"
  expect cores(`'90s "kids' blue toys"`) == "'90s|<kids' blue toys>"
  expect cores("«a “b» c”") == "<a “b>|c”"
}

const alphabet: List<Text> = ["a", "é", "1", " ", "\u{a0}", ",", ".", "(", "\"", "'", "“", "”", "’"]
type Letter = Int where 0 <= it < 13

test "the words hold everything but the spaces, once each" (letters: List<Letter>, tail: Text) {
  line = letters.map(letter => alphabet[letter]).join("") + tail
  var at = 0
  for word in split(line) {
    expect at <= word.span.start <= word.core.start <= word.core.end <= word.span.end
    expect word.span.start < word.span.end and unicode.trim(line[at..word.span.start]) == ""
    expect word.is_quoted or unicode.words(word.span.of(line)).size == 1
    at = word.span.end
  }

  expect unicode.trim(line[at..]) == ""
}
