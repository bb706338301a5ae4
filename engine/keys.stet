import unicode

// Returns what phrases are compared by. It ignores case, the amount of space between words, how an
// accent was typed, and whether an apostrophe or an inch mark was curled.
pub fn key(phrase: Str) -> Text {
  folded = unicode.name_key(unicode.words(phrase).join(" "))
  if not folded.chars.any(char => char is '’' | '‘' | '”') { return folded }
  folded.replace("’", "'").replace("‘", "'").replace("”", `"`)
}
