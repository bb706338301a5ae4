# Notes

## Rules that must always hold
1. No word that I type is used by two fields.
2. What I type is kept as I typed it. The free text has every word that no field claims, in my order, and a text field has exactly what's at its value's span. A quotation goes whole to one of those, and is never interpreted, even if it holds a curled quotation of its own.
3. Each value points at the stretch of my line that it came from.
4. A phrase that I pinned to a field is in that field in every reading.
5. The readings come best first, and none that was left out is better than one that I was shown.
6. No reading breaks a constraint of the form.
7. Whether my keyboard curls an apostrophe or an inch mark never changes which phrase or cue an unquoted word matches.
8. A text field takes nothing unless I gave its cue or pinned the words.
9. A name that's picked for me never begins or ends with stray punctuation.
10. A value that I negated is never picked for me.
11. A larger table behind a field, or behind the free text, costs a reading no more than the lookups in it.

## Other rules

### Quotations
- Inside a quotation that `“`, `„` or `«` opened, each further copy of that mark needs a closing mark of its own, to any depth. So `“the “big” blue box”` is one quotation, and keeps its inner marks. Otherwise a quotation ends at its first closing mark.
- A quotation is never a cue, and a pin that would put it in a field that interprets its words is refused.
- A quotation in double marks that's short of a closing mark runs to the end of the line, and a text field can still take it. There are no escapes, so a mark is quoted by using another kind.
- A `"`, `'` or `''` just after a number, even one such as `½`, marks feet or inches. It never opens a quotation, so `2"big blue box"` needs a space after the 2.
- A single quote opens a quotation if it has no letter or number before it, and a later one has none after it.
- A quotation is a word of its own even if it touches other text, so `blue"berry"` has a color.
- Where quotations cross, a pair of double marks wins over single quotes, as in `'90s "kids' blue toys"`. That holds up to its last closing mark even if it's short of one, as in `'90s “kids' “big” blue toys`. A mark that's alone in single quotes, as in `'"'`, pairs with nothing, unless it's inside double marks. Between two kinds of double mark, the first wins.
- A double mark that's left unclosed stops any other kind from pairing after it. So in `'90s “the “big” "kids' red toys"` the two apostrophes pair up, and `red` is interpreted.

### Phrases, numbers and cues
- Words are split at spaces, and after a comma or semicolon that isn't between digits. So text without spaces, such as Chinese, isn't split.
- A value loses the punctuation around it, so a recognizer sees `5 p.m.` as `5 p.m`. But it keeps a bracket whose partner, of either kind, is inside it, as in `f(x)` and `(555) 123-4567`.
- In matching, `'`, `’` and `‘` are the same, and so are `"` and `”`, so listing both `men’s` and `men's` makes one phrase. Recognizers get the marks as they were typed.
- Matching ignores how an accent was typed, but `cafe` isn't `café`. An emoji with U+FE0F isn't the one without it, so the cue `☎` doesn't match in `☎️Ann`.
- An emoji isn't a letter or a number, beside a single quote or at the edge of a cue, even if it's `ℹ️` or `1️⃣`. An accent is part of the letter that it follows.
- A vocabulary's phrase or a cue doesn't cross punctuation that it lacks: `light, blue` isn't `light blue`. But a value may open with a bracket after its cue, as in `by (Friday)` and `due:(Friday)`.
- A cue can be attached to its value if a symbol of the cue touches the value, or a letter of it touches a digit. Each side can have one attached cue and one that stands apart, as in `under $5`.
- Whether a listed phrase or cue has a quotation, and so is refused, goes by its marks as they're listed. So `rock 'n' roll` is refused, and `rock ’n’ roll` isn't.
- Numbers use a point for decimals and commas for thousands. `1,5` and `2e4` aren't numbers, and words such as `three` need a vocabulary.

### Readings and the free text
- A phrase with two values gives two readings, and so does a name with two possible lengths. Two readings can have the same record, if they took its values from different words.
- In a tie, the reading that scored more before its preferences' penalties comes first. After that, the first part in which they differ decides, in favor of the field that was added first.
- The free text has one space wherever its words were apart. It drops the commas and semicolons at its end if the line ends in claimed words.
- If no word is left over, the free text's setter isn't called. A lone comma counts as a word, so for `blue , large` it gets an empty text.

### Text fields
- A name has to be next to its cue, so `for - Ann` has none. Likewise `not - Ann said` negates nothing, just as `not - blue` doesn't.
- A word that's only dashes (`-–—`), round or square brackets and the marks `.,;:!?…` is stray at a name's end, but not inside it, as in `Ann - Sales`. The end keeps just those brackets that enclose other words of the name, with a partner of their own kind. So `Ann ( Sales ).` gives `Ann ( Sales )`, `Ann (?)` gives `Ann`, and `( )` isn't a name.
- A quotation's punctuation is any run of `([¿¡` that touches its start, or of `)].,;:!?…` that touches its end. It's stray in a name, so `for Ann ("urgent")` gives `Ann`. If it's in the name's own word, it goes with the part but not the value. So `mugs for Ann("urgent")` leaves `mugs urgent)`, and `"Ann".com said` gives `com`.
- A text field's quotation may be of any length, but not blank, and scores as one word. Its closing punctuation goes into the part's span and scores nothing, even if it was pinned alone. It leaves any that's pinned to something else, or that begins a longer word, as in `"Ann".com`.
- A bracket that opens just before a quotation goes with it if it follows the cue, as in `for ("Ann")`, or is pinned with the quotation. So pinning just `"Ann"` in `mugs ("Ann")` leaves `mugs (` in the free text.
- A cue that touches a quotation is attached to it, but scores as a word of its own: `@"Ann"` scores 16, and `ask for @"Ann"` has two cues.

### Pins
- A pinned phrase may gain a cue, but its value doesn't grow: with `blue` pinned, no reading has `light blue`.
- Pins are refused if they overlap, unless they're the same or both for the free text, or if two name a field that isn't repeated.
- Words that are pinned to a text field may run past commas and `max_words`, and keep their punctuation even if they were shown without it. So pinning the name's part in `for Ann("urgent")` gives `Ann(` first, and then `Ann` with the same score. But a lone comma or semicolon is never the edge of a value, pinned or not.
- A cue that's pinned along with a text field's words may also be read as part of the value. So pinning `for Ann` gives `Ann`, and then `for Ann` with a lower score.
- A quotation can be pinned to a text field alone, or with its cues and punctuation. With any other word it's refused as `quoted`, and a blank one is refused as `not_a_value`.

### Negations
- A negation matches like a cue that stands apart before a value. So `NOT (blue)` and `not: blue` are negated, and `no, blue` and `no12` aren't. A bracket may open between it and a quotation.
- It may touch the text before it only if it comes right after a `:`, `=`, `(`, `[`, `–` or `—`, as in `due:not Friday`. It then covers that whole word.
- It covers the longest phrase, cues included, that any field could take right after it, whatever the form's rules say. Of a text field's phrases only the shortest counts, so `not for resale by Friday` is still due on Friday. A required field that has nothing else is `missing`.
- A negation with no phrase right after it is an ordinary word, as in `not many blue mugs` and `for Dr No`. Two negations don't cancel.
- A negation is refused if it could only match as an attached cue, as `'no'` could. If one in a list is refused, none of that list is added.
- A phrase needs the exception from each negation that covers any of its words. So `not not started` has no status, even if `not started` is listed.
- A negation in a cue earns the exception, as in `no 12` where `no` is a cue. One in a text field's value doesn't, so `for Ann not blue` gives `Ann`. The text that it's joined to may be in the value, so the cue `(no red)` gives `Ann` in `Ann(no red)`.
- A pin frees only its own words from a negation, and doesn't change what that covers. So pinning just `Friday` in `mugs not by Friday` leaves `mugs not by` in the free text, and pinning `not` or `light` to the free text in `not light blue` doesn't bring back `blue`.
