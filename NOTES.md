# Notes

## Rules that must always hold
1. No word that I type is used by two fields.
2. What I type is kept as I typed it. The free text has every word that no field claims, in my order, and a text field has exactly what's at its value's span. A quotation goes whole to one of those, and is never interpreted, even if it holds a curled quotation of its own.
3. Each value points at the stretch of my line that it came from.
4. A phrase that I pinned to a field is in that field in every reading.
5. The readings come best first, and none that was left out is better than one that I was shown.
6. No reading breaks a constraint of the form.
7. Whether my keyboard curls an apostrophe or an inch mark never changes which phrase or cue an unquoted word matches.
8. A text field takes nothing unless I gave its cue or pinned the words.
9. A name that's picked for me never begins or ends with stray punctuation.
10. A value that I negated is never picked for me.
11. A larger table behind a field, or behind the free text, costs a reading no more than the lookups in it.

## Other rules

### Quotations
- A quotation in double marks that isn't closed runs to the end of the line, and a text field can still take it. There are no escapes, so a mark is quoted by using another kind.
- A `"`, `'` or `''` just after a number, even one such as `½`, marks feet or inches. It never opens a quotation, so `2"big blue box"` needs a space after the 2.
- A single quote opens a quotation if it has no letter or number before it, and a later one has none after it.
- A quotation is a word of its own even if it touches other text, so `blue"berry"` has a color.
- Where quotations cross, a pair of double marks wins over single quotes, as in `'90s "kids' blue toys"`. That holds up to its last closing mark even if it's short of one, as in `'90s “kids' “big” blue toys`. A mark that's alone in single quotes, as in `'"'`, pairs with nothing, unless it's inside double marks. Between two kinds of double mark, the first wins.
- A double mark that's left unclosed stops any other kind from pairing after it. So in `'90s “the “big” "kids' red toys"` the two apostrophes pair up, and `red` is interpreted.

### Phrases, numbers and cues
- Text without spaces, such as Chinese, isn't split into words.
- Matching ignores how an accent was typed, but `cafe` isn't `café`. An emoji with U+FE0F isn't the one without it, so the cue `☎` doesn't match in `☎️Ann`.
- An emoji isn't a letter or a number, beside a single quote or at the edge of a cue, even if it's `ℹ️` or `1️⃣`. An accent is part of the letter that it follows.
- A vocabulary's phrase or a cue doesn't cross punctuation that it lacks: `light, blue` isn't `light blue`. But a value may open with a bracket after its cue, as in `by (Friday)` and `due:(Friday)`.
- A cue can be attached to its value if a symbol of the cue touches the value, or a letter of it touches a digit. Each side can have one attached cue and one that stands apart, as in `under $5`.
- Whether a listed phrase or cue has a quotation, and so is refused, goes by its marks as they're listed. So `rock 'n' roll` is refused, and `rock ’n’ roll` isn't.
- Numbers use a point for decimals and commas for thousands. `1,5` and `2e4` aren't numbers, and words such as `three` need a vocabulary.

### Readings and the free text
- Two readings can have the same record, if they took its values from different words.
- The free text has one space wherever its words were apart. It drops the commas and semicolons at its end if the line ends in claimed words.
- If no word is left over, the free text's setter isn't called. A lone comma counts as a word, so for `blue , large` it gets an empty text.

### Text fields
- A name has to be next to its cue, so `for - Ann` has none. Likewise `not - Ann said` negates nothing, just as `not - blue` doesn't.
- Of a word that's only punctuation, a name's end keeps just the brackets that enclose other words of it. So `Ann ( Sales ).` gives `Ann ( Sales )`, `Ann (?)` gives `Ann`, and `( )` isn't a name.
- A quotation's punctuation is any run of `([¿¡` that touches its start, or of `)].,;:!?…` that touches its end. If that's in a name's own word, it goes with the part but not the value. So `mugs for Ann("urgent")` leaves `mugs urgent)`, and `"Ann".com said` gives `com`.
- A text field's quotation takes its closing punctuation even if it was pinned alone. It leaves any that's pinned to something else, or that begins a longer word, as in `"Ann".com`.
- A bracket that opens just before a quotation goes with it if it follows the cue, as in `for ("Ann")`, or is pinned with the quotation. So pinning just `"Ann"` in `mugs ("Ann")` leaves `mugs (` in the free text.
- A cue that touches a quotation is attached to it, but scores as a word of its own: `@"Ann"` scores 16, and `ask for @"Ann"` has two cues.

### Pins
- A pinned phrase may gain a cue, but its value doesn't grow: with `blue` pinned, no reading has `light blue`.
- Pins are refused if they overlap, unless they're the same or both for the free text, or if two name a field that isn't repeated.
- Pinned words keep their punctuation even if they were shown without it. So pinning the name's part in `for Ann("urgent")` gives `Ann(` first, and then `Ann` with the same score. But a lone comma or semicolon is never the edge of a value, pinned or not.
- A cue that's pinned along with a text field's words may also be read as part of the value. So pinning `for Ann` gives `Ann`, and then `for Ann` with a lower score.
- A pin to a text field is refused as `not_a_value` if it's just a blank quotation, and as `quoted` if it has a quotation and other words that together aren't a phrase of the field.

### Negations
- Like a cue, a negation may have a label's sign, as in `not: blue`, or a bracket between it and a quotation. It has to end where a word does, so `no12` has no negation.
- A negation is refused if it could only match as an attached cue, as `'no'` could. If one in a list is refused, none of that list is added.
- A phrase needs the exception from each negation that covers any of its words. So `not not started` has no status, even if `not started` is listed.
- A negation in a text field's cue earns the exception, unless any of it is in the value. The text that it's joined to may be, so the cue `(no red)` gives `Ann` in `Ann(no red)`.
- A pin frees only its own words from a negation, and doesn't change what that covers. So pinning just `Friday` in `mugs not by Friday` leaves `mugs not by` in the free text, and pinning `not` or `light` to the free text in `not light blue` doesn't bring back `blue`.
