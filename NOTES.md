# Notes

## Open questions
- Does anyone need a form in a `const`? One that has fields can't be, since rule 13 is kept by sharing each setter through a `Frozen`. The other way to keep it is to call the recognizers again for each reading that's tried, which is slower.
- Should pinning a part keep the name that it was shown with? In `for Ann("urgent")` the name is `Ann`, but pinned words keep their punctuation, so pinning that part gives `Ann(` first. `Ann` comes next, with the same score.

## Rules that must always hold
1. No word that I type is used by two fields.
2. No word is lost: what no field claims is in the free text, in the order that I typed it.
3. What I put in quotes is never interpreted or split, even if it holds a curled quotation of its own. It's kept as typed, in the free text or in one text field.
4. A phrase that I pinned to a field is in that field in every reading.
5. The readings come best first, and none that was left out is better than one that I was shown.
6. No reading breaks a constraint of the form.
7. Each value points at the stretch of my line that it came from.
8. Whether my keyboard curls an apostrophe or an inch mark never changes which phrase or cue an unquoted word matches.
9. The free text and the spans show my line just as I typed it.
10. A text field takes nothing unless I gave its cue or pinned the words, and it holds exactly what I typed at its value's span.
11. A value that I negated is never picked for me.
12. A form that lists no negations treats `not` like any other word, and isn't slowed by looking for them.
13. A larger table behind a field, or behind the free text, costs a reading no more than the lookups in it.
14. A name that's picked for me never begins or ends with stray punctuation.

## Other rules
- A quotation in double marks that isn't closed runs to the end of the line. There are no escapes, so a mark is quoted by using another kind.
- A `"`, `'` or `''` just after a number, even one such as `½`, marks feet or inches. It never opens a quotation, so `2"big blue box"` needs a space after the 2.
- A single quote opens a quotation if it has no letter or number before it, and a later one has none after it.
- An emoji isn't a letter or a number there, or at the edge of a cue, even if it's `ℹ️` or `1️⃣`. An accent is part of the letter that it follows.
- A quotation is a word of its own even if it touches other text, so `blue"berry"` has a color.
- Where quotations cross, a pair of double marks wins over single quotes, as in `'90s "kids' blue toys"`. That holds up to its last closing mark even if it's short of one, as in `'90s “kids' “big” blue toys`. A mark that's alone in single quotes, as in `'"'`, pairs with nothing, unless it's inside double marks. Between two kinds of double mark, the first wins.
- A double mark that's left unclosed stops any other kind from pairing after it. So in `'90s “the “big” "kids' red toys"` the two apostrophes pair up, and `red` is interpreted.
- The free text has one space wherever its words were apart. It drops the commas and semicolons at its end if the line ends in claimed words.
- If no word is left over, the free text's setter isn't called. A lone comma counts as a word, so for `blue , large` it gets an empty text.
- Matching ignores case and how an accent was typed, but `cafe` isn't `café`. An emoji with U+FE0F isn't the one without it, so the cue `☎` doesn't match in `☎️Ann`.
- Whether a listed phrase or cue has a quotation, and so is refused, goes by its marks as they're listed. So `rock 'n' roll` is refused, and `rock ’n’ roll` isn't.
- A vocabulary's phrase or a cue doesn't cross punctuation that it lacks: `light, blue` isn't `light blue`. But a value may open with a bracket after its cue, as in `by (Friday)` and `due:(Friday)`.
- A cue can be attached to its value if a symbol of the cue touches the value, or a letter of it touches a digit. Each side can have one attached cue and one that stands apart, as in `under $5`.
- Numbers use a point for decimals and commas for thousands. `1,5` and `2e4` aren't numbers, and words such as `three` need a vocabulary.
- Text without spaces, such as Chinese, isn't split into words.
- Two readings can have the same record, if they took its values from different words.
- A pinned phrase may gain a cue, but its value doesn't grow: with `blue` pinned, no reading has `light blue`.
- Pins are refused if they overlap, unless they're the same or both for the free text, or if two name a field that isn't repeated.
- A text field's unquoted value doesn't begin or end with a lone comma or semicolon, even if it's pinned, just as a recognizer's doesn't.
- A quotation's punctuation is any run of `([¿¡` that touches its start, or of `)].,;:!?…` that touches its end. If that's in a name's own word, it goes with the part but not the value. So `mugs for Ann("urgent")` leaves `mugs urgent)`, and `"Ann".com said` gives `com`.
- Of a word that's only punctuation, a name's end keeps just the brackets that enclose other words of it. So `Ann ( Sales ).` gives `Ann ( Sales )`, `Ann (?)` gives `Ann`, and `( )` isn't a name.
- A name has to be next to its cue, so `for - Ann` has none. Likewise `not - Ann said` negates nothing, just as `not - blue` doesn't.
- A cue that's pinned along with a text field's words may also be read as part of the value. So pinning `for Ann` gives `Ann`, and then `for Ann` with a lower score.
- A cue that touches a quotation is attached to it, but scores as a word of its own: `@"Ann"` scores 16, and `ask for @"Ann"` has two cues.
- A text field's quotation takes its closing punctuation even if it was pinned alone. It leaves any that's pinned to something else, or that begins a longer word, as in `"Ann".com`.
- A bracket that opens just before a quotation goes with it if it follows the cue, as in `for ("Ann")`, or is pinned with the quotation. So pinning just `"Ann"` in `mugs ("Ann")` leaves `mugs (` in the free text.
- A text field can take a quotation that isn't closed, and its value then runs to the end of the line.
- A pin to a text field is refused as `not_a_value` if it's just a blank quotation, and as `quoted` if it has a quotation and other words that together aren't a phrase of the field.
- A pin beats a negation, and frees only its own words. So pinning just `Friday` in `mugs not by Friday` leaves `mugs not by` in the free text.
- What a negation covers doesn't depend on pins. So pinning `not` or `light` to the free text in `not light blue` doesn't bring back `blue`.
- A phrase needs the exception from each negation that covers any of its words. So `not not started` has no status, even if `not started` is listed.
- A negation in a text field's cue earns the exception, unless any of it is in the value. The text that it's joined to may be, so the cue `(no red)` gives `Ann` in `Ann(no red)`.
- Like a cue, a negation may have a label's sign, as in `not: blue`, or a bracket between it and a quotation. It has to end where a word does, so `no12` has no negation.
- A negation is refused if it could only match as an attached cue, as `'no'` could. If one in a list is refused, none of that list is added.
