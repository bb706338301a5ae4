# Reviews

## 2027-01-08: after text fields and negations
I tried the demo, and a caller that isn't committed, on about 150 lines by hand: the ticket's cases, and negations beside cues, labels, brackets, quotations, text fields and pins. I also drew 21,000 lines of odd text for random forms. On those, nothing panicked, a negation only ever took readings away, pinning a reading's parts kept that reading, and asking for fewer readings gave the first ones. Lines of up to 60,000 words that were full of negations, cues or quotations each took under a second.

Below, the form is the demo's unless a line says otherwise.

### Bug: a text field takes the punctuation that belongs to a quotation beside it
| Line | Should give | Gives |
|-|-|-|
| `3 mugs for Ann ("urgent") by Friday` | customer `Ann`, item `mugs (urgent)` | customer `Ann (`, item `mugs urgent)` |
| `mugs marked "fragile". Ann said`, where the text field `source` has the cue `said` after it | source `Ann` | source `. Ann` |
| `mugs ("urgent") Ann said`, in that form | source `Ann`, item `mugs (urgent)` | source `) Ann`, item `mugs (urgent` |
| `mugs for ("")`, where `customer` is required | refused as `missing`, as `mugs for ""` is | customer `(` |

README.md says that a text field's value loses the punctuation around it, and only keeps a bracket whose partner is inside it. Here the best reading has a damaged name, with no warning. The right one, `Ann`, comes second. tests/negations.tests expects the same wrong answer, `Not (`, for `for Not ("Ann")`.

It can also get a negated value picked. With both of those text fields, `mugs not for ("Ann" said)` gives source `Ann` and the item `mugs not for (`, though `mugs not ("Ann" said)` gives no source.

### For the owner to decide
These follow the rules as they're written, but could hurt a user.

**A value that was negated is still picked.**
1. A negation that touches the text before it is missed. `mugs due:not Friday` is due on Friday, though `due:Friday` is a usual way to write a cue. `mugs(not blue)` and `mugs—not blue` are blue. NOTES.md gives this rule, but README.md doesn't warn of it.
2. A negation only reaches a phrase that's right after it. `mugs not due by Friday` is due on Friday, though `due` and `by` are both that field's cues. `mugs not in blue` and `mugs not ( blue )` are blue.
3. Only a text field's shortest phrase is covered, and that can stop short of the name. Where `customer` is a cue, `mugs customer = Blue Moon` has no color, but `mugs not customer = Blue Moon` is blue. `mugs not customer: Blue Moon` isn't.
4. A name keeps a negation that no phrase follows, so `mugs for Ann not Bob` gives the customer `Ann not Bob`.
5. A pin beats a negation, which is the open question in NOTES.md. Pinning `Friday` in `mugs not by Friday` makes it due on Friday.

**A value that wasn't negated is dropped.**

6. If a text field has its cue after it, its shortest phrase runs all the way to that cue. With `source` as above, `no rush 3 blue mugs by Friday Ann said` fills no field at all. Without `no`, it fills four.
7. A name that holds a negation and a value is lost: `mugs for No 5 Studio` has no customer.

**Others.**

8. A dash or a bracket that stands alone counts as a word of a name, so `mugs for Ann - 3 blue` gives the customer `Ann -`.
9. A quotation that isn't closed takes the rest of the line, so all of `Ann, 3 blue by Friday` is the customer in `mugs for "Ann, 3 blue by Friday`. One that opens right after a number isn't seen, so `2"big blue box"` is blue.
10. Nothing limits the time to find phrases. A text field with `max_words: 2_000` took 12 s on `for Ann` repeated 800 times, and 1.6 s on half of that. README.md warns of it.

I also tried the limits that you've already settled, on `not blue or red`, `for The Blue Moon`, and quotation marks that pair by accident, close early or aren't listed. They behave as README.md says.
