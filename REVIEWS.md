# Reviews

## 2027-01-08: after text fields and negations
I tried the demo, and a caller that isn't committed, on about 150 lines by hand: the ticket's cases, and negations beside cues, labels, brackets, quotations, text fields and pins. I also drew 21,000 lines of odd text for random forms. On those, nothing panicked, a negation only ever took readings away, pinning a reading's parts kept that reading, and asking for fewer readings gave the first ones. Lines of up to 60,000 words that were full of negations, cues or quotations each took under a second.

Below, the form is the demo's unless a line says otherwise.

### Bug: a text field takes the punctuation that belongs to a quotation beside it
| Line | Should give | Gives |
|-|-|-|
| `3 mugs for Ann ("urgent") by Friday` | customer `Ann`, item `mugs (urgent)` | customer `Ann (`, item `mugs urgent)` |
| `mugs marked "fragile". Ann said`, where the text field `source` has the cue `said` after it | source `Ann` | source `. Ann` |
| `mugs ("urgent") Ann said`, in that form | source `Ann`, item `mugs (urgent)` | source `) Ann`, item `mugs (urgent` |
| `mugs for ("")`, where `customer` is required | refused as `missing`, as `mugs for ""` is | customer `(` |

README.md says that a text field's value loses the punctuation around it, and only keeps a bracket whose partner is inside it. Here the best reading has a damaged name, with no warning. The right one, `Ann`, comes second. tests/negations.tests expects the same wrong answer, `Not (`, for `for Not ("Ann")`.

It can also get a negated value picked. With both of those text fields, `mugs not for ("Ann" said)` gives source `Ann` and the item `mugs not for (`, though `mugs not ("Ann" said)` gives no source.

### For the owner to decide
These follow the rules as they're written, but could hurt a user.

**A value that was negated is still picked.**
1. A negation that touches the text before it is missed. `mugs due:not Friday` is due on Friday, though `due:Friday` is a usual way to write a cue. `mugs(not blue)` and `mugs—not blue` are blue. NOTES.md gives this rule, but README.md doesn't warn of it.
2. A negation only reaches a phrase that's right after it. `mugs not due by Friday` is due on Friday, though `due` and `by` are both that field's cues. `mugs not in blue` and `mugs not ( blue )` are blue.
3. Only a text field's shortest phrase is covered, and that can stop short of the name. Where `customer` is a cue, `mugs customer = Blue Moon` has no color, but `mugs not customer = Blue Moon` is blue. `mugs not customer: Blue Moon` isn't.
4. A name keeps a negation that no phrase follows, so `mugs for Ann not Bob` gives the customer `Ann not Bob`.
5. A pin beats a negation, which is the open question in NOTES.md. Pinning `Friday` in `mugs not by Friday` makes it due on Friday.

**A value that wasn't negated is dropped.**

6. If a text field has its cue after it, its shortest phrase runs all the way to that cue. With `source` as above, `no rush 3 blue mugs by Friday Ann said` fills no field at all. Without `no`, it fills four.
7. A name that holds a negation and a value is lost: `mugs for No 5 Studio` has no customer.

**Others.**

8. A dash or a bracket that stands alone counts as a word of a name, so `mugs for Ann - 3 blue` gives the customer `Ann -`.
9. A quotation that isn't closed takes the rest of the line, so all of `Ann, 3 blue by Friday` is the customer in `mugs for "Ann, 3 blue by Friday`. One that opens right after a number isn't seen, so `2"big blue box"` is blue.
10. Nothing limits the time to find phrases. A text field with `max_words: 2_000` took 12 s on `for Ann` repeated 800 times, and 1.6 s on half of that. README.md warns of it.

I also tried the limits that you've already settled, on `not blue or red`, `for The Blue Moon`, and quotation marks that pair by accident, close early or aren't listed. They behave as README.md says.

## 2027-01-08: a second look, away from negations
This review looked at vocabularies, cues, numbers, emoji, the caller's own functions and larger forms, through the demo and callers that aren't committed. The bug above hasn't been fixed yet.

I tried about 170 lines by hand, and README.md's example in a new project. On 6,000 drawn forms of 4 to 8 vocabularies, with cues, weights, required and repeated fields, rules and preferences, and lines of 6 to 12 words, a model of my own agreed on the scores, the order of tied fields, the unmet preferences and which lines are refused. 20,000 shuffled and punctuated lines that were built from a known record each gave that record back. Nothing panicked.

### Bug 1: a setter with a large context makes each read take seconds and gigabytes
README.md says to give a setter its context as arguments. This one looks a name up in `ids`, a `Map<Text, Int>` with the keys `Customer 0`, `Customer 1` and so on. The form has no other field but its free text.

```stet
fn set_customer(edit order: Order, name: Text, ids: Map<Text, Int>) { order.id = ids.get(name) }

form.add(oneline.text_field("customer").preceded_by(["for"]), set_customer(_, _, ids))
```

These are the times of one `read` of `3 mugs for Customer 7 and her team at work `, and the program's peak memory:

| Line | 10 customers | 100,000 customers |
|-|-|-|
| Once (10 words) | 0.05 ms, 13 MB | 200 ms, 144 MB |
| 20 times (200 words) | 1 ms, 13 MB | 5 s, 3.0 GB |
| 50 times (500 words) | 3 ms, 13 MB | 12 s, 7.6 GB |

The two columns should be about the same, since the setter does one lookup. README.md says that an ordinary line takes 20 to 30 microseconds, and none of its warnings on time covers this. A pasted page could use up a server's memory, and `max_steps` isn't reached. With the same 100,000 customers as the context of a recognizer or a rule, or given to the setter as a `Frozen`, 200 words take about 1 ms and 13 MB.

### Bug 2: some emoji are treated as letters, so a cue is missed or quoted text is interpreted
It happens with the emoji that end in U+FE0F, as keyboards type `🗓️`, `🏷️`, `☎️` and `❤️`.

| Form | Line | Should give | Gives |
|-|-|-|-|
| The demo's | `mugs ❤️'big blue box'` | no color, as with `📦` in its place | color blue, item `mugs ❤️'big box'` |
| `due` takes `Friday`, with the cues `🗓️` and `📅` before it | `mugs 🗓️Friday` | due Friday, as `mugs 📅Friday` and `mugs 🗓️ Friday` do | all free text, or `missing` if `due` is required. Pinning the word is refused as `not_a_value` |
| A text field has the cue `☎️` before it | `mugs ☎️Ann` | `Ann`, as with the cue `👤` | all free text |

NOTES.md says that a single quote opens a quotation if it has no letter or number before it, and rule 3 that what's quoted is never interpreted. It also says that a cue can be attached if a symbol of the cue touches the value.

### For the owner to decide
These break no written rule, but could hurt a user. The form is the demo's unless a line says otherwise.

**A wrong value is picked.**
1. A listed phrase or cue loses its own outer punctuation, and `form.add` doesn't warn of it. If `done` and `done?` are listed in that order with different values, `tax done?` reads best as `done`, even if it's pinned. A listed `[x]` matches in `2 x 4`, and the trailing cue `in.` makes a length of `12 in Oslo`.
2. A piece of a number is taken for the whole. `1 200 mugs` gives the quantity 1. For a weight with the cue `kg` after it, `1 200 kg` gives 200, even with a narrow no-break space, and `5 - 10 kg` gives 10.
3. An inch mark that's curled as `“`, which is the closing mark in German, opens a quotation. `12“ blue pan by Friday` gives the quantity 12, with no color or date, while `12"` and `12”` give both and no quantity.
4. Doubled marks, as a CSV file has them, quote nothing: `""big blue box""` is blue.
5. A name runs past the end of a sentence, so `mugs for Ann. Wrap them well` gives the customer `Ann. Wrap them well`.

**A value is missed, or the free text is damaged.**

6. A label can't touch an attached cue, so `mugs under:$50` has no budget, though `mugs under: $50` has. NOTES.md gives this rule, but README.md shows `due:Friday` with no warning.
7. A claimed word takes one bracket of a pair, so `3 mugs (blue ceramic)` gives the item `mugs ceramic)`.
8. "In any case" doesn't hold for Turkish: `KIRMIZI` doesn't match `kırmızı`, nor `izmir` `İzmir`. And a phrase that's all punctuation doesn't match inside more of it, so `(!!)` isn't a listed `!!`.

**The search costs more than README.md says.**

9. README.md speaks of 20 or more fields, and under a second. With 17 integer fields from 1 to 999, weighted 0, 1 and 2 in turn, the numbers 1 to 14 run out of steps, in 1.4 s. With 100 such fields, each with a different weight, the numbers 1 to 10 do so in 2.4 s and 1.5 GB. But none of 800 drawn lines ran out, on forms of 10 to 25 unweighted number fields where most numbers had their cues.
