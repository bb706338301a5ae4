# Notes

## Rules that must always hold
1. No word that I type is used by two fields.
2. No word is lost: what no field claims is in the free text, in the order that I typed it.
3. What I put in quotes is never interpreted.
4. A phrase that I pinned to a field is in that field in every reading.
5. The readings come best first, and none that was left out is better than one that I was shown.
6. No reading breaks a constraint of the form.
7. Each value points at the stretch of my line that it came from.
