# Notes

## Open questions about the spec
None.

## Rules that must always hold
1. An answer never draws on a take that isn't circled, and never offers one. No reply to a member with the crew role depends on what such a take's notes say.
2. When circled takes that cover a line disagree, every differing value is reported with its takes, and none is silently chosen.
3. A note on lines a to b covers line n exactly when a ≤ n ≤ b.
4. Scene labels sort by number and then by suffix, so 12 < 12A < 12B < 13, and the order is total and consistent with equality.
5. Only signed-in crew see anything, and only supervisors and admins change the log.
6. Each note and each query carries the member who made it.
7. An answer has only what was asked about, and repeats nothing: not a subject at a line, a stretch, a take under one value, or a take that shows something.
8. `has_notes` is true exactly when a circled note matches every field of the question.
9. A take's saved label and its saved sort key name the same scene.
10. A name's case, spacing, invisible characters and style of quote or dash never hide a disagreement, or make one up, in questions, cut lists or searches, whenever the note was logged and by whichever build. There are two limits: single and double marks stay different, and a space beside a mark still counts.
11. Every subject logged on either side of a cut within a scene is reported with all its values, and the cut is never called clean if one jumps or is unlogged.
12. A take in `instead` or `instead_earlier` mends its cut. Putting it in place of its shot leaves no jump on either side of that shot, and no subject that jumped at that cut is unlogged.

## Other rules
These are the ones that neither SPEC.md nor README.md gives.

### Members and the log
- The whole crew shares the film. Nobody signs up by themselves.
- An admin sets a member's first password and can replace it, so an admin could sign in as that member.
- Members are disabled and never removed. Their notes still count.
- A take has to be added before its notes. It's never deleted, and keeps its notes if it loses its circle.
- A note isn't edited. Any supervisor may delete it and log another.
- A label or a take number in a path that isn't valid gets 400, which says what a valid one looks like. A valid one that names no take gets 404.
- Each query that's answered is saved, with no quota or expiry. One that's refused isn't saved.

### Spelling
- The invisible characters, which are dropped, are Unicode's default ignorable ones, U+FFF9 to U+FFFC and U+1D159. U+2800 is a space. A name with nothing visible is refused, but one that's already saved is left as it is.
- A quotation mark is a character with Unicode's Quotation_Mark property, or an ornament that's named as one, such as ❝. It becomes `'` or `"`. The corner brackets 「」 are single, and 『』 double. ´, the backtick, U+02BB, U+02BC and the prime become `'`, and the double prime `"`. Two single marks don't make a double one.
- A dash is a character with Unicode's Dash property, or U+2043.

### Questions
- Naming a character in a question picks the findings that they're in, and hides no one else's value in those.
- Findings are in script order, then props, costumes and eyelines, then by item, character and line. Values are in order of character and value, takes by number, and a take's notes in an answer by first line.
- The disagreements that come with "which takes show it" ignore the `value` that was asked for.
- A question that nothing matches gets empty lists, even if there's no such scene.
- A question with a field that it doesn't take gets 400, which names the field.

### Cut lists
- If the first bad shot's lines are backward, that's the reason given, even if its take is missing or uncircled too.
- A shot that can't be read at all, as with line 0 or the label A12, is refused first, as any bad field is. That error gives the field's path, which counts from 0.
- A shot's lines needn't be ones that its take has notes on.

### Searches
- In a search, a scene can only be compared with a label, and not by `contains` or `like`. `scene starts_with "12"` finds 12 and 12A, but not 120. Ties are sorted by scene, take and first line.
- A search matches and sorts authors and kinds as it does other names, so their case doesn't count.
- With `contains`, `starts_with` and `like`, a space at either end of the text counts, so `starts_with "ann "` finds Ann Lee and not Annabel.
