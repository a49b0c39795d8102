# Notes

## Open questions about the spec
None.

## Rules that must always hold
1. An answer never draws on a take that isn't circled.
2. When circled takes that cover a line disagree, every differing value is reported with its takes, and none is silently chosen.
3. A note on lines a to b covers line n exactly when a ≤ n ≤ b.
4. Scene labels sort by number and then by suffix, so 12 < 12A < 12B < 13, and the order is total and consistent with equality.
5. Only signed-in crew see anything, and only supervisors and admins change the log.
6. Each note and each query carries the member who made it.
7. No reply to a member with the crew role depends on what an uncircled take's notes say.
8. An answer has only what was asked about, and repeats nothing: not a subject at a line, a stretch, a take under one value, or a take that shows something.
9. A take's saved label and its saved sort key name the same scene.
10. A name's case, spacing, invisible characters and style of quote or dash never hide a disagreement, or make one up, in questions, cut lists or searches, whenever the note was logged and by whichever build. There are two limits: single and double marks stay different, since they also mean feet and inches, and a space beside a mark still counts.
11. Every subject logged on either side of a cut within a scene is reported with all its values, and the cut is never called clean if one jumps or is unlogged.
12. Putting an offered take in place of its shot never leaves a jump on either side of that shot. That holds for `instead` and for `instead_earlier`.
13. An uncircled take is never offered, and its notes never affect an answer.
14. A take is in `instead_earlier` only if it mends that cut: with it, the cut doesn't jump, and no subject that jumped is unlogged.
15. `has_notes` is true exactly when a circled note matches every field of the question. Uncircled takes never affect it.

## Other rules
- One server holds one film, and its whole crew shares it. Nobody signs up by themselves.
- An admin sets a member's first password and can replace it, so an admin could sign in as that member. Only an admin who was added by `ADMIN_NAME` can change another admin.
- Every admin who is added by `ADMIN_NAME` has the first admin's powers, and is as permanent. Nobody can disable or demote one, and nobody else can replace their password, not even another such admin.
- Members are disabled and never removed. Their notes still count.
- Characters, items and values are kept in lower case, with single spaces, and have 1 to 200 characters. Accents count. Different words are different values, so "open" disagrees with "unbuttoned".
- The invisible characters, which are dropped, are Unicode's default ignorable ones, U+FFF9 to U+FFFC and U+1D159. U+2800 is a space. A name with nothing visible is refused, but one that's already saved is left as it is.
- A quotation mark is a character with Unicode's Quotation_Mark property, or an ornament that's named as one, such as ❝. It becomes `'` or `"`. The corner brackets 「」 are single, and 『』 double. ´, the backtick, U+02BB, U+02BC and the prime become `'`, and the double prime `"`. Two single marks don't make a double one.
- A dash is a character with Unicode's Dash property, or U+2043. Any run of them becomes one hyphen.
- Only the spellings in rule 10 are one name. Full-width letters, look-alike letters and Turkish capitals make different names. Names sort by their bytes.
- A scene label is a number up to 999,999 and up to 8 letters from A to Z. Case and leading zeros don't count. A label with a prefix, such as A12, is refused.
- Suffixes sort as in a dictionary, so 12A < 12AA < 12B.
- Lines and takes are numbered from 1 to 999,999.
- A label or a take number in a path that isn't valid gets 400, which says what a valid one looks like. A valid one that names no take gets 404.
- Labels with the same number, such as 12 and 12A, are setups of one scene. A cut list compares takes across them. The other questions compare takes only within one label.
- A take has to be added before its notes. It's never deleted, and keeps its notes if it loses its circle.
- A note isn't edited. Any supervisor may delete it and log another.
- One name means one prop in a scene and all of its setups, so takes that give it to different people disagree.
- A take doesn't disagree by saying nothing. Only takes with a note on that subject at that line are compared.
- A take may have several values at a line. All are reported, and takes disagree unless each has all of them. Notes have no order within a line.
- Naming a character in a question picks the findings that they're in, and hides no one else's value in those.
- Findings are in script order, then props, costumes and eyelines, then by item, character and line. Values are in order of character and value, takes by number, and a take's notes in an answer by first line.
- The disagreements that come with "which takes show it" ignore the `value` that was asked for.
- A cut list is refused for its first bad shot, whatever is wrong with later ones. If that shot's lines are backward, that's the reason given, even if its take is missing or uncircled too.
- A shot that can't be read at all, as with line 0 or the label A12, is refused first, as any bad field is. That error gives the field's path, which counts from 0.
- A shot's lines needn't be ones that its take has notes on.
- Each offered take mends its own cut with the rest of the list as it was sent. Takes that are offered for two neighboring shots may jump against each other, and that includes one from each of a cut's two lists.
- A question that nothing matches gets empty lists, even if there's no such scene. Only the answer about disagreements has `has_notes` to tell that from agreement.
- An answer comes whole and never in pages. Every question about a film with fewer than 400,000 circled notes is answered, within README.md's limits, and one that's too large fails.
- A search doesn't see takes that aren't circled. A supervisor reads such a take's notes from the take itself.
- Notes are numbered in one sequence. Crew may see from the gaps how many are on uncircled takes, but never what those say.
- In a search, a scene can only be compared with a label, and not by `contains` or `like`. `scene starts_with "12"` finds 12 and 12A, but not 120. Ties are sorted by scene, take and first line.
- A search matches and sorts authors and kinds as it does other names, so their case doesn't count.
- With `contains`, `starts_with` and `like`, a space at either end of the text counts, so `starts_with "ann "` finds Ann Lee and not Annabel.
- Each query that's answered is saved, with no quota or expiry. One that's refused isn't saved.
