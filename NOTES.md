# Notes

## Open questions about the spec
- **Where does 12AA go?** The spec only shows suffixes of one letter. Longer ones sort as in a dictionary, so 12A < 12AA < 12B, as for a scene put in between those two. A production that goes on from 12Z to 12AA would want shorter suffixes first.
- **Does a search see takes that aren't circled?** It doesn't, since "only those count". A supervisor reads such a take's notes from the take itself.
- **May crew tell how many notes the uncircled takes have?** They can estimate it, since notes are numbered in one sequence and the ones that they can't see leave gaps. What those notes say stays hidden. Hiding the count too would take random ids.
- **Is it a disagreement if takes give one prop to different people?** It is, since that cut would jump. So one name means one prop in a scene, and two glasses need two names.
- **Does a take disagree by saying nothing?** It doesn't. Only takes with a note on that subject at that line are compared.
- **May one take have two values at a line?** It may, as when the glass changes hands during the line. Both are reported, and the takes disagree unless each of them has both. A note doesn't say which came first, so left-then-right on one line agrees with right-then-left on that line.
- **Which other spellings are one name?** Only those in rule 10. Full-width letters, a Cyrillic letter that looks like a Latin one, and Turkish capitals (IŞIK and Işık) make different names, whose takes aren't compared. Names sort by their bytes, so Émile comes after Zoe. Doing better takes the production's language.
- **What if the first admin leaves, or their password leaks?** Nobody can disable them or replace their password, not even an admin who is added later by `ADMIN_NAME`. It takes a change in the database. The alternative is a command for whoever runs the server.
- **Does a whole film ever have 400,000 circled notes?** It's assumed not to. A question about all of them fails, and has to be asked by scene or by item. The alternative is to answer in pages.

## Rules that must always hold
1. An answer never draws on a take that isn't circled.
2. When circled takes that cover a line disagree, every differing value is reported with its takes, and none is silently chosen.
3. A note on lines a to b covers line n exactly when a ≤ n ≤ b.
4. Scene labels sort by number and then by suffix, so 12 < 12A < 12B < 13, and the order is total and consistent with equality.
5. Only signed-in crew see anything, and only supervisors and admins change the log.
6. Each note and each query carries the member who made it.
7. No reply to a member with the crew role depends on what an uncircled take's notes say.
8. An answer has only what was asked about, and repeats nothing: not a subject at a line, a stretch, a take under one value, or a take that shows something.
9. A take's saved label and its saved sort key name the same scene.
10. A name's case, spacing, invisible characters and style of quote or dash never hide a disagreement, or make one up.

## Other rules
- One server holds one film, and its whole crew shares it. Nobody signs up by themselves.
- An admin sets a member's first password and can replace it, so an admin could sign in as that member. Only the first admin can change another admin.
- Members are disabled and never removed. Their notes still count.
- Characters, items and values are kept in lower case, with single spaces, and have 1 to 200 characters. Invisible characters are dropped, and curly quotes, apostrophes and dashes become plain ones. Accents count. Different words are different values, so "open" disagrees with "unbuttoned".
- A scene label is a number up to 999,999 and up to 8 letters from A to Z. Case and leading zeros don't count. A label with a prefix, such as A12, is refused.
- Lines and takes are numbered from 1 to 999,999. 12 and 12A are different scenes, and their takes are never compared.
- A take has to be added before its notes. It's never deleted, and keeps its notes if it loses its circle.
- A note isn't edited. Any supervisor may delete it and log another.
- Naming a character in a question picks the findings that they're in, and hides no one else's value in those.
- Findings are in script order, then props, costumes and eyelines, then by item, character and line. Values are in order of character and value, takes by number, and a take's notes in an answer by first line.
- The disagreements that come with "which takes show it" ignore the `value` that was asked for.
- A question that nothing matches gets empty lists, even if there's no such scene.
- In a search, a scene can only be compared with a label, and not by `contains` or `like`. `scene starts_with "12"` finds 12 and 12A, but not 120. Ties are sorted by scene, take and first line.
- A search matches and sorts authors and kinds as it does other names, so their case doesn't count.
- With `contains`, `starts_with` and `like`, a space at either end of the text counts, so `starts_with "ann "` finds Ann Lee and not Annabel.
- Each query that's answered is saved, with no quota or expiry. One that's refused isn't saved.
