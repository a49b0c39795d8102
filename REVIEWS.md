# Reviews

## 2027-01-07, at ce9bcf5
Three bugs were found, all in what isn't proved. None loses data.

### What was tried
All of this went through a running server on Postgres, and showed no bug but those below.
- 40 random logs against a separate model, written from README.md: 19,960 cuts with both lists of offers, 7,680 line questions, the other two questions, and 1,542 pages of sorted searches. They had ties, several values at a line, deleted notes, uncircled takes and line 999,999.
- Odd names, labels, filters, sorts and cursors, and each reason to refuse a cut list.
- The routes as a stranger, as crew and as a supervisor, and admins changing each other.
- Repeated requests, and 16 writers during 8 whole-film questions. The server was killed three times during 3,000 retried notes, and none was lost or doubled.
- Films of 180,000 to 390,000 notes, which were loaded by SQL, and a scene with 60,000 notes on one subject.

### Bugs, worst first
**1. Some styles of quote or dash hide a disagreement, or make one up.**
- Input: circle takes 1 and 2 of a scene. On lines 1 to 60, Anna holds a prop in her `left` hand in take 1, and in her `right` in take 2. Its `item` is spelled as in any row here.

  | Take 1 | Take 2 | |
  |-|-|-|
  | `“hero” glass` | `«hero» glass` | French quotes |
  | `"hero" glass` | `'hero' glass` | Double and single quotes |
  | `Anna's glass` | `Anna´s glass` | U+00B4, which is often typed as an apostrophe |
  | `glass--tall` | `glass—tall` | The dash that a tablet makes of two hyphens |

- Right answer: one prop, on which the takes disagree. NOTES.md's rule 10 says that a name's "style of quote or dash never hide a disagreement, or make one up". README.md says the same, and its Limits don't except these.
- What it did: `/questions/disagreements` gave an empty list. `/questions/line`, with take 1's spelling, gave only `left`, with `takes_disagree: false`. A cut from take 1 to take 2 was `unsure`, and not `jumps`.
- The other way round, the eyelines `Ben's door` and `Ben´s door` were reported as a disagreement. `‹ ›`, the backtick, U+02BB and the hyphens U+2043 and U+FE63 also make different names.

**2. Questions fail on films well under the stated size.**
- Input: scenes 1 to N, each with 5 setups of 4 circled takes. Each take has 50 notes: 4 props and 6 costumes, over 5 stretches of 10 lines. That's 1,000 notes a scene. Names are ordinary (`anna`, `detective morales`, `car keys`, `buttoned`), and 1 note in 20 has the other value.
- Right answer: an answer, for any N under 400. NOTES.md allows a film "fewer than 400,000 circled notes", and README.md puts the failure "at 400,000 notes".
- What it did: tmp/main gave 500, "this needs more than a request's memory limit", at these sizes.

  | Request | Answered at | 500 at |
  |-|-|-|
  | `/questions/takes` with `{}` | 220,000 | 240,000 |
  | `/questions/takes` with `{"value":"buttoned"}` | 260,000 | 280,000 |
  | `/questions/takes` with `{"character":"nobody"}` | 260,000, in 50 bytes | 280,000 |
  | `/questions/disagreements` with `{}` | 260,000, in 3 MB | 280,000 |
  | `/questions/cuts` with 500 shots that visit every scene | 320,000, in 75 KB | 340,000 |

- README.md says that it's the answer that "has to fit in 256 MB", but these answers are far smaller. Asking by scene or item still worked at 390,000.

**3. An admin who is added later by `ADMIN_NAME` can take over other admins, and can't be disabled.**
- Input: start with `ADMIN_NAME=admin`, and add `bo` as an admin by `POST /crew`. Restart with `ADMIN_NAME=newboss`. As newboss, send `PUT /crew/:id/password` and then `PATCH /crew/:id` with `{"is_disabled":true}`, both for bo. As admin, try to disable newboss, demote them and replace their password.
- Right answer: 403 for newboss, and 204 for admin. NOTES.md says "Only the first admin can change another admin", and speaks of an admin who is added later by `ADMIN_NAME` as someone else. README.md calls only the first admin permanent.
- What it did: newboss got 204 both times, and admin got 403 all three times. `GET /crew` shows newboss as an ordinary `admin`. It takes control of the server's settings to set this up, and the owner may prefer to change the rule.

### Known gaps, for the owner to decide
README.md or NOTES.md names each of these. Each was tried, and could hurt a user.
- **`instead_earlier` has a third condition that the ticket doesn't** (the open question in NOTES.md). With the ticket's glass notes, 12A/1 on 11-20 and 12/1 on 21-30 get four offers. Put 12A/1 on 1-10 in front, and they get none. In the random lists, that condition emptied the list for 247 of 1,752 cuts that jumped.
- **An offered take may only hide the next cut's jump.** Take 1 has the glass left throughout, and take 2 right. Take 3 has it left on line 11 alone, and a hat on line 20. For take 1 on 1-10, take 2 on 11-20 and take 2 on 21-30, take 3 is offered. With it, the second cut goes from `clean` to `unsure`, and the glass still has to change hands.
- **Only a cut list compares setups.** With the glass left in 12B/1 and right in 12A/1, asking about that line of 12B gives `left`, with no warning.
- **Opposite moves within a line agree.** Left to right on line 42 in one take, and right to left in another, gives `takes_disagree: false` there, and a cut from one's line 42 to the other's is `clean`.
- **Two props with one name make up a disagreement.** Anna's and Ben's `glass` in take 1 disagree with take 2, which logs only Anna's, in the same hand.
- **`IŞIK` and `Işık`, or a full-width letter, hide a disagreement,** just as in bug 1.
- **A scene such as A12 can't be logged.** Adding its take gets 404, "scene: it wasn't found", which doesn't say why.
- **An admin can write as a supervisor,** by replacing their password. The note then has the supervisor's name.
- **Nobody can disable the first admin or replace their password,** even if they leave or it leaks.
- **The heaviest cut list is near the time limit.** README.md's case of 300 takes with 200 subjects took 15 to 20 s in tmp/main, and got 503 after 30 s under `stet run`.

## 2027-01-07, second review, at d3ee9dd
Two more bugs were found. Both hide a disagreement through a name's spelling, and neither loses data. The code hasn't changed since the review above, so its three bugs and its gaps are still open.

### What was tried
This looked where the review above didn't. All of it went through running servers on Postgres 15, and showed no bug but those below.
- Two copies on one database: a logout, a demotion and a new password on one held at once on the other. Sixteen sends of one `Idempotency-Key` across both made one note.
- 603 database connections cut at random, during 2,000 retried notes and 1,000 questions and searches. No note was lost or doubled. Each reply was either 503 or the same whole answer as before.
- Keys reused with another body, take or member, and after a delete, a demotion or a lost circle.
- An upgrade from the build at d03db53, and going back to it.
- About 80 more filters and sorts, such as NUL, deep nesting and lists of 10,000 values. Pages whose last note was deleted or uncircled, names of 200 four-byte characters, odd members' names and broken JSON.
- Case, spacing and invisible characters in several scripts.
- On 180,000 notes: searches with 500 members, and 32 whole-film questions at once. Also 16 heavy cut lists at once, and README.md's commands.

Not tried: a database whose default collation isn't C, since the development role can't create one. The SQL for a sort by `author` names no collation, so its order may differ there.

### Bugs, worst first
**1. Some invisible characters hide a disagreement, or make one up.**
- Input: circle takes 1 and 2 of a scene. On lines 1 to 60, Anna holds `"glass"` in her `left` hand in take 1, and `"glass\ufffc"` in her `right` in take 2. U+FFFC is what text copied from a rich document has in place of a picture, and many fonts draw nothing for it. The blank U+2800 does the same, as do U+FFF9 to U+FFFB and U+1D159.
- Right answer: one prop, on which the takes disagree, or else 400 for the second note. NOTES.md's rule 10 says that invisible characters "never hide a disagreement, or make one up", and its other rules say that they "are dropped". README.md's Limits don't except these.
- What it did: both notes got 201, and the character was kept. `/questions/disagreements` gave an empty list. `/questions/line` for `glass` at line 42 gave only `left`, with `takes_disagree: false`. A cut from take 1 to take 2 was `unsure`, and not `jumps`.
- The other way round, a jacket that's `"buttoned"` in one take and `"buttoned\ufffc"` in the other was reported as a disagreement. A `character` that's only one of these characters got 201 too.

**2. A note that's logged through an older build, during or after an upgrade, stays out of comparisons.**
- Input: run the build at d03db53, and start today's on the same database. Circle takes 1 and 2 of a scene. Log `Anna’s glass`, with a curly apostrophe, as `left` in take 1 through the old copy. Log the very same name as `right` in take 2 through the new one. Stop both, start today's alone, and ask it.
- Right answer: one prop, on which the takes disagree, or else the old copy is refused. Rules 2 and 10 ask for that, and both names were typed alike. Replacing copies one at a time is ordinary, src/main.stet says that any number can share the database, and README.md doesn't say to stop them first.
- What it did: both notes got 201, and `/questions/disagreements` gave an empty list, before and after the restart. `/questions/line` for that name gave only `right`, with `takes_disagree: false`, and a cut between the takes was `unsure`.
- Going back does the same. The old build starts on the upgraded database with no warning. After upgrading again, the disagreement was missing, and a search for `item = "Anna’s glass"` found only take 2. Notes from before the first upgrade were compared rightly.
- This needs a build from before b0b3eb9 to have been deployed. But mending bug 1 here, or bug 1 above, changes the spelling again, so it matters to whoever does that.

### More known gaps, for the owner to decide
README.md or NOTES.md names each of these but the last. Each was tried, and could hurt a user.
- **A mistyped question looks like an all-clear.** With a disagreement about Anna's `wine glass` in scene 60, asking for the disagreements of item `glass`, of character `ana` or of a scene 61 that doesn't exist gives 200 and an empty list.
- **Capitals without their accents hide a disagreement.** Zoë's jacket `open` and ZOE's `buttoned` aren't compared. Nor are Ελένη's and ΕΛΕΝΗ's, though Greek drops its accents in capitals, and scripts give characters in capitals.
- **12AA sorts between 12A and 12B.** If the crew slates 12AA after 12Z, the takes are listed out of order, and a search from 12A to 12B includes 12AA.
- **Any supervisor can delete another's note, and nothing says which it was.** The disagreement goes with it. The row is gone, and the server's log has the caller and `DELETE /notes/:id`, without the id.
- **Any crew member can fill the database.** 1,000 searches with 65 KB filters, from one connection, added 68 MB of saved queries in 15 s. No route removes them.
- **On a small server, a few whole-film questions at once get 500.** On 180,000 notes with `STET_MEMORY=1G`, three of four `/questions/takes` with `{}` failed, though two at once were answered. With 2G, all of 16 were. The server stayed up. README.md gives only one answer's 256 MB.
