# Printed Take Lookup

An HTTP service on Postgres for a film's continuity notes. The script supervisor logs props, costumes and eyelines for each take. Crew sign in and ask about them, and get answers from circled takes only, with every place where those takes disagree. Editors can send a cut list, and learn which cuts jump and which takes would mend them.

## Running it
Build it with `stet build`, and give it a Postgres database in UTF-8, version 14 or later. It makes its own tables and its first admin, and listens on 127.0.0.1:8080 unless `HOST` or `PORT` is set.

    export DATABASE_URL=postgres://localhost/continuity
    ADMIN_NAME=admin ADMIN_PASSWORD='a long password' tmp/main

Then, in another shell, log two takes and ask which hand held the glass:

    token=$(curl -s 127.0.0.1:8080/login --json '{"name":"admin","password":"a long password"}' |
      sed 's/.*"token":"\([^"]*\)".*/\1/')
    call() { curl -s -X "$1" "127.0.0.1:8080$2" -H "Authorization: Bearer $token" --json "$3"; echo; }

    call PUT /scenes/12A/takes/1 '{"is_circled":true}'
    call PUT /scenes/12A/takes/2 '{"is_circled":true}'
    call POST /scenes/12A/takes/1/notes \
      '{"kind":"prop","character":"Anna","item":"glass","value":"left","first_line":38,"last_line":45}'
    call POST /scenes/12A/takes/2/notes \
      '{"kind":"prop","character":"Anna","item":"glass","value":"right","first_line":42,"last_line":50}'

    call POST /questions/takes '{"item":"glass","value":"left"}'
    call POST /questions/disagreements '{}'
    call POST /search '{"filter":"scene >= \"12A\" and prop = \"glass\"","sort":"character,-take"}'
    call POST /questions/line '{"scene":"12A","line":42,"item":"glass"}'

The last answer is:

    {"asked_by":"admin","findings":[{
      "subject":{"scene":"12A","kind":"prop","item":"glass"},
      "first_line":42,"last_line":42,"takes_disagree":true,"values":[
        {"character":"anna","value":"left","takes":[1]},
        {"character":"anna","value":"right","takes":[2]}]}]}

## Upgrading
1. Back up the database.
2. Stop every copy of the older build.
3. Start the new one. It gives the saved notes today's spelling before it serves, and they keep their ids and authors.

After that, a build that spells names in an older way refuses to start, so going back to one means restoring the backup. A copy that you left running isn't stopped. The database gives its notes today's spelling, so none is left out of a comparison, but a question that it's asked about a name may miss notes.

## Notes
A note has a `kind`, a `character`, a `first_line` and a `last_line`, and these. Takes are compared on one *subject* at a time, and only within one label, except in a cut list. Two takes *disagree* at a line if both have a note on the subject there, and one has a value that the other lacks.

| `kind` | `item` | `value` | Its subject |
|-|-|-|-|
| `prop` | The prop | `left`, `right`, `both` or `neither` | The prop, whoever holds it |
| `costume` | The garment | Its state, such as `buttoned` | That character's garment |
| `eyeline` | Left out | Where they look | That character's eyeline |

## Routes
The roles are `crew`, `supervisor` and `admin`, and each may do all that the one before it may. Fields in brackets are optional.

| Who | Route | Fields | What it does |
|-|-|-|-|
| Anyone | `POST /login` | name, password | Returns a bearer `token` |
| Anyone | `GET /healthz` | | Says whether the server is up |
| Crew | `POST /questions/line` | scene, line, [kind, character, item] | Gives each subject's values at that line, with their takes |
| Crew | `POST /questions/takes` | [scene, kind, character, item, value] | Lists the takes that show it, and the disagreements about it |
| Crew | `POST /questions/disagreements` | [scene, kind, character, item] | Lists each stretch of lines on which takes disagree, and says whether it `has_notes` |
| Crew | `POST /questions/cuts` | shots | Says which cuts jump, and which takes would mend them |
| Crew | `POST /search` | [filter, sort, limit, after] | Finds notes on circled takes |
| Crew | `GET /queries` | | Lists your questions and searches, or for an admin, everyone's |
| Crew | `GET /takes` | [?scene=] | Lists takes in script order |
| Crew | `PUT /password` | old_password, password | Ends your sessions, and returns a new token |
| Crew | `POST /logout` | | Ends this session |
| Supervisor | `PUT /scenes/:scene/takes/:number` | is_circled | Adds a take, or changes its circle |
| Supervisor | `POST /scenes/:scene/takes/:number/notes` | A note | Logs it. Send an `Idempotency-Key` to make a retry safe |
| Supervisor | `GET /scenes/:scene/takes/:number/notes` | | Lists a take's notes, circled or not |
| Supervisor | `DELETE /notes/:id` | | Deletes a note |
| Admin | `POST /crew` | name, password, role | Adds a member |
| Admin | `GET /crew` | | Lists the members |
| Admin | `PATCH /crew/:id` | [role, is_disabled] | Changes a member |
| Admin | `PUT /crew/:id/password` | password | Replaces a forgotten password |

An empty list of disagreements is only an all-clear if `has_notes` is true. That says that some note on a circled take matches every field that you asked. If it's false, there was nothing to compare, so check the spelling and the scene.

Lists of takes, notes and queries come in pages: pass `limit`, and a page's `next` as `after`. An answer to a question is never cut short.

A `filter` compares `scene`, `take`, `kind`, `character`, `item`, `prop`, `value`, `first_line`, `last_line`, `author` or `id` by `=`, `!=`, `<`, `<=`, `>`, `>=`, `in (…)`, `contains`, `starts_with` or `like`, joined by `and`, `or` and `not`. `prop` is a prop note's item, and null for other notes. A `sort` lists the same fields, with `-` for descending. A page's `next` gets 400 with a sort that's a different order.

## Cut lists
`shots` is 2 to 500 of `{scene, take, first_line, last_line}`, in screen order. They may skip lines, go back or reuse a take. If a shot's lines are backward, or its take doesn't exist or isn't circled, the list gets 400, with an error such as `shot 2 isn't circled`. That names the first such shot, counting from 1.

With the two takes above:

    call POST /questions/cuts '{"shots":[
      {"scene":"12A","take":1,"first_line":38,"last_line":42},
      {"scene":"12A","take":2,"first_line":43,"last_line":45}]}'

The answer has a cut for each two neighboring shots:

    {"asked_by":"admin","cuts":[{
      "from":{"scene":"12A","take":1,"line":42},"to":{"scene":"12A","take":2,"line":43},
      "verdict":"jumps",
      "subjects":[{"subject":{"kind":"prop","item":"glass"},"result":"jumps",
        "before":[{"character":"anna","value":"left"}],"after":[{"character":"anna","value":"right"}]}],
      "instead":[{"scene":"12A","take":1}],"instead_earlier":[]}]}

Labels with the same number, such as 12, 12A and 12B, are *setups* of one scene. A cut between different numbers has the verdict `new_scene`, and all of its lists are empty. Otherwise `subjects` has each subject with a note at `from` or at `to`, with all of its values there, and the first `result` that fits:

| `result` | When |
|-|-|
| `unlogged` | One side has no note on it |
| `matches` | Both sides have the same values |
| `changes` | The change is part of the action: the `to` line is right after the `from` line, at least one of the two takes has notes on it at both lines, and they disagree about it at neither |
| `jumps` | Anything else |

The verdict is `jumps` if any subject jumps. Otherwise it's `unsure` if any is unlogged or there are none, and otherwise `clean`.

If a cut jumps, `instead` lists each circled take, in any setup of the scene, that could replace the later shot on the same lines. They're in order of label and then number, and the earlier shot's own take may be one. Such a take meets all of these:
- It has a note, on anything, at that shot's last line.
- With it, this cut doesn't jump, and no subject that jumped is unlogged.
- With it, the cut to the next shot, if there is one, doesn't jump.

Often the earlier shot is the odd one out, so `instead_earlier` lists the circled takes that could replace that one on the same lines. They're in the same order, and the later shot's own take may be one. Such a take meets all of these:
- It has a note, on anything, at that shot's first line. Above, take 2 has none at line 38.
- With it, this cut doesn't jump, and no subject that jumped is unlogged.
- With it, the cut from the previous shot, if there is one, doesn't jump.

Both lists are always there, and are empty unless the cut jumps. Each cut is judged against the list as it was sent, so pick a take from one list or the other, and then send the cut list again.

## Limits
- **Every admin who is added by `ADMIN_NAME` is permanent.** Starting the server with a new name there adds another, with the first admin's powers: they can demote or disable any admin who was added by `POST /crew`, or replace their password. Nobody else can do that to them, not even the first admin. If they leave, or their password is lost, it takes a change in the database.
- **Notes have no order within a line.** If the glass goes from left to right during a line in one take, and from right to left in another, both have both values there, and they're said to agree. A cut on such a line has both values on that side too.
- **Only what's logged is compared.** A take with no note on a subject at a line disagrees with nothing there. A `clean` cut says nothing about what neither side has a note on, and an offered take may leave a cut `unsure`.
- **One name means one prop in a scene and all of its setups.** Takes that give it to different people disagree, so two glasses need two names.
- **Single and double marks stay different,** since they also mean feet and inches. Every style of quotation mark is saved as `'` or `"`, and any run of dashes as one hyphen. So `«hero» glass` is `"hero" glass`, but `'hero' glass` is another prop.
- **A space beside a mark still counts.** `« hero » glass` isn't `«hero» glass`, and `glass - tall` isn't `glass-tall`.
- **Some other spellings make different names,** whose takes aren't compared: full-width letters, a Cyrillic letter that looks like a Latin one, and Turkish capitals (IŞIK and Işık). Names sort by their bytes, so Émile comes after Zoe.
- **Suffixes sort as in a dictionary,** so 12AA comes between 12A and 12B, and not after 12Z.
- **A search only sees circled takes.** A supervisor reads another take's notes from the take itself. Crew can't read those, but can estimate how many there are from the gaps in notes' ids.
- **A film may have up to 400,000 circled notes, on a server with 1 GB of memory.** That's with ordinary names, and one question about the whole film at a time. Such a question holds all of the film's notes, however short its answer is, and takes up to 600 MB and about 3 seconds. So add 700 MB for each other one that may be asked at once, or some will get 500. If every name has 200 letters, one takes up to 3.5 GB and 15 seconds, and the server needs 5 GB. Its memory is `STET_MEMORY`, as in `STET_MEMORY=2G`, or else all of its container's or machine's, and Postgres needs its own.
- **The true limit is on what one question needs, and not on the count.** It gets 500 if it needs over 4 GiB, or over three quarters of the server's memory, and it fails if it takes over 30 seconds. Under 400,000 notes, that can happen with the longest names in an alphabet that takes more bytes, or with thousands of different values for one subject at once. Ask about a scene or an item instead.
- **A cut list takes longer the more takes there are to try.** 500 shots across a film of 399,000 notes take under 2 seconds. With every cut jumping in one scene of 300 circled takes, each with 200 subjects at once, they take about 20 seconds, and a list that takes over 30 fails with 503. The request's body may be up to 1 MiB.

## What's proved
The proofs about answers start from the notes that were read from the database, and stop before the answer is written as JSON. So they leave out these:
- Reading your question, and fetching its notes, are only tested. That includes keeping to the scene that you asked about, and knowing which takes are circled.
- Two names are the same only if they were saved in the same spelling, and spelling is only tested. Takes that spell a prop in two ways aren't compared.
- Search is only tested, including that it never shows an uncircled take.
- A large question may fail, and get no answer.

For questions about a line, about disagreements and about which takes show it:
- A note on lines a to b covers line n exactly when a ≤ n ≤ b.
- Each value and take in an answer comes from a note on a circled take that covers those lines. Uncircled takes' notes change nothing in the answer, not even its order.
- An answer about a line has just the subjects that you asked about and that have a circled note there. Each has all of its values with all of their takes, and says whether the takes disagree. Nothing is repeated.
- Every line on which circled takes disagree about what you asked is reported, in a stretch of lines. The takes really disagree about it on each line of that stretch, which gives all of the values and takes, once each.
- A subject's stretches are in the order of their lines and never overlap. Two that touch never have the same list of values and takes.
- `has_notes` is true exactly when a note on a circled take matches the kind, character and item that you asked about. It's never false beside a disagreement.
- "Which takes show it" lists exactly the matching notes on circled takes, each under its own take. It repeats no take or note.

For a cut list:
- There's one cut for each two neighboring shots, in order.
- A cut within a scene has just the subjects with a circled note on either side, each with all of its values. Nothing is repeated.
- Results and verdicts follow the rules under "Cut lists", so a cut is never `clean` if a subject jumps or is unlogged.
- `instead` and `instead_earlier` have exactly the takes that meet their conditions there, once each, and are empty unless the cut jumps.
- If you swap in one offered take and change nothing else, neither cut beside it has the verdict `jumps`. Either may be `unsure`, and so could still jump on screen.
- An offered take is circled, and uncircled takes' notes change nothing in the answer.

For the rest of the service:
- Scene labels compare by number and then suffix. Of any two different labels, just one comes first, and the order never goes in a circle. The keys that the database sorts by have that same order. That replies list their scenes in this order is only tested.
- A saved scene label reads back as the same label.
- Every route but `POST /login` and `GET /healthz` requires a signed-in caller. The server library is trusted to enforce that. Which role may use a route is only tested.

## What's checked at run time
The database refuses these writes, whichever program sends them:
- A take whose label and sort key name different scenes, or whose label isn't in its one standard spelling.
- A note whose first line is after its last, and a note or a query that has no member.
- A new note with a wholly invisible name. In other names, it makes quotes and dashes plain and drops invisible characters.

## What's only tested
- Reading the right notes from the database, writing answers as JSON, and the order of subjects, values and takes. Whole replies are compared with a plain model of three scenes, as notes are logged and deleted and circles change, and with each way to narrow a question (src/model.tests).
- The same for a cut list, whose whole replies are compared with a model too (src/cut_model.tests). Refusing a list for its length or for a bad shot is only tested as well (src/cut.tests).
- Search. Its filters, orders and pages are compared with that model too (src/search_model.tests).
- That a crew member's whole reply to a search or a question, including its cursor or its refusal, is the same whatever the uncircled takes' notes say (src/uncircled.tests). How long a reply takes isn't compared.
- That each kind of question is answered on a film of 399,000 notes, in 1 GB (test/largest_film.py). slow/longest_names.sh does the same with the longest names, in 5 GB. The gate doesn't run that one, so give it `PROGRAM`, `PORT` and an empty `DATABASE_URL` by hand.
- That an answer is about one moment, even while the log is changing.
- Reading a scene label in another spelling, such as 012a.
- Saving and matching a name in one spelling, whatever its case, spacing, invisible characters or style of quote or dash (src/name.tests, src/spelling.tests). The same for notes from older builds, and that such a build doesn't start (src/database.tests).
- Sign-in, roles, that each note and query carries the right member, and that a query which can't be saved isn't answered.
