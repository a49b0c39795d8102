# Printed Take Lookup

This is an HTTP service for one film's continuity. The script supervisor logs the props, costumes and eyelines of each take. The crew ask questions, such as which hand held the glass at line 42, and are told every place where the takes disagree. Editors can send a cut list, and learn which cuts will jump and which takes would mend them.

A *take* is one recorded attempt at a scene. The good ones are *circled*, or printed, and only those go to the editors, so only those count in an answer. A scene is shot from several camera positions, called *setups*, whose labels share its number, as 12, 12A and 12B do.

## Running it
You need a Postgres database in UTF-8, version 14 or later. The server makes its own tables and its first admin, and listens on 127.0.0.1:8080 unless `HOST` or `PORT` is set.

    stet build
    createdb --encoding=UTF8 --template=template0 continuity
    export DATABASE_URL=postgres://localhost/continuity
    ADMIN_NAME=admin ADMIN_PASSWORD='a long password' tmp/main

Then, in another shell, log two takes and ask which hand held the glass:

    token=$(curl -s 127.0.0.1:8080/login --json '{"name":"admin","password":"a long password"}' |
      sed 's/.*"token":"\([^"]*\)".*/\1/')
    call() { curl -s -X "$1" "127.0.0.1:8080$2" -H "Authorization: Bearer $token" --json "$3"; echo; }

    call PUT /scenes/12A/takes/1 '{"is_circled":true}'
    call PUT /scenes/12A/takes/2 '{"is_circled":true}'
    call POST /scenes/12A/takes/1/notes \
      '{"kind":"prop","character":"Anna","item":"glass","value":"left","first_line":38,"last_line":45}'
    call POST /scenes/12A/takes/2/notes \
      '{"kind":"prop","character":"Anna","item":"glass","value":"right","first_line":42,"last_line":50}'
    call POST /questions/line '{"scene":"12A","line":42,"item":"glass"}'

The last answer is:

    {"asked_by":"admin","findings":[{
      "subject":{"scene":"12A","kind":"prop","item":"glass"},
      "first_line":42,"last_line":42,"takes_disagree":true,"values":[
        {"character":"anna","value":"left","takes":[1]},
        {"character":"anna","value":"right","takes":[2]}]}]}

## Routes
The roles are `crew`, `supervisor` and `admin`, and each may do all that the one before it may. Fields in brackets are optional.

| Who | Route | Fields | What it does |
|-|-|-|-|
| Anyone | `POST /login` | name, password | Returns a bearer `token` |
| Anyone | `GET /healthz` | | Says whether the server is up |
| Crew | `POST /questions/line` | scene, line, [kind, character, item] | Gives each subject's values at that line, with their takes |
| Crew | `POST /questions/takes` | [scene, kind, character, item, value] | Lists the takes that show it, and the disagreements about it |
| Crew | `POST /questions/disagreements` | [scene, kind, character, item] | Lists each stretch of lines on which takes disagree, and says whether it `has_notes` |
| Crew | `POST /questions/cuts` | shots | Says which cuts jump, and which takes would mend them |
| Crew | `POST /search` | [filter, sort, limit, after] | Finds notes on circled takes |
| Crew | `GET /queries` | | Lists your questions and searches, or for an admin, everyone's |
| Crew | `GET /takes` | [?scene=] | Lists takes in script order |
| Crew | `PUT /password` | old_password, password | Ends your sessions, and returns a new token |
| Crew | `POST /logout` | | Ends this session |
| Supervisor | `PUT /scenes/:scene/takes/:number` | is_circled | Adds a take, or changes its circle |
| Supervisor | `POST /scenes/:scene/takes/:number/notes` | A note | Logs it. Send an `Idempotency-Key` to make a retry safe |
| Supervisor | `GET /scenes/:scene/takes/:number/notes` | | Lists a take's notes, circled or not |
| Supervisor | `DELETE /notes/:id` | | Deletes a note |
| Admin | `POST /crew` | name, password, role | Adds a member |
| Admin | `GET /crew` | | Lists the members |
| Admin | `PATCH /crew/:id` | [role, is_disabled] | Changes a member |
| Admin | `PUT /crew/:id/password` | password | Replaces a forgotten password |

An empty list of disagreements is only an all-clear if `has_notes` is true, which means that a circled note matches every field that you asked. If it's false, check the spelling and the scene.

An answer to a question always comes whole. Takes, notes and searches come in pages of up to 500, and queries in pages of up to 100. Pass `limit`, and a page's `next` as `after`.

**Every admin who is added by `ADMIN_NAME` is permanent,** and starting the server with a new name there adds another. Only they can demote, disable or reset the password of an admin who was added by `POST /crew`. Nobody can do that to them, not even another such admin. If one leaves, or loses their password, it takes a change in the database.

## Notes
A note has a `kind`, a `character`, a `first_line`, a `last_line` and the fields below. Takes are compared on one *subject* at a time, and only within one label, except in a cut list.

| `kind` | `item` | `value` | Its subject |
|-|-|-|-|
| `prop` | The prop | `left`, `right`, `both` or `neither` | The prop, whoever holds it |
| `costume` | The garment | Its state, such as `buttoned` | That character's garment |
| `eyeline` | Left out | Where they look | That character's eyeline |

Two takes *disagree* at a line if both have a note on the subject there, and one has a value that the other lacks. That has three limits:
- Only what's logged is compared, so a take with no note there disagrees with nothing.
- Notes have no order within a line. If the glass goes from left to right during a line in one take, and from right to left in another, both have both values, and they're said to agree. A cut on that line has both values on that side too.
- One name means one prop in a scene and all of its setups. Takes that give it to different people disagree, so two glasses need two names.

### Labels and names
A label is a number up to 999,999 and up to 8 letters from A to Z, so A12 is refused. Case and leading zeros don't count. The letters sort as in a dictionary, so 12AA comes between 12A and 12B, and not after 12Z. Lines and takes are numbered from 1 to 999,999.

A character, an item or a value is saved in lower case, with single spaces and nothing invisible. Every style of quotation mark becomes `'` or `"`, and any run of dashes one hyphen, so `«Hero» glass` is `"hero" glass`. What's saved must have 1 to 200 characters. Any other visible difference makes another name:
- Single and double marks stay different, since they also mean feet and inches.
- A space beside a mark counts, so `glass - tall` isn't `glass-tall`.
- Accents count, and so do full-width letters, a Cyrillic letter that looks like a Latin one, and Turkish capitals (IŞIK and Işık).
- Different words are different values, so "open" disagrees with "unbuttoned".

Names sort by their bytes, so Émile comes after Zoe.

## Searching
This finds the circled notes about the glass, from scene 12A on:

    call POST /search '{"filter":"scene >= \"12A\" and prop = \"glass\"","sort":"character,-take"}'

A `filter` compares `scene`, `take`, `kind`, `character`, `item`, `prop`, `value`, `first_line`, `last_line`, `author` or `id` by `=`, `!=`, `<`, `<=`, `>`, `>=`, `in (…)`, `contains`, `starts_with` or `like`, joined by `and`, `or` and `not`. `prop` is a prop note's item, and null for other notes. A `sort` lists the same fields, with `-` for descending. A page's `next` gets 400 with a sort that's a different order.

A search only sees circled takes. Crew can't read other takes' notes, but can estimate how many there are from the gaps in notes' ids.

## Cut lists
`shots` lists 2 to 500 shots in screen order, in a body of up to 1 MiB. They may skip lines, go back or reuse a take. If a shot's lines are backward, or its take doesn't exist or isn't circled, the list gets 400, with an error such as `shot 2 isn't circled`. That names the first such shot, counting from 1.

With the two takes from "Running it", send:

    call POST /questions/cuts '{"shots":[
      {"scene":"12A","take":1,"first_line":38,"last_line":42},
      {"scene":"12A","take":2,"first_line":43,"last_line":45}]}'

The answer has a cut for each two neighboring shots:

    {"asked_by":"admin","cuts":[{
      "from":{"scene":"12A","take":1,"line":42},"to":{"scene":"12A","take":2,"line":43},
      "verdict":"jumps",
      "subjects":[{"subject":{"kind":"prop","item":"glass"},"result":"jumps",
        "before":[{"character":"anna","value":"left"}],"after":[{"character":"anna","value":"right"}]}],
      "instead":[{"scene":"12A","take":1}],"instead_earlier":[]}]}

A cut between labels with different numbers has the verdict `new_scene`, and all of its lists are empty. Otherwise `subjects` has each subject with a note at `from` or at `to`, with all of its values there, and the first `result` that fits:

| `result` | When |
|-|-|
| `unlogged` | One side has no note on it |
| `matches` | Both sides have the same values |
| `changes` | The change is part of the action: the `to` line is right after the `from` line, at least one of the two takes has notes on it at both lines, and they disagree about it at neither |
| `jumps` | Anything else |

The verdict is `jumps` if any subject jumps. Otherwise it's `unsure` if any is unlogged or there are none, and otherwise `clean`. A `clean` cut says nothing about what neither side has a note on.

If a cut jumps, `instead` offers the takes that could replace the later shot on the same lines, and `instead_earlier` those that could replace the earlier one. Otherwise both are empty. Each lists, by label and then number, every circled take in any setup of the scene that meets all of these, even if it's the other shot's own take:
- It has a note, on anything, at the shot's far end from the cut. That's the later shot's last line, or the earlier shot's first. Above, take 2 has none at line 38.
- With it, this cut doesn't jump, and no subject that jumped is unlogged.
- With it, the cut at the shot's far end, if there is one, doesn't jump.

An offered take may leave a cut `unsure`. Each cut is judged against the list as it was sent, so takes that are offered for neighboring shots may jump against each other. Pick one take, and then send the list again.

## Upgrading
1. Back up the database.
2. Stop every copy of the older build.
3. Start the new one. It gives the saved notes today's spelling before it serves, and they keep their ids and authors.

After that, a build that spells names in an older way refuses to start, so going back to one means restoring the backup. A copy that you left running isn't stopped. The database respells the notes that it logs, but its own answers about a name may miss notes.

## Memory and time
A film may have up to 400,000 circled notes. A question about the whole film holds all of them, however short its answer is.

| With | One such question takes up to | The server needs |
|-|-|-|
| Ordinary names | 600 MB and about 3 seconds | 1 GB, and 700 MB for each other one that's asked at once |
| Names of 200 letters | 3.5 GB and 15 seconds | 5 GB, for one at a time |

With less, some questions get 500. The server's memory is `STET_MEMORY`, as in `STET_MEMORY=2G`, or else all of its container's or machine's. Postgres needs its own.

The true limit is on what one question needs. It gets 500 if it needs over 4 GiB, or over three quarters of the server's memory, and it fails if it takes over 30 seconds. Under 400,000 notes, that can happen with the longest names in an alphabet that takes more bytes, or with thousands of values for one subject at once. Ask about a scene or an item instead.

A list of 500 shots across such a film takes under 2 seconds. If every cut jumps, in one scene of 300 circled takes that each have 200 subjects at once, it takes about 20 seconds. A list that takes over 30 gets 503.

## What's proved
The proofs about answers start from the notes that were read from the database, and stop before the answer is written as JSON. They don't say that a large question gets an answer.

In a question or a cut list, notes that are marked as uncircled change nothing in the answer, not even its order. A note on lines a to b covers line n exactly when a ≤ n ≤ b.

For questions:
- Each value and take in an answer comes from a circled note that covers those lines.
- An answer about a line has just the subjects that you asked about and that have a circled note there. Each has all of its values with all of their takes, once each, and says whether the takes disagree.
- Every line on which circled takes disagree about what you asked is reported, in a stretch of lines. They really disagree on each line of that stretch, which gives all of the values and takes, once each.
- A subject's stretches are in order and never overlap, and two that touch never have the same list of values and takes.
- `has_notes` is true exactly when a circled note matches the kind, character and item that you asked about. It's never false beside a disagreement.
- "Which takes show it" lists exactly the matching circled notes, each under its own take, and repeats none.

For a cut list:
- There's one cut for each two neighboring shots, in order.
- Its subjects, values, results, verdict and offers are exactly those that "Cut lists" describes, once each. Their order is only tested.
- If you swap in one offered take and change nothing else, that take is circled, and neither cut beside it has the verdict `jumps`.

For the rest:
- Labels compare by number and then suffix. Of two different labels just one comes first, and the order never goes in a circle. The keys that the database sorts by have the same order, and a saved label reads back as itself.
- Every route but `POST /login` and `GET /healthz` requires a signed-in caller. The server library is trusted to enforce that.

## What's only tested
- Reading a question, fetching its notes, ordering the answer and writing it as JSON are only tested. That includes keeping to the scene, knowing which takes are circled and refusing a bad cut list. Whole replies are compared with plain models as the log changes (src/model.tests, src/cut_model.tests).
- Search is only tested, against such a model (src/search_model.tests). Tests also show that a crew member's whole reply is the same whatever uncircled takes' notes say, though they don't compare how long it takes (src/uncircled.tests).
- The spelling of names and labels is only tested (src/name.tests, src/spelling.tests, src/scene.tests), and so is upgrading (src/upgrade.tests).
- Tests cover sign-in, roles, the member on each note and query, that an unsaved query isn't answered, and that an answer is about one moment while the log changes.
- The scripts in test/ send the largest requests, and ask about 399,000 notes in 1 GB. slow/longest_names.sh does that with the longest names, in 5 GB. The gate doesn't run it, so give it `PROGRAM`, `PORT` and an empty database's `DATABASE_URL` by hand.

The database also checks each write, whichever program sends it. It refuses a take whose label isn't the standard spelling of its sort key's scene, a note whose lines are backward, a new note with a wholly invisible name, and a note or a query with no member.
