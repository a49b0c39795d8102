#!/usr/bin/env python3
"""Asks the built server about the largest film that it's meant for, in the memory that we state.

That's 399,000 circled notes, which are loaded with psql, since logging them one by one would take
minutes. largest_requests.py logs a smaller film through the routes, and tries the limits on
requests.

Arguments, if any, are the server's memory, a length to pad each name to, and the share of notes
that are odd.
"""
import gc
import os
import subprocess
import sys

from harness import Client, sign_in, start_server

# README.md says that this much memory is enough.
MEMORY, NAME_LENGTH, ODD_SHARE = sys.argv[1:] or ("1G", 0, 0.05)
LABELS = [f"{number}{setup}" for number in range(1, 400) for setup in ["", "A", "B", "C", "D"]]

# Each take has 4 props and 6 costumes on each of 5 stretches.
FILM = f"""
create function pg_temp.padded(name text) returns text
return name || repeat('x', {NAME_LENGTH} - length(name));

insert into take (scene, scene_key, take_number, is_circled)
select number || setup, lpad(number::text, 6, '0') || setup, take_number, true
from generate_series(1, 399) number, unnest(array['', 'A', 'B', 'C', 'D']) setup,
  generate_series(1, 4) take_number;

select setseed(0);
insert into note (take_id, author_id, kind, character, item, value, first_line, last_line)
select take.id, st_member.id, kind, pg_temp.padded(character), pg_temp.padded(item),
  case when random() < {ODD_SHARE} then odd else usual end, line, line + 9
from take, st_member, generate_series(1, 41, 10) line, (
  select 'prop', 'detective morales', item, 'left', 'right'
  from unnest(array['car keys', 'wine glass', 'evidence bag', 'police notebook']) item
  union all
  select 'costume', character, item, pg_temp.padded('buttoned'), pg_temp.padded('open')
  from unnest(array['detective morales', 'anna']) character,
    unnest(array['leather jacket', 'overcoat', 'shirt collar']) item
) subjects (kind, character, item, usual, odd);
analyze take, note
"""


def check_whole_film(client):
    each_label = []
    for scene in LABELS:
        answer = client.call("POST", "/questions/disagreements", {"scene": scene})
        each_label += answer["disagreements"]
    assert len(each_label) > len(LABELS)
    whole = client.ask("/questions/disagreements")
    assert whole["disagreements"] == each_label and whole["has_notes"]

    showing = client.ask("/questions/takes")
    takes = [(take["scene"], take["take"], len(take["notes"])) for take in showing["takes"]]
    assert takes == [(scene, take, 50) for scene in LABELS for take in range(1, 5)]
    assert showing["disagreements"] == each_label

    nobody = client.ask("/questions/takes", character="nobody")
    assert nobody["takes"] == [] and nobody["disagreements"] == []

    notes = [note for take in showing["takes"] for note in take["notes"]]
    check_narrower(client, notes, each_label)


def check_narrower(client, notes, disagreements):
    """Narrows each question by each field in turn. It should get that part of the whole answer."""
    sample = next(note for note in notes if note["kind"] == "costume")
    for field in ["scene", "kind", "character", "item", "value"]:
        wanted = sample[field]
        found = [
            it for it in disagreements
            if field == "value"
            or any(part.get(field) == wanted for part in [it["subject"], *it["values"]])
        ]
        showing = client.ask("/questions/takes", **{field: wanted})
        shown = [note for take in showing["takes"] for note in take["notes"]]
        assert shown == [note for note in notes if note[field] == wanted]
        assert showing["disagreements"] == found
        if field != "value":
            answer = client.ask("/questions/disagreements", **{field: wanted})
            assert answer["disagreements"] == found

    assert len(client.ask("/questions/line", scene=LABELS[-1], line=42)["findings"]) == 10
    page = client.ask("/search", sort="-id", limit=500)
    assert page["items"] == sorted(notes, key=lambda note: -note["id"])[:500]


def check_cut_list(client):
    # This visits every scene, and then stays in the last one.
    shots = [
        {"scene": str(min(n, 399)), "take": n % 4 + 1, "first_line": 1, "last_line": 10}
        for n in range(1, 501)
    ]
    cuts = client.ask("/questions/cuts", shots=shots)["cuts"]
    assert [len(cut["subjects"]) for cut in cuts] == [0] * 398 + [10] * 101


def main():
    gc.disable()  # It would spend longer on the large answers than the server does.
    server = start_server(STET_MEMORY=MEMORY)
    try:
        subprocess.run(
            ["psql", "--no-psqlrc", "--quiet", "--set=ON_ERROR_STOP=1", os.environ["DATABASE_URL"]],
            input=FILM, text=True, stdout=subprocess.DEVNULL, check=True,
        )
        client = Client(sign_in())
        check_whole_film(client)
        check_cut_list(client)
    finally:
        server.kill()


main()
