#!/usr/bin/env python3
"""Sends the built server the largest requests that it accepts, about a film of ordinary size.

Those are the longest filter, the longest cut list and the largest pages. The film is logged through
the routes by four writers at once, and has to outlast a kill. Its notes follow a pattern, so every
answer is known beforehand. largest_film.py tries the other limit, on the number of notes.

Arguments, if any, are the numbers of scenes, of takes in each scene and of notes on each take.
"""
import sys
from concurrent.futures import ThreadPoolExecutor

from harness import Client, sign_in, start_server

SCENES, TAKES, NOTES = map(int, sys.argv[1:] or (100, 10, 10))


def label(index):
    return f"{index // 3 + 1}{['', 'A', 'B'][index % 3]}"


def shoot(token, scene):
    """Every take but the last is circled. Take 1 uses the right hand, and the others the left."""
    client = Client(token)
    for take in range(1, TAKES + 1):
        path = f"/scenes/{scene}/takes/{take}"
        client.call("PUT", path, {"is_circled": take < TAKES})
        for n in range(NOTES):
            client.call("POST", f"{path}/notes", {
                "kind": "prop", "character": "Anna", "item": "glass",
                "value": "right" if take == 1 else "left",
                "first_line": 10 * n + 1, "last_line": 10 * n + 5,
            }, status=201)


def check_answers(client, scenes):
    values = [
        {"character": "anna", "value": "left", "takes": list(range(2, TAKES))},
        {"character": "anna", "value": "right", "takes": [1]},
    ]
    [finding] = client.ask("/questions/line", scene=scenes[-1], line=5)["findings"]
    assert finding["takes_disagree"] and finding["values"] == values

    found = client.ask("/questions/disagreements")["disagreements"]
    places = [(it["subject"]["scene"], it["first_line"], it["last_line"]) for it in found]
    assert places == [(scene, 10 * n + 1, 10 * n + 5) for scene in scenes for n in range(NOTES)]
    assert all(it["values"] == values for it in found)

    showing = client.ask("/questions/takes")
    takes = [(take["scene"], take["take"]) for take in showing["takes"]]
    assert takes == [(scene, take) for scene in scenes for take in range(1, TAKES)]
    assert showing["disagreements"] == found

    longest_filter = " or ".join(f'prop contains "{n:0100}"' for n in range(450)) + " or take = 1"
    page = client.ask("/search", filter=longest_filter, sort="-scene", limit=500)
    assert page["items"][0]["scene"] == scenes[-1]
    assert len(page["items"]) == min(500, SCENES * NOTES)


def check_cut_list(client, scenes):
    """Sends the longest list, which goes through the film and cuts to take 1 in each setup."""
    def number(scene):
        return scene.rstrip("AB")

    shots = [
        {"scene": scenes[index % SCENES], "take": take, "first_line": first, "last_line": first + 1}
        for index in range(250) for take, first in [(2, 1), (1, 3)]
    ]
    cuts = client.ask("/questions/cuts", shots=shots)["cuts"]
    assert [cut["verdict"] for cut in cuts] == [
        "jumps" if number(earlier["scene"]) == number(later["scene"]) else "new_scene"
        for earlier, later in zip(shots, shots[1:])
    ]
    for cut in cuts[::2]:
        setups = [scene for scene in scenes if number(scene) == number(cut["to"]["scene"])]
        assert cut["instead"] == [
            {"scene": scene, "take": take} for scene in setups for take in range(2, TAKES)
        ]
        assert cut["instead_earlier"] == [{"scene": scene, "take": 1} for scene in setups]

    # A whole page of the longest lists can be read back.
    for _ in range(100):
        client.call("POST", "/questions/cuts", {"shots": shots[:1] * 500})
    saved = client.call("GET", "/queries")["items"]
    assert [query["asked"]["shots"] for query in saved] == [shots[:1] * 500] * 100


def main():
    server = start_server()
    try:
        token = sign_in()
        scenes = [label(index) for index in range(SCENES)]
        with ThreadPoolExecutor(4) as pool:
            list(pool.map(lambda scene: shoot(token, scene), reversed(scenes)))

        # The notes and the session outlast the server.
        server.kill()
        server.wait()
        server = start_server()
        check_answers(Client(token), scenes)
        check_cut_list(Client(token), scenes)

        server.terminate()
        assert server.wait(30) == 0
    finally:
        server.kill()


main()
