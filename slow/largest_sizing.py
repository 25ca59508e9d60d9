#!/usr/bin/env python3
"""Sizes a group for the largest load on the largest network, which takes some minutes.

The gate doesn't run this. Run it in an empty folder, with PROGRAM, PORT and URL set as for test/.
"""
import pathlib
import sys

sys.path.insert(0, str(pathlib.Path(__file__).resolve().parent.parent / "test"))

from built_server import await_finish, await_sizings, call, sign_in, start, timed
from largest import DESTINATIONS, HOURS, define_network, name, post_largest_load

server = start()
try:
    sign_in("/join")
    define_network()
    seeded = post_largest_load()

    # Halving the other groups leaves room for sizes up to 50,000.
    circuits = {name("g", g): 251 for g in range(1, 200)}
    run = "/runs/" + call("POST", seeded + "/replays", {"circuits": circuits})["run"]["id"]
    call("POST", run + "/sizings", {
        "group": name("g", 0),
        "target": 0.7,
        "hours": list(range(HOURS)),
        "destinations": [name("d", d) for d in range(DESTINATIONS)],
    })
    timed("play the load meanwhile", lambda: await_finish(run))
    [sizing] = timed("size the group", lambda: await_sizings(run, seconds=1800))
    print(sizing["status"], sizing["circuits"], sizing["worst"])
    assert sizing["status"] == "found"
    assert sizing["worst"]["blocked"] * 10 <= 7 * sizing["worst"]["offered"]
finally:
    server.kill()
    server.wait()
