#!/usr/bin/env python3
"""Sizes a group for the largest load on the largest network, which takes some minutes.

The gate doesn't run this. Run it in an empty folder, with PROGRAM, PORT and URL set as for test/.
"""
import pathlib
import sys

sys.path.insert(0, str(pathlib.Path(__file__).resolve().parent.parent / "test"))

from built_server import (
    Server, await_finish, await_sizings, call, loaded_run, replay_of, sign_in, timed
)
from largest_inputs import DESTINATIONS, HOURS, define_largest_network, largest_load, name

with Server():
    sign_in("/join")
    define_largest_network()
    seeded = loaded_run("largest", largest_load())

    # Halving the other groups leaves room for sizes up to 50,000.
    run = replay_of(seeded, circuits={name("g", g): 251 for g in range(1, 200)})
    call("POST", run + "/sizings", {
        "group": name("g", 0),
        "target": 0.7,
        "hours": list(range(HOURS)),
        "destinations": [name("d", d) for d in range(DESTINATIONS)],
    })
    timed("play the load meanwhile", lambda: await_finish(run))
    [sizing] = timed("size the group", lambda: await_sizings(run, seconds=1800))
    print(sizing["status"], sizing["circuits"], sizing["worst"])
    assert sizing["status"] == "found"
    assert sizing["worst"]["blocked"] * 10 <= 7 * sizing["worst"]["offered"]
