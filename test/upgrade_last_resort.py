#!/usr/bin/env python3
"""Starts the built server on data that was written before a network could have a last resort.

That release made before_last_resort.tar.gz. It has Ann's network "town" (src/scenes.tests), and three
runs on it, in this order: one that played `town_load`, one whose direct group is full of posted calls
to Hull, and one that had nothing.
"""
from built_server import (
    Server, await_finish, await_sizings, call, listed_runs, loaded_run, replay_of, sign_in
)
from old_data import TOWN_DESTINATIONS, TOWN_HOURS, TOWN_LOAD, lines, unpack

TOWN = {
    "groups": [
        {"name": "direct", "circuits": 20, "reserved": 0},
        {"name": "tandem", "circuits": 30, "reserved": 3},
    ],
    "destinations": [
        {"name": "york", "first_choice": "direct", "alternates": ["tandem"]},
        {"name": "leeds", "first_choice": "tandem", "alternates": []},
        {"name": "hull", "first_choice": "direct", "alternates": []},
    ],
}


def check_old_figures(run):
    await_finish(run)
    assert lines(run + "/hours.csv") == TOWN_HOURS
    assert lines(run + "/destinations.csv") == TOWN_DESTINATIONS


unpack("before_last_resort.tar.gz")
with Server() as server:
    sign_in("/login")
    played, posted, unused = listed_runs()
    assert call("GET", "/networks/town") == TOWN
    for run in (played, replay_of(played)):
        check_old_figures(run)

    spare = {"name": "spare", "circuits": 10, "reserved": 0}
    with_spare = {**TOWN, "groups": TOWN["groups"] + [spare], "last_resort": "spare"}
    call("PUT", "/networks/town", with_spare)
    server.restart()
    assert call("GET", "/networks/town") == with_spare

    # No old run gains the last resort, even if its traffic comes only now.
    call("POST", unused + "/load", TOWN_LOAD)
    for run in (played, replay_of(played), unused):
        check_old_figures(run)
    arrival = {"type": "arrival", "call": "late", "destination": "hull"}
    assert call("POST", posted + "/events", {"events": [arrival]})["results"] == [
        {"call": "late", "outcome": "blocked"}
    ]
    call("POST", played + "/sizings", {"group": "tandem", "target": 0.01})
    assert await_sizings(played)[0]["worst"] == {"destination": "hull", "offered": 55, "blocked": 22}

    # A new run has it.
    new = loaded_run("town", TOWN_LOAD)
    await_finish(new)
    assert lines(new + "/destinations.csv")[-1] == "1,hull,35,17,16,2,0.057143"
