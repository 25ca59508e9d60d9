#!/usr/bin/env python3
"""Starts the built server on data that was written before there were figures by destination.

That release made before_destinations.tar.gz. It has Ann's six runs on "town" (src/scenes.tests), in
this order: one that played `town_load`, one that had an arrival, one that had only a release, two
that had nothing, and one that was killed during its load's warm-up. The network was then deleted.
"""
import json
import urllib.error

from built_server import (
    Server, await_finish, await_sizings, call, listed_runs, replay_of, send, sign_in
)
from old_data import TOWN_DESTINATIONS, TOWN_HOURS, TOWN_LOAD, lines, unpack


def has_no_figures(run):
    try:
        send("GET", run + "/destinations.csv")
    except urllib.error.HTTPError as refusal:
        return (refusal.code, json.load(refusal)["error"]) == (409, "no_destination_figures")
    return False


def post_arrival(run, destination):
    arrival = {"type": "arrival", "call": "b", "destination": destination}
    call("POST", run + "/events", {"events": [arrival]})


def check_sizings(run):
    judged = {"group": "tandem", "destinations": ["leeds", "york"]}
    for target, hours in [(0.01, None), (0.01, [1]), (0, None), (0.9, None)]:
        call("POST", run + "/sizings", {**judged, "target": target, "hours": hours})
    call("POST", run + "/sizings", {"group": "tandem", "target": 0.01})
    assert [(it["status"], it["circuits"], *it["worst"].values()) for it in await_sizings(run)] == [
        ("found", 46, "york", 1052, 9),
        ("found", 50, "york", 657, 5),
        ("found", 54, "york", 1052, 0),
        ("found", 3, "leeds", 750, 636),
        ("unreachable", None, "hull", 55, 22),
    ]


unpack("before_destinations.tar.gz")
with Server() as server:
    sign_in("/login")
    played, posted, released, for_events, for_load, playing = listed_runs()

    # Runs that had traffic have no figures by destination, and more traffic doesn't change that.
    assert all(has_no_figures(run) for run in (played, posted, released, playing))
    for run in (posted, released):
        post_arrival(run, "hull")
    await_finish(playing)
    assert call("GET", posted)["run"]["arrivals"] == 2 and len(lines(playing + "/hours.csv")) == 4

    # The others get them, as a new replay does.
    assert lines(for_events + "/destinations.csv") == []
    post_arrival(for_events, "leeds")
    call("POST", for_load + "/load", TOWN_LOAD)
    replay = replay_of(played)
    check_sizings(played)

    server.restart()
    assert all(has_no_figures(run) for run in (played, posted, released, playing))
    assert lines(played + "/hours.csv") == TOWN_HOURS
    assert lines(for_events + "/destinations.csv") == [
        "0,york,0,0,0,0,", "0,leeds,1,1,0,0,0.000000", "0,hull,0,0,0,0,"
    ]
    for run in (for_load, replay):
        await_finish(run)
        assert lines(run + "/destinations.csv") == TOWN_DESTINATIONS
