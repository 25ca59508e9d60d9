#!/usr/bin/env python3
"""Starts the built server on data that was written before there were figures by destination.

That release made before_destinations.tar.gz. It has Ann's six runs on "town" (src/scenes.tests), in
this order: one that played `town_load`, one that had an arrival, one that had only a release, two
that had nothing, and one that was killed during its load's warm-up. The network was then deleted.
"""
import json
import pathlib
import tarfile
import urllib.error

from built_server import await_finish, await_sizings, call, csv_rows, restart, send, sign_in, start

TOWN_LOAD = {
    "seed": 7,
    "warm_up_hours": 1,
    "demands": [
        {"destination": destination, "calls_per_hour": rates, "mean_hold_seconds": 180}
        for destination, rates in [("york", [400, 700]), ("leeds", [350, 400]), ("hull", [20, 30])]
    ],
}

TOWN_HOURS = [
    "0,direct,20,0,415,348,0,0,348,17,0.040964",
    "0,tandem,30,3,359,356,63,50,406,3,0.008357",
    "1,direct,20,0,692,398,0,0,398,161,0.232659",
    "1,tandem,30,3,391,363,276,133,496,28,0.071611",
]

TOWN_DESTINATIONS = [
    "0,york,395,332,50,13,0.032911",
    "0,leeds,359,356,0,3,0.008357",
    "0,hull,20,16,0,4,0.200000",
    "1,york,657,381,133,143,0.217656",
    "1,leeds,391,363,0,28,0.071611",
    "1,hull,35,17,0,18,0.514286",
]


def lines(path):
    return [",".join(row.values()) for row in csv_rows(path)]


def has_no_figures(run):
    try:
        send("GET", run + "/destinations.csv")
    except urllib.error.HTTPError as refusal:
        return (refusal.code, json.load(refusal)["error"]) == (409, "no_destination_figures")
    return False


def post_arrival(run, destination):
    arrival = {"type": "arrival", "call": "b", "destination": destination}
    call("POST", run + "/events", {"events": [arrival]})


def check_sizings(run):
    judged = {"group": "tandem", "destinations": ["leeds", "york"]}
    for target, hours in [(0.01, None), (0.01, [1]), (0, None), (0.9, None)]:
        call("POST", run + "/sizings", {**judged, "target": target, "hours": hours})
    call("POST", run + "/sizings", {"group": "tandem", "target": 0.01})
    assert [(it["status"], it["circuits"], *it["worst"].values()) for it in await_sizings(run)] == [
        ("found", 46, "york", 1052, 9),
        ("found", 50, "york", 657, 5),
        ("found", 54, "york", 1052, 0),
        ("found", 3, "leeds", 750, 636),
        ("unreachable", None, "hull", 55, 22),
    ]


with tarfile.open(pathlib.Path(__file__).with_name("before_destinations.tar.gz")) as archive:
    pathlib.Path("data").mkdir(mode=0o700)
    for member in archive:
        pathlib.Path(member.name).write_bytes(archive.extractfile(member).read())

server = start()
try:
    sign_in("/login")
    played, posted, released, for_events, for_load, playing = (
        "/runs/" + run["id"] for run in call("GET", "/runs")["runs"]
    )

    # Runs that had traffic have no figures by destination, and more traffic doesn't change that.
    assert all(has_no_figures(run) for run in (played, posted, released, playing))
    for run in (posted, released):
        post_arrival(run, "hull")
    await_finish(playing)
    assert call("GET", posted)["run"]["arrivals"] == 2 and len(lines(playing + "/hours.csv")) == 4

    # The others get them, as a new replay does.
    assert lines(for_events + "/destinations.csv") == []
    post_arrival(for_events, "leeds")
    call("POST", for_load + "/load", TOWN_LOAD)
    replay = "/runs/" + call("POST", played + "/replays", {})["run"]["id"]
    check_sizings(played)

    server = restart(server)
    assert all(has_no_figures(run) for run in (played, posted, released, playing))
    assert lines(played + "/hours.csv") == TOWN_HOURS
    assert lines(for_events + "/destinations.csv") == [
        "0,york,0,0,0,0,", "0,leeds,1,1,0,0,0.000000", "0,hull,0,0,0,0,"
    ]
    for run in (for_load, replay):
        await_finish(run)
        assert lines(run + "/destinations.csv") == TOWN_DESTINATIONS
finally:
    server.kill()
    server.wait()
