#!/usr/bin/env python3
"""Sizes a load whose trials take real time, which they don't in a scene."""
import time

from built_server import (
    Server, await_finish, await_sizings, call, csv_rows, loaded_run, replay_of, sign_in, status_of,
    timed,
)

# Each of these quotes takes two bytes in JSON and in CSV, which makes the largest bodies.
PLACES = [f"d{number}".ljust(64, '"') for number in range(1000)]
QUESTION = {"group": "g", "target": 0.01, "destinations": PLACES, "hours": list(range(744))}


def load_of(calls_per_hour):
    demands = [
        {"destination": place, "calls_per_hour": [calls_per_hour] * 744, "mean_hold_seconds": 180}
        for place in PLACES
    ]
    return {"seed": 1, "demands": demands}


def answer_of(sizing):
    return sizing["status"], sizing["circuits"], sizing["worst"]


def meets_target(run, circuits):
    replay = replay_of(run, circuits={"g": circuits})
    await_finish(replay)
    margins = dict.fromkeys(PLACES, 0)
    for row in timed("download the destinations", lambda: csv_rows(replay + "/destinations.csv")):
        margins[row["destination"]] += int(row["offered"]) - 100 * int(row["blocked"])
    return min(margins.values()) >= 0


with Server() as server:
    sign_in("/join")
    call("PUT", "/networks/one", {
        "groups": [{"name": "g", "circuits": 100, "reserved": 0}],
        "destinations": [{"name": place, "first_choice": "g"} for place in PLACES],
    })

    # A run that's deleted takes its searches with it. They would otherwise take many minutes.
    doomed = loaded_run("one", load_of(60))
    for _ in range(100):
        call("POST", doomed + "/sizings", QUESTION)
    listed = timed("list 100 sizings", lambda: call("GET", doomed + "/sizings"))["sizings"]
    assert [sizing["destinations"] for sizing in listed] == [PLACES] * 100

    run = loaded_run("one", load_of(2))
    timed("play a load meanwhile", lambda: await_finish(run))
    assert call("GET", doomed + "/sizings")["sizings"][0]["status"] == "searching"
    call("DELETE", doomed)
    assert status_of("GET", doomed + "/sizings") == 404

    call("POST", run + "/sizings", QUESTION)
    [undisturbed] = timed("size the next run", lambda: await_sizings(run))

    call("POST", run + "/sizings", QUESTION)
    for _ in range(2):
        time.sleep(0.2)
        assert call("GET", run + "/sizings")["sizings"][1]["status"] == "searching"
        server.restart()
    assert answer_of(await_sizings(run)[1]) == answer_of(undisturbed)

    found = undisturbed["circuits"]
    assert meets_target(run, found) and not meets_target(run, found - 1)
