#!/usr/bin/env python3
"""Sends the built server the largest input that each route allows, and prints how long it took."""
import time
from collections import Counter

from built_server import (
    Server, call, csv_rows, loaded_run, new_run, replay_of, send, sign_in, timed
)
from largest_inputs import (
    CIRCUITS, DESTINATIONS, GROUPS, HOURS, define_largest_network, largest_load, largest_warm_up,
    name, post_arrivals,
)


def check_hours(run, hours):
    """Checks that the CSV is whole, and adds up to the run's totals."""
    rows = list(timed("download the CSV", lambda: csv_rows(run + "/hours.csv")))
    totals = call("GET", run)["run"]
    assert len(rows) == hours * GROUPS
    assert sum(int(row["first_choice_offered"]) for row in rows) == totals["arrivals"]
    assert sum(int(row["carried"]) for row in rows) == totals["carried"]
    assert sum(int(row["blocked"]) for row in rows) == totals["blocked"]


def check_destinations(run, hours):
    """Checks that the CSV is whole, and that each hour adds up to the same as by group."""
    rows = timed("download the destinations", lambda: csv_rows(run + "/destinations.csv"))
    kinds = ["first_choice_carried", "overflow_carried", "blocked"]
    unmatched, count = Counter(), 0
    for row in rows:
        assert (row["hour"], row["destination"]) == (
            str(count // DESTINATIONS), name("d", count % DESTINATIONS))
        count += 1
        for kind in kinds:
            unmatched[row["hour"], kind] += int(row[kind])
    for row in csv_rows(run + "/hours.csv"):
        for kind in kinds:
            unmatched[row["hour"], kind] -= int(row[kind])
    assert count == hours * DESTINATIONS and not any(unmatched.values())


def fill_every_circuit():
    run = new_run("largest")
    timed("a batch over every hour", lambda: post_arrivals(run, 0, lambda d: min(d, 743) * 3600000))
    timed("100 more batches", lambda: [post_arrivals(run, n * 1000, lambda _: None)
                                       for n in range(1, 101)])
    shown = call("GET", run)
    assert all(group["busy"] == CIRCUITS for group in shown["groups"])
    assert shown["run"]["blocked"] == 1000

    # The last resort refused each blocked call once, five of them as their first choice.
    assert shown["groups"][0]["overflow_offered"] == 995
    check_hours(run, HOURS)
    timed("delete 100,000 calls", lambda: call("DELETE", run))


def watch(run, hours):
    """Follows the run's board until it has played this many hours."""
    with send("GET", run + "/board") as board:
        for line in board:
            if line.startswith(b"event: changed"):
                shown = call("GET", run)
                if shown["run"]["load"]["hours_played"] >= hours:
                    return shown
    raise AssertionError("the board ended early")


with Server() as server:
    sign_in("/join")
    timed("define the network", define_largest_network)
    fill_every_circuit()

    seeded = timed("post the load", lambda: loaded_run("largest", largest_load()))
    replay = timed("replay it", lambda: replay_of(seeded))

    # Live requests are answered while both are still playing.
    live = new_run("largest")
    timed("a batch meanwhile", lambda: post_arrivals(live, 0, lambda _: None))
    assert call("GET", seeded)["run"]["status"] == "playing"

    watch(seeded, 20)
    server.restart()
    finished = timed("play both loads", lambda: [watch(run, HOURS) for run in (seeded, replay)])
    assert finished[0]["groups"] == finished[1]["groups"]
    assert finished[0]["run"]["arrivals"] > 49_000_000 and finished[0]["run"]["blocked"] > 0
    check_hours(seeded, HOURS)
    check_destinations(seeded, HOURS)

    # One kill comes during the warm-up, and one during the counted hours. The replay has neither.
    warmed = loaded_run("largest", largest_warm_up())
    time.sleep(0.3)
    shown = call("GET", warmed)["run"]
    assert (shown["status"], shown["load"]["hours_played"], shown["arrivals"]) == ("playing", 0, 0)
    server.restart()
    assert timed("warm up", lambda: watch(warmed, 1))["run"]["status"] == "playing"
    server.restart()
    replay = replay_of(warmed)
    finished = timed("play both loads", lambda: [watch(run, 25) for run in (warmed, replay)])
    assert finished[0]["groups"] == finished[1]["groups"]
    assert 24_900_000 < finished[0]["run"]["arrivals"] < 25_100_000
    assert send("GET", warmed + "/hours.csv").read() == send("GET", replay + "/hours.csv").read()
    check_hours(warmed, 25)
    check_destinations(warmed, 25)
