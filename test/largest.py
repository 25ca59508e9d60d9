#!/usr/bin/env python3
"""Sends the built server the largest input that each route allows, and prints how long it took."""
import time
from collections import Counter

from built_server import call, csv_rows, restart, send, sign_in, start, timed

GROUPS, CIRCUITS, DESTINATIONS, ALTERNATES, HOURS = 200, 500, 1000, 20, 744


def name(kind, number, size=64):
    return f"{kind}{number}".ljust(size, "x")


def network():
    groups = [{"name": name("g", g), "circuits": CIRCUITS, "reserved": 5} for g in range(GROUPS)]
    destinations = [
        {
            "name": name("d", d),
            "first_choice": name("g", d % GROUPS),
            "alternates": [name("g", (d + step) % GROUPS) for step in range(1, ALTERNATES + 1)],
        }
        for d in range(DESTINATIONS)
    ]

    # Most routes get the last resort as a 22nd group, and the rest already list it.
    return {"groups": groups, "destinations": destinations, "last_resort": name("g", 0)}


def define_network():
    call("PUT", "/networks/largest", network())
    assert call("GET", "/networks/largest") == network()


def new_run():
    return "/runs/" + call("POST", "/runs", {"network": "largest"})["run"]["id"]


def post_arrivals(run, first, at_ms):
    events = [
        {"type": "arrival", "call": name("c", first + d, 256), "destination": name("d", d),
         "at_ms": at_ms(d)}
        for d in range(DESTINATIONS)
    ]
    call("POST", run + "/events", {"events": events})


def check_hours(run, hours):
    """Checks that the CSV is whole, and adds up to the run's totals."""
    rows = list(timed("download the CSV", lambda: csv_rows(run + "/hours.csv")))
    totals = call("GET", run)["run"]
    assert len(rows) == hours * GROUPS
    assert sum(int(row["first_choice_offered"]) for row in rows) == totals["arrivals"]
    assert sum(int(row["carried"]) for row in rows) == totals["carried"]
    assert sum(int(row["blocked"]) for row in rows) == totals["blocked"]


def check_destinations(run, hours):
    """Checks that the CSV is whole, and that each hour adds up to the same as by group."""
    rows = timed("download the destinations", lambda: csv_rows(run + "/destinations.csv"))
    kinds = ["first_choice_carried", "overflow_carried", "blocked"]
    unmatched, count = Counter(), 0
    for row in rows:
        assert (row["hour"], row["destination"]) == (
            str(count // DESTINATIONS), name("d", count % DESTINATIONS))
        count += 1
        for kind in kinds:
            unmatched[row["hour"], kind] += int(row[kind])
    for row in csv_rows(run + "/hours.csv"):
        for kind in kinds:
            unmatched[row["hour"], kind] -= int(row[kind])
    assert count == hours * DESTINATIONS and not any(unmatched.values())


def fill_every_circuit():
    run = new_run()
    timed("a batch over every hour", lambda: post_arrivals(run, 0, lambda d: min(d, 743) * 3600000))
    timed("100 more batches", lambda: [post_arrivals(run, n * 1000, lambda _: None)
                                       for n in range(1, 101)])
    shown = call("GET", run)
    assert all(group["busy"] == CIRCUITS for group in shown["groups"])
    assert shown["run"]["blocked"] == 1000

    # The last resort refused each blocked call once, five of them as their first choice.
    assert shown["groups"][0]["overflow_offered"] == 995
    check_hours(run, HOURS)
    timed("delete 100,000 calls", lambda: call("DELETE", run))


def post_largest_load():
    """About 50 million calls that overload the network, with a million in the first hour."""
    rates = [1000] + [65] * (HOURS - 1)
    demands = [
        {"destination": name("d", d), "calls_per_hour": rates, "mean_hold_seconds": 6000}
        for d in range(DESTINATIONS)
    ]
    run = new_run()
    timed("post the load", lambda: call("POST", run + "/load", {"seed": 1, "demands": demands}))
    return run


def post_largest_warm_up():
    """50 million calls, of which half are in the warm-up."""
    demands = [
        {"destination": name("d", d), "calls_per_hour": [1000] * 25, "mean_hold_seconds": 300}
        for d in range(DESTINATIONS)
    ]
    run = new_run()
    call("POST", run + "/load", {"seed": 1, "warm_up_hours": 25, "demands": demands})
    return run


def watch(run, hours):
    """Follows the run's board until it has played this many hours."""
    with send("GET", run + "/board") as board:
        for line in board:
            if line.startswith(b"event: changed"):
                shown = call("GET", run)
                if shown["run"]["load"]["hours_played"] >= hours:
                    return shown
    raise AssertionError("the board ended early")


if __name__ == "__main__":
    server = start()
    try:
        sign_in("/join")
        timed("define the network", define_network)
        fill_every_circuit()

        seeded = post_largest_load()
        created = timed("replay it", lambda: call("POST", seeded + "/replays", {}))
        replay = "/runs/" + created["run"]["id"]

        # Live requests are answered while both are still playing.
        live = new_run()
        timed("a batch meanwhile", lambda: post_arrivals(live, 0, lambda _: None))
        assert call("GET", seeded)["run"]["status"] == "playing"

        watch(seeded, 20)
        server = restart(server)
        finished = timed("play both loads", lambda: [watch(run, HOURS) for run in (seeded, replay)])
        assert finished[0]["groups"] == finished[1]["groups"]
        assert finished[0]["run"]["arrivals"] > 49_000_000 and finished[0]["run"]["blocked"] > 0
        check_hours(seeded, HOURS)
        check_destinations(seeded, HOURS)

        # One kill comes during the warm-up, and one during the counted hours. The replay has neither.
        warmed = post_largest_warm_up()
        time.sleep(0.3)
        shown = call("GET", warmed)["run"]
        assert (shown["status"], shown["load"]["hours_played"], shown["arrivals"]) == ("playing", 0, 0)
        server = restart(server)
        assert timed("warm up", lambda: watch(warmed, 1))["run"]["status"] == "playing"
        server = restart(server)
        replay = "/runs/" + call("POST", warmed + "/replays", {})["run"]["id"]
        finished = timed("play both loads", lambda: [watch(run, 25) for run in (warmed, replay)])
        assert finished[0]["groups"] == finished[1]["groups"]
        assert 24_900_000 < finished[0]["run"]["arrivals"] < 25_100_000
        assert send("GET", warmed + "/hours.csv").read() == send("GET", replay + "/hours.csv").read()
        check_hours(warmed, 25)
        check_destinations(warmed, 25)
    finally:
        server.kill()
        server.wait()
