#!/usr/bin/env python3
"""Whatever a planner can store, at its largest, can be deleted from a full server to make room.

A full server stops any request that needs more than a small share of its memory. A new kind of row
that can be large needs a function in KINDS.
"""
import itertools

from built_server import await_true, call, loaded_run, new_run, send_bytes, status_of, timed
from largest_inputs import define_largest_network, largest_load, largest_network, post_arrivals
from small_server import PAIR, SmallServer


def networks():
    paths = [f"/networks/{number}" for number in range(5)]
    for path in paths:
        call("PUT", path, largest_network())
    return paths


def loads():
    define_largest_network()
    return [loaded_run("largest", largest_load())]


def hours_and_calls():
    define_largest_network()
    run = new_run("largest")
    for batch in range(30):
        first_hour = min(batch * 100, 743)
        post_arrivals(run, batch * 1000, lambda d: min(first_hour + d // 10, 743) * 3600000)
    return [run]


def sizings():
    call("PUT", "/networks/pair", PAIR)
    demand = {"destination": "york", "calls_per_hour": [400], "mean_hold_seconds": 180}
    run = loaded_run("pair", {"seed": 1, "demands": [demand]})
    question = b'{"group":"direct","target":0.0' + b"1" * 1_000_000 + b"}"
    for _ in range(5):
        send_bytes("POST", run + "/sizings", question)
    return [run]


KINDS = [networks, loads, hours_and_calls, sizings]


def delete_from_full_server(store, is_leaving):
    with SmallServer("128M") as server:
        paths = store()
        server.use_up_the_rest()
        login = {"name": "ann", "password": "a long password"}
        await_true(lambda: status_of("POST", "/login", login) == 200, seconds=10)
        for path in ["/me"] if is_leaving else paths:
            assert status_of("DELETE", path) == 204

        # Each kind takes over 5 MB, and these take about 2 MB, so it's more than a sliver that's free.
        network = largest_network()
        del network["destinations"][50:]
        await_true(lambda: all(
            status_of("PUT", f"/networks/{number}", network, server.bob) == 204
            for number in range(15)
        ), seconds=10)


for kind, leaves in itertools.product(KINDS, (False, True)):
    label = f"delete {kind.__name__}" + (" with the account" if leaves else "")
    timed(label, lambda: delete_from_full_server(kind, leaves))
