#!/usr/bin/env python3
"""A load that's waiting on a full server goes on soon after there's room, to the right figures."""
import time

from built_server import await_finish, await_true, call, send, status_of
from small_server import SmallServer, wide_run


def final_figures(run):
    await_finish(run)
    return [send("GET", f"{run}/{sheet}.csv").read() for sheet in ("hours", "destinations")]


def hours_played(run):
    return call("GET", run)["run"]["load"]["hours_played"]


with SmallServer("2G"):
    with_room = final_figures(wide_run())

with SmallServer("256M") as server:
    *older, newest = server.fill(14)
    time.sleep(12)  # By now its tries are as far apart as they get.
    assert call("GET", newest)["run"]["status"] == "playing"

    stuck_at = hours_played(newest)
    for run in older:
        assert status_of("DELETE", run) == 204
    await_true(lambda: hours_played(newest) > stuck_at, seconds=30)
    assert final_figures(newest) == with_room
