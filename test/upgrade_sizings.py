#!/usr/bin/env python3
"""Starts the built server on data that was written before a search tried its run's own size.

That release made before_own_size.tar.gz. It has Ann's two runs on "pair" (src/scenes.tests), with the
seeds 124 and 143. Each has a sizing of `direct` for 0.02 that had ended, and the first has another
that was killed while it was searching.
"""
from built_server import await_sizings, call, restart, sign_in, start
from old_data import unpack


def answers(run):
    return [(sizing["status"], sizing["circuits"]) for sizing in await_sizings(run)]


unpack("before_own_size.tar.gz")
server = start()
try:
    sign_in("/login")
    runs = ["/runs/" + run["id"] for run in call("GET", "/runs")["runs"]]
    for run in runs:
        call("POST", run + "/sizings", {"group": "direct", "target": 0.02})

    server = restart(server)
    assert answers(runs[0]) == [("found", 28), ("found", 26), ("found", 26)]
    assert answers(runs[1]) == [("unreachable", None), ("found", 22)]
finally:
    server.kill()
    server.wait()
