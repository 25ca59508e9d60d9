#!/usr/bin/env python3
"""Starts the built server on data that was written before a search tried its run's own size.

That release made before_own_size.tar.gz. It has Ann's two runs on "pair" (src/scenes.tests), with the
seeds 124 and 143. Each has a sizing of `direct` for 0.02 that had ended, and the first has another
that was killed while it was searching.
"""
from built_server import Server, await_sizings, call, listed_runs, sign_in
from old_data import unpack


def answers(run):
    return [(sizing["status"], sizing["circuits"]) for sizing in await_sizings(run)]


unpack("before_own_size.tar.gz")
with Server() as server:
    sign_in("/login")
    runs = listed_runs()
    for run in runs:
        call("POST", run + "/sizings", {"group": "direct", "target": 0.02})

    server.restart()
    assert answers(runs[0]) == [("found", 28), ("found", 26), ("found", 26)]
    assert answers(runs[1]) == [("unreachable", None), ("found", 22)]
