#!/usr/bin/env python3
"""Fills the built server's memory with large runs, and deletes them. A scene has no memory limit."""
from built_server import call, status_of, timed
from small_server import SmallServer


def delete_runs(memory, replays, restart_before=False, restart_after=False):
    with SmallServer(memory) as server:
        runs = server.fill(replays)
        if restart_before:
            server.restart()
        for run in runs:
            assert status_of("DELETE", run) == 204
        if restart_after:
            server.restart()
        assert all(status_of("GET", run) == 404 for run in runs)
        assert call("GET", "/runs") == {"runs": []}
        server.await_room()


def delete_account():
    with SmallServer("256M") as server:
        server.fill(14)
        assert status_of("DELETE", "/me") == 204
        server.await_room()


timed("delete the runs", lambda: delete_runs("256M", 14))
timed("after a restart", lambda: delete_runs("256M", 14, restart_before=True))
timed("before a kill", lambda: delete_runs("256M", 14, restart_after=True))
timed("on a larger server", lambda: delete_runs("512M", 30))
timed("delete the account", delete_account)
