"""What the scripts about memory share: a server with a limit, and loads that fill it."""
import os
import shutil
import time

from built_server import (
    Server, await_true, call, headers, loaded_run, replay_of, session, sign_in, status_of
)
from largest_inputs import largest_network

PAIR = {
    "groups": [
        {"name": "direct", "circuits": 26, "reserved": 0},
        {"name": "tandem", "circuits": 30, "reserved": 3},
    ],
    "destinations": [
        {"name": "york", "first_choice": "direct", "alternates": ["tandem"]},
        {"name": "leeds", "first_choice": "tandem"},
    ],
}

WIDE = {
    "groups": [{"name": f"g{g}", "circuits": 500, "reserved": 1} for g in range(200)],
    "destinations": [
        {
            "name": f"d{d}",
            "first_choice": f"g{d % 200}",
            "alternates": [f"g{(d + step) % 200}" for step in range(1, 21)],
        }
        for d in range(1000)
    ],
}

WIDE_LOAD = {
    "seed": 1,
    "demands": [
        {"destination": f"d{d}", "calls_per_hour": [2] * 744, "mean_hold_seconds": 900}
        for d in range(1000)
    ],
}


class SmallServer(Server):
    """A new server, where Ann is signed in and Bob has the network "pair"."""

    def __init__(self, memory):
        os.environ["STET_MEMORY"] = memory

    def __enter__(self):
        headers.pop("authorization", None)
        self.start()
        self.bob = session("/join", "bob")
        self.fillers = [session("/join", f"filler {number}") for number in range(10)]
        sign_in("/join")
        call("PUT", "/networks/pair", PAIR, self.bob)
        return self

    def __exit__(self, *_):
        self.kill()
        shutil.rmtree("data")

    def bobs_new_run(self):
        return status_of("POST", "/runs", {"network": "pair"}, self.bob)

    def await_room(self):
        await_true(lambda: self.bobs_new_run() == 201, seconds=10)

    def fill(self, replays):
        """Returns Ann's runs, oldest first, once they've used up the memory."""
        original = wide_run()
        runs = [original] + [replay_of(original) for _ in range(replays)]
        await_true(has_stopped_playing)
        self.use_up_the_rest()
        return runs

    def use_up_the_rest(self):
        """Has others define ever smaller networks, until Bob still gets 507 after a pause."""
        network, count, refusals = largest_network(), 0, 0
        while refusals < 3:
            filler = self.fillers[count // 100]
            if status_of("PUT", f"/networks/{count}", network, filler) == 204:
                count += 1
                continue
            time.sleep(0.15)
            refusals = refusals + 1 if self.bobs_new_run() == 507 else 0
            del network["destinations"][(len(network["destinations"]) + 1) // 2:]


def wide_run():
    call("PUT", "/networks/wide", WIDE)
    return loaded_run("wide", WIDE_LOAD)


def has_stopped_playing():
    before = call("GET", "/runs")
    time.sleep(0.5)
    return call("GET", "/runs") == before
