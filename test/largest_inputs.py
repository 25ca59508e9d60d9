"""The largest network, batch and load that the limits allow, for the scripts that send them."""
from built_server import call

GROUPS, CIRCUITS, DESTINATIONS, ALTERNATES, HOURS = 200, 500, 1000, 20, 744


def name(kind, number, size=64):
    return f"{kind}{number}".ljust(size, "x")


def largest_network():
    groups = [{"name": name("g", g), "circuits": CIRCUITS, "reserved": 5} for g in range(GROUPS)]
    destinations = [
        {
            "name": name("d", d),
            "first_choice": name("g", d % GROUPS),
            "alternates": [name("g", (d + step) % GROUPS) for step in range(1, ALTERNATES + 1)],
        }
        for d in range(DESTINATIONS)
    ]

    # Most routes get the last resort as a 22nd group, and the rest already list it.
    return {"groups": groups, "destinations": destinations, "last_resort": name("g", 0)}


def define_largest_network():
    call("PUT", "/networks/largest", largest_network())
    assert call("GET", "/networks/largest") == largest_network()


def post_arrivals(run, first, at_ms):
    events = [
        {"type": "arrival", "call": name("c", first + d, 256), "destination": name("d", d),
         "at_ms": at_ms(d)}
        for d in range(DESTINATIONS)
    ]
    call("POST", run + "/events", {"events": events})


def largest_load():
    """About 50 million calls that overload the network, with a million in the first hour."""
    rates = [1000] + [65] * (HOURS - 1)
    demands = [
        {"destination": name("d", d), "calls_per_hour": rates, "mean_hold_seconds": 6000}
        for d in range(DESTINATIONS)
    ]
    return {"seed": 1, "demands": demands}


def largest_warm_up():
    """50 million calls, of which half are in the warm-up."""
    demands = [
        {"destination": name("d", d), "calls_per_hour": [1000] * 25, "mean_hold_seconds": 300}
        for d in range(DESTINATIONS)
    ]
    return {"seed": 1, "warm_up_hours": 25, "demands": demands}
