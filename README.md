# Trunk Overflow Call Router

An HTTP service for sizing trunk groups. It routes simulated calls over a first-choice group and
ordered alternates, keeps each group's reserved circuits from overflow traffic, streams occupancy to
wall boards, exports hourly blocking figures, and finds how many circuits a group needs.

Build it with `stet build`, and run `tmp/main`. It listens on `HOST` and `PORT` (127.0.0.1:8080), and
keeps its data in the folder `DATA` (data). It belongs on a trusted network, since anyone who can reach
it may sign up, and all accounts share its memory (see [Memory and waits](#memory-and-waits)).

## A first study

Sign up, and define a network. Calls to York overflow onto the tandem, which Leeds depends on.

```sh
field() { python3 -c "import json, sys; print(json.load(sys.stdin)$1)"; }
api=127.0.0.1:8080
token=$(curl -s $api/join --json '{"name": "ann", "password": "a long password"}' | field '["token"]')
planner="Authorization: Bearer $token"

curl -s -X PUT $api/networks/north -H "$planner" --json '{
  "groups": [{"name": "direct", "circuits": 20, "reserved": 0},
             {"name": "tandem", "circuits": 30, "reserved": 3}],
  "destinations": [{"name": "york", "first_choice": "direct", "alternates": ["tandem"]},
                   {"name": "leeds", "first_choice": "tandem"}]}'
```

Give a traffic generator a key, start a run, and post a recorded trace. Each event is answered with
`carried`, `blocked`, `released` or `not_in_progress`.

```sh
key=$(curl -s $api/keys -H "$planner" --json '{"label": "lab", "password": "a long password"}' | field '["key"]')
generator="Authorization: Bearer $key"
new_run() { curl -s $api/runs -H "$planner" --json '{"network": "north"}' | field '["run"]["id"]'; }

curl -s $api/runs/$(new_run)/events -H "$generator" --json '{"events": [
  {"type": "arrival", "call": "c1", "destination": "york", "at_ms": 0},
  {"type": "release", "call": "c1", "at_ms": 95000}]}'
```

Or post a seeded load, watch it with a wall board's key, and download the figures. Then replay the same
calls with no reservation, and compare the tandem's blocking.

```sh
key=$(curl -s $api/keys -H "$planner" --json '{"label": "wall", "for": "board", "password": "a long password"}' | field '["key"]')
board="Authorization: Bearer $key"

run=$(new_run)
curl -s $api/runs/$run/load -H "$generator" --json '{"seed": 7, "demands": [
  {"destination": "york", "calls_per_hour": [400, 700], "mean_hold_seconds": 180},
  {"destination": "leeds", "calls_per_hour": [350, 400], "mean_hold_seconds": 180}]}'
curl -sN --max-time 1 $api/runs/$run/board -H "$board" | while read -r line; do
  if [ "$line" = "event: changed" ]; then curl -s $api/runs/$run -H "$board"; fi
done
curl -s $api/runs/$run/hours.csv -H "$planner"

replay=$(curl -s $api/runs/$run/replays -H "$planner" --json '{"reserved": {"tandem": 0}}' | field '["run"]["id"]')
sleep 1
curl -s $api/runs/$replay/hours.csv -H "$planner"
```

A load starts with every circuit idle, so at first it blocks too little. Give it `warm_up_hours`, and
**warm up for at least five mean holding times**: 2 hours for 20-minute calls. Those hours are played
first, at each demand's first rate. They aren't counted, but their calls keep their circuits.

## A last resort

Give a network `"last_resort": "spare"`, beside its `groups` and `destinations`, and that group is
offered every call that its first choice and alternates have all refused. The call is overflow there, so
the group's reservation applies, and it still counts against its first choice if it's blocked. A run,
its replays and its sizings keep the last resort that the network had when the run started.

The last resort may be any of the network's groups, and doesn't count toward the 20 alternates. **A
destination that already lists it tries it just once, where it's listed.**

## Sizing a group

Ask how many circuits the tandem needs, with all else as in that run, for no destination to lose more
than 1% of its calls in the busy hour.

```sh
curl -s $api/runs/$run/sizings -H "$planner" --json '{"group": "tandem", "target": 0.01, "hours": [1]}'
sleep 1
curl -s $api/runs/$run/sizings -H "$planner"
```

`target` is at least 0 and less than 1. `hours` and `destinations` list those to judge, and default to
all. A size meets the target if, in a replay with that size, each judged destination's blocked calls
are at most that share of its offered calls, both summed over the judged hours. Sizes go from the
group's reservation up to what the 100,000 circuits allow. A sizing is `searching`, and then:
- `unreachable`, if the group's size in the run and the largest size both miss the target. Another size
  might still meet it.
- Otherwise `found`. Its `circuits` meets the target, and one fewer misses it or is below the
  reservation. If the run already meets the target, it's never more than the run has.

**Blocking doesn't always fall as circuits are added,** so several sizes may fit that, and the one
that's found may not be the smallest. The same question always gets the same answer.

`worst` is the judged destination with the highest blocking at the size found, or at the largest if
it's unreachable. A tie goes to the first in the network, and it's null if none had calls.

A search plays the load up to 19 times, which takes a few minutes for the largest. It may take up to 36
if the run meets the target and a larger size misses it.

## Memory and waits

All stored data is kept in memory. Set the limit with `STET_MEMORY`, as in `STET_MEMORY=2G tmp/main`.
Otherwise it's the container's limit, or all of the machine's memory. Give it at least 128M, and don't
lower it on a server that's full. **The largest runs take tens of megabytes each,** and so does each of
their replays. An account has no limit on bytes, so one planner can fill the server.

It's full at three quarters of the limit. Then a request that adds data gets 507, and a load or a replay
that doesn't fit stays `playing` until there's room. A sizing stays `searching`.

**To make room, delete runs, networks or an account,** which works on a full server. They're gone at
once, their room comes back within seconds, and waiting loads are tried again within ten more. Replies
that are kept for idempotency keys stay for their day, unless the account is deleted.

A small load or sizing may wait behind large ones. Four loads play at once, and at most two of one
planner's. Searches take turns with each other. No load waits for one, but on a small machine they slow
it by sharing the processor.

## Routes

| Route | What it does |
|-|-|
| `POST /join`, `/login`, `/logout`, `DELETE /me` | Manage a planner's account |
| `POST`, `GET /keys`, `DELETE /keys/:id` | Manage keys. One that's `"for": "generator"`, the default, works only on the routes marked \*, and one that's `"for": "board"` only on those marked †. A field other than `label`, `password` and `for` gets 400 |
| `PUT`, `GET`, `DELETE /networks/:name`, `GET /networks` | Define networks |
| `POST /runs`, `DELETE /runs/:id` | Start a run on a copy of a network, or delete one |
| `GET /runs` †, `GET /runs/:id` † | List the runs, or see one's occupancy and totals |
| `POST /runs/:id/events` * | Route a batch of arrivals and releases, all or none. `at_ms` is simulated time since the run began, and defaults to the run's clock |
| `POST /runs/:id/load` * | Play Poisson arrivals with exponential holding times, in the background, after any `warm_up_hours`. The run's `status` goes from `open` to `playing` to `finished` |
| `POST /runs/:id/replays` | Play a seeded run again as a new one, with the `circuits` and `reserved` that you give by group name changed together |
| `POST`, `GET /runs/:id/sizings` | Size one group of a seeded run in the background, or list the run's sizings, oldest first. Deleting the run deletes them |
| `GET /runs/:id/board` † | A server-sent `changed` event at once, and whenever the run changes. At each, a wall board reads `GET /runs/:id` |
| `GET /runs/:id/hours.csv` | A row for each hour and group |
| `GET /runs/:id/destinations.csv` | A row for each hour and destination. A run that had traffic before this route existed gets 409 `no_destination_figures`, but its new replays have them |

To retry a write safely, send it with a unique `Idempotency-Key` header. A retry within a day gets the
first reply, or 409 `already_done` if that wasn't kept. A planner and their generators share 100,000
of these keys a day, and then get 429, so post a long trace in batches.

An error has a code in `error`, a `message`, and the `field` at fault if there is one.

In the figures, `first_choice_*` and `overflow_*` count the calls that tried a group and those that it
carried, and `carried` is both kinds. `blocked` counts the group's first-choice calls that no group
carried, and `blocking` is their share of `first_choice_offered`, or blank if that's 0. A group can
hide a small destination's losses, so `destinations.csv` has each one's `offered` calls, how many were
carried on its first choice or as overflow, and how many were `blocked`.

A planner may keep 100 networks and 100 runs. A network has up to 200 groups, 100,000 circuits in all
and 1,000 destinations, each with up to 20 alternates. A run covers up to 744 hours, a batch has up to
1,000 events, and a load up to 1,000 demands, a million calls an hour and 50 million in all. A warm-up
counts toward those hours and calls. A mean holding time is a second to a day. A call's id has up to
256 bytes and any other name up to 64, and a network's name can't have a slash. A body may take 1 MiB
for a batch or a sizing, 4 MiB for a network and 8 MiB for a load, so send the largest as compact JSON.
A run keeps up to 100 sizings.

## How sure it is

### Proved

The proofs say nothing about a request or a job that panics, and those about stored rows trust the
store. Reading a request, saving the router's counts, and turning them into replies and CSV are only
tested.

Of the one router that posted calls and seeded loads both use:
- An overflow call seizes a circuit only when idle circuits exceed the reservation, and a first-choice
  call gets its group whenever a circuit there is idle.
- A busy count stays between zero and the group's size.
- A call takes the first group on its route that has room, and tries none twice.
- Each try is counted once, at the group that was tried, as first choice or as overflow. Every arrival
  is counted as carried on one group or as blocked at its first choice, so a run's `arrivals` is its
  `carried` plus its `blocked`.

Of routes:
- A run starts with its network's groups, and a route for each destination: its first choice, and then
  its alternates in their declared order.
- If the network has a last resort, every route has it. It comes last, unless the destination already
  lists it.
- No run starts with a last resort that isn't one of its groups. That such a network is refused when
  it's defined is only tested.
- A call, posted or seeded, is offered on the run's route for its own destination. It's counted
  once for that destination and no other, as first choice, overflow or blocked.
- Releasing a posted call frees one circuit, on the group that took it. Telling calls apart by their
  ids and keeping the clock are only tested.
- A batch's reply has one answer for each event, in order, with that event's call id. That it shows
  the right outcome and group is only tested.

Of seeded loads:
- A group's busy count is the number of calls in progress on it. An arrival finds the circuits of
  calls that have ended free, even if they ended in its own millisecond, and the rest still held.
  That the end of an hour frees none early is only tested.
- Each hour offers just the calls that are drawn from the load for that hour, whatever the groups and
  their reservations are. How they're drawn is only tested.
- No warm-up call is counted: a run has as many arrivals as were drawn for its counted hours so far,
  in all and for each destination. That the warm-up is played in full, at the first rates, and that
  its calls keep their circuits into hour 0, is only tested.
- A replay has its original's load, warm-up and routes, and groups that differ only in the circuits
  and reservations that were named. So it's offered the same calls. It has at most 100,000 circuits.

Of sizings, where a *trial* is one playing of the load with one size:
- Sizes go from the group's reservation up to what the 100,000 circuits allow.
- A trial plays the run's own load and routes, on its groups with just that one resized.
- A trial is judged by the destination with the highest blocking, among those that were asked about.
- A search finds a size only if its trial met the target, and one circuit fewer missed it or is below
  the reservation. It ends as unreachable only if the largest size missed.
- It ends above the group's size in the run, or as unreachable, only if that size was tried and missed.
- Each trial after the first at least halves the sizes in doubt, apart from one of the run's own size.

Those steps are proved one by one, and **that a sizing's answer is right as a whole is only tested.**
The proofs don't cover giving a search its run's groups, picking the judged hours and destinations,
adding up their calls, working out how many blocked calls the target allows, or recording each trial's
result.

Of every change to the stored data, by any route or job:
- No change for one planner touches another's networks, runs or sizings.
- A change that saves a sizing changes no run, and a deletion adds no sizing.
- A run gets at most one load, and only while it has no figures. It keeps its routes and its load
  until it's deleted.
- Once an hour is over, its stored figures never change, by group or by destination.

Of privacy: when a planner reads their networks, runs, hourly figures or sizings, nobody else's make
any difference to what's found, or not found. That proof (src/privacy.stet) trusts each handler to pass
its real caller, or for a board's key, its planner. It doesn't cover replies to writes, the list of
keys, timing or running out of memory.

### Checked at run time

A change is refused unless:
- No circuit is released on an idle group, and each busy circuit of a posted run is held by exactly
  one call.
- A run keeps its groups and their reservations.
- A run's stored counts only rise from hour to hour, and end at its totals, in its clock's hour.
- Each hour's destinations have as many calls in all as its groups do, of each kind: first choice,
  overflow and blocked.
- The planner has at most 100 networks and 100 runs, and a run at most 100 sizings. A deletion is
  proved to keep that last limit instead.

### Only tested

- That valid networks, batches, loads, replays and sizings are accepted. On generated networks, their
  answers, the board's figures and the CSVs are compared with a plain model (src/model.tests). That
  includes which hour a call counts in, and that a warm-up plays as repeated first hours do. The
  networks are generated with and without a last resort.
- That a found size meets its target when it's replayed, and one fewer doesn't: against that model, and
  by real replays in test/sizing.py. Also that the same question gets the same answer, even after a
  crash, that no load waits for a search, and that deleting a run stops its searches.
- That an answer which was right before searches tried the run's own size is still the answer, and that
  sizings which had ended stay as they were (test/upgrade_sizings.py).
- That runs, networks and accounts can be deleted from a full server of 128M to 512M, that this makes
  room, and that a waiting load then finishes with the right figures (test/full_server.py,
  test/largest_deletions.py and test/waiting_load.py).
- That no key is made from a request with an unknown field, and that a 400 about one field names it.
- That runs from before there were figures by destination keep their figures, and can be replayed and
  sized (test/upgrade_destinations.py).
- That networks and runs from before there was a last resort are as they were, and that those runs and
  their replays don't gain one (test/upgrade_last_resort.py).
- Seeded traffic: its rates, order and holding times, its blocking against Erlang B and the theory of
  trunk reservation, and that a seed gives the same calls as in earlier releases.
- That a load is played to its end, with the same figures after a crash, even in its warm-up.
- That any posted event keeps a run from taking a load, and that a seeded run takes no events.
- That a board is told of changes.
- That answers survive crashes and disk faults, and that a retry with its key isn't counted twice.
- That every signed-in route refuses a generator's key unless it's marked \*, and a board's unless it's
  marked †. Those three are reads, which the compiler keeps from saving anything.
- That a board's key shows only its own planner's runs, and that it and its feeds end when it's revoked
  or the account is deleted.
- That no reply to a read or a write gives away another planner's work.
