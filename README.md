# Trunk Overflow Call Router

This HTTP service helps a telephone network's planner decide how many circuits to buy. You describe a
network and its traffic. The service routes simulated calls over it, shows how many are lost in each
hour, and finds how many circuits would meet your target.

- [The ideas](#the-ideas) and [a first study](#a-first-study) are for a newcomer.
- [Loads](#more-about-loads), [sizings](#more-about-sizings), [a last resort](#a-last-resort) and
  [traces and wall boards](#recorded-traces-and-wall-boards) go further.
- [Routes](#routes), [CSV columns](#csv-columns), [errors](#errors-and-retries), [limits](#limits) and
  [running a server](#running-a-server) are for reference.
- [What is proved, and what is only tested](#what-is-proved-and-what-is-only-tested) says how far to
  trust the answers.

## The ideas

A *trunk group* is a bundle of *circuits*, and each circuit carries one call at a time. A *network* has
some groups, and some *destinations* that calls go to.

Each destination has a *first choice*, which is the group that its calls try first. A call may take any
idle circuit there. If none is idle, the call tries the destination's *alternates* in order, and on
those groups it's called *overflow*.

A group's *reservation* protects its own first-choice calls from other groups' overflow. An overflow
call gets a circuit only if more are idle than are reserved. So a group that has 3 reserved refuses
overflow once it's down to 3 idle circuits.

A call that no group takes is *blocked*, and is lost. *Blocking* is the share of calls that are blocked,
so a blocking of 0.01 is one call in a hundred.

A *run* is one experiment on a copy of a network. Its calls come either from a recorded trace or from a
*load*, which gives each destination's calls per hour. A load's calls are drawn at random from its
*seed*, and the same seed draws the same calls again. So a *replay* can play the very same calls with
other circuits or reservations, and a *sizing* can search for the circuits that one group needs.

## A first study

Build the server with `stet build`, and start `tmp/main`. Then paste these commands, in order, into
another terminal. They need bash, Python 3 and curl 7.82 or later.

### 1. Sign up

This also defines three helpers. `field` picks a field from a JSON reply, `planner` sends a request as
you, and `wait_for` waits for work that's done in the background.

```sh
api=127.0.0.1:8080
field() { python3 -c "import json, sys; print(json.load(sys.stdin)$1)"; }
token=$(curl -s $api/join --json '{"name": "ann", "password": "a long password"}' | field '["token"]')
planner() { curl -s -H "Authorization: Bearer $token" "$@"; }
wait_for() { while planner "$1" | grep -E '"(playing|searching)"' > /dev/null; do sleep 0.1; done; }
```

### 2. Define a network

Calls to York try the direct group, and overflow onto the tandem. Leeds has only the tandem, so 3 of
its 30 circuits are reserved. This prints nothing unless the network is refused.

```sh
planner -X PUT $api/networks/north --json '{
  "groups": [{"name": "direct", "circuits": 20, "reserved": 0},
             {"name": "tandem", "circuits": 30, "reserved": 3}],
  "destinations": [{"name": "york", "first_choice": "direct", "alternates": ["tandem"]},
                   {"name": "leeds", "first_choice": "tandem"}]}'
```

### 3. Play a load

Start a run, and give it two hours of calls that last three minutes on average. The second hour is the
busy one. Then download each group's figures.

```sh
new_run() { echo $api/runs/$(planner $api/runs --json '{"network": "north"}' | field '["run"]["id"]'); }
play() {
  planner $1/load -o /dev/null --json '{"seed": '$2', "demands": [
    {"destination": "york", "calls_per_hour": [400, 700], "mean_hold_seconds": 180},
    {"destination": "leeds", "calls_per_hour": [350, 400], "mean_hold_seconds": 180}]}'
  wait_for $1
}

run=$(new_run)
play $run 7
planner $run/hours.csv
```
```text
hour,group,circuits,reserved,first_choice_offered,first_choice_carried,overflow_offered,overflow_carried,carried,blocked,blocking
0,direct,20,0,392,336,0,0,336,4,0.010204
0,tandem,30,3,342,339,56,52,391,3,0.008772
1,direct,20,0,704,390,0,0,390,186,0.264205
1,tandem,30,3,411,375,314,128,503,36,0.087591
```

Hours count from 0, so the busy hour is hour 1. York's 704 calls tried the direct group, which carried
390. The other 314 overflowed onto the tandem, which carried 128. That left 186 blocked, or 26%, and
they count against their first choice. Leeds lost 36 of its 411 calls, or 9%.

### 4. See what the reservation does

Replay the same calls with nothing reserved, and download the figures by destination.

```sh
replay=$api/runs/$(planner $run/replays --json '{"reserved": {"tandem": 0}}' | field '["run"]["id"]')
wait_for $replay
planner $replay/destinations.csv
```
```text
hour,destination,offered,first_choice_carried,overflow_carried,blocked,blocking
0,york,392,336,56,0,0.000000
0,leeds,342,337,0,5,0.014620
1,york,704,390,208,106,0.150568
1,leeds,411,330,0,81,0.197080
```

In the busy hour, York now loses 106 calls and not 186, but Leeds loses 81 and not 36. So the
reservation does protect Leeds, at York's expense. Neither choice is good enough.

### 5. Size a group

Ask how many circuits the tandem needs, with all else as in the first run, for no destination to lose
more than 1% of its calls in the busy hour.

```sh
size() {
  planner $1/sizings -o /dev/null --json '{"group": "tandem", "target": 0.01, "hours": [1]}'
  wait_for $1/sizings
  planner $1/sizings
}

size $run | python3 -m json.tool
```
```text
{
    "sizings": [
        {
            "id": "06648048a74468d51281089faf24bfc1",
            "group": "tandem",
            "target": 0.01,
            "hours": [
                1
            ],
            "destinations": null,
            "status": "found",
            "circuits": 52,
            "worst": {
                "destination": "york",
                "offered": 704,
                "blocked": 5
            }
        }
    ]
}
```

Your `id` will differ. With 52 circuits the tandem meets the target, and with 51 it doesn't. At that
size the worst served destination is York, which loses 5 of its 704 calls, or 0.7%.

### 6. Try other seeds before you buy

**A size rests on one seed's calls,** and another seed will draw a busier or a quieter hour. Ask the
same question of seeds 1 to 12:

```sh
for seed in $(seq 12); do
  other=$(new_run)
  play $other $seed
  size $other | field '["sizings"][0]["circuits"]'
done | paste -s -d ' ' -
```
```text
55 49 56 52 54 50 52 56 54 47 56 55
```

The answers go from 47 to 56 circuits, and seven of the twelve need more than 52. So try several seeds,
or repeat the busy hour many times in the load and judge all of those hours, before you buy.

## More about loads

A load's calls arrive as a Poisson stream, and their holding times are exponential. It's played in the
background, and its run's `status` goes from `open` to `playing` to `finished`.

A load starts with every circuit idle, so at first it blocks too little. Give it `warm_up_hours`, and
**warm up for at least five mean holding times**, which is 2 hours for 20-minute calls. Those hours are
played first, at each destination's first rate. They aren't counted, but their calls keep their circuits.

## More about sizings

A sizing's `target` is at least 0 and less than 1. Its `hours` and `destinations` list those to judge,
and default to all. A size meets the target if, in a replay with that size, each judged destination's
blocked calls are at most that share of its offered calls, both summed over the judged hours.

Sizes go from the group's reservation up to what a network's limit of 100,000 circuits allows. A
sizing's `status` is `searching` until it ends in one of two ways:
- It's `unreachable` if the group's size in the run and the largest size both miss the target. Another
  size might still meet it.
- Otherwise it's `found`. Its `circuits` meets the target, and one fewer misses it or is below the
  reservation. If the run already meets the target, that's never more than the run has.

**Blocking doesn't always fall as circuits are added,** so several sizes may fit that description, and
the one that's found may not be the smallest. The same question always gets the same answer.

`worst` is the judged destination with the highest blocking at the size found, or at the largest if
it's unreachable. A tie goes to the first in the network, and it's null if none had calls.

A search plays the load up to 19 times, which takes a few minutes for the largest. It may take up to 36
if the run meets the target and a larger size misses it.

## A last resort

Give a network `"last_resort": "spare"`, beside its `groups` and `destinations`, and that group is
offered every call that its first choice and alternates have all refused. The call is overflow there, so
the group's reservation applies, and it still counts against its first choice if it's blocked. A run,
its replays and its sizings keep the last resort that the network had when the run started.

The last resort may be any of the network's groups, and doesn't count toward the limit of 20
alternates. **A destination that already lists it tries it just once, where it's listed.**

## Recorded traces and wall boards

A script that posts calls is a *generator*, and a screen that watches them is a *wall board*. Each gets
its own kind of key, so that it needn't have your password. These commands go on from the first study.

```sh
new_key() { planner $api/keys --json '{"label": "lab", "for": "'$1'", "password": "a long password"}'; }
generator="Authorization: Bearer $(new_key generator | field '["key"]')"
board="Authorization: Bearer $(new_key board | field '["key"]')"

traced=$(new_run)
curl -s -w '\n' $traced/events -H "$generator" --json '{"events": [
  {"type": "arrival", "call": "c1", "destination": "york", "at_ms": 0},
  {"type": "arrival", "call": "c2", "destination": "york", "at_ms": 40000},
  {"type": "release", "call": "c1", "at_ms": 95000}]}'
```
```text
{"results":[{"call":"c1","outcome":"carried","group":"direct"},{"call":"c2","outcome":"carried","group":"direct"},{"call":"c1","outcome":"released","group":"direct"}]}
```

Each event is answered with `carried`, `blocked`, `released` or `not_in_progress`. Its `at_ms` is the
simulated time since the run began, and defaults to the run's clock.

A board's feed sends a server-sent event named `changed` at once, and again whenever the run changes.
The event has no figures, so the board then reads the run. This one watches for a second.

```sh
curl -sN --max-time 1 $traced/board -H "$board" | while read -r line; do
  if [ "$line" = "event: changed" ]; then
    echo "direct has $(curl -s $traced -H "$board" | field '["groups"][0]["busy"]') busy"
  fi
done
```
```text
direct has 1 busy
```

## Routes

A planner's token works on every route. A generator's key works only on those marked \*, and a board's
key only on those marked †.

| Route | What it does |
|-|-|
| `POST /join`, `/login`, `/logout`, `DELETE /me` | Manages a planner's account |
| `POST`, `GET /keys`, `DELETE /keys/:id` | Manages keys. A new one takes a `label`, the `password` and `for`, which is `generator` (the default) or `board`. Any other field gets 400 |
| `PUT`, `GET`, `DELETE /networks/:name`, `GET /networks` | Defines, shows, deletes or lists networks |
| `POST /runs`, `DELETE /runs/:id` | Starts a run on a copy of a network, or deletes one along with its sizings |
| `GET /runs` †, `GET /runs/:id` † | Lists the runs, or shows one's busy circuits and totals |
| `POST /runs/:id/events` \* | Routes a batch of arrivals and releases. If one is refused, none of them happens |
| `POST /runs/:id/load` \* | Plays a seeded load in the background |
| `POST /runs/:id/replays` | Plays a seeded run again as a new one. The `circuits` and `reserved` that you give by group name are changed together |
| `POST`, `GET /runs/:id/sizings` | Sizes one group of a seeded run in the background, or lists the run's sizings, oldest first |
| `GET /runs/:id/board` † | Streams a wall board's feed |
| `GET /runs/:id/hours.csv` | Downloads a row for each hour and group |
| `GET /runs/:id/destinations.csv` | Downloads a row for each hour and destination |

## CSV columns

`hours.csv` begins each row with the `hour` and the `group`, and its `circuits` and `reserved`.

| Column | What it counts |
|-|-|
| `first_choice_offered`, `first_choice_carried` | The calls that tried this group first, and those of them that it carried |
| `overflow_offered`, `overflow_carried` | The calls that tried it as overflow, and those of them that it carried |
| `carried` | The calls of both kinds that it carried |
| `blocked` | Its first-choice calls that no group carried |
| `blocking` | `blocked` as a share of `first_choice_offered`, or blank if that's 0 |

A group's figures can hide a small destination's losses, so `destinations.csv` has a row for each
`hour` and `destination`.

| Column | What it counts |
|-|-|
| `offered` | The calls to this destination |
| `first_choice_carried`, `overflow_carried` | Those that were carried on its first choice, and on another group |
| `blocked` | Those that no group carried |
| `blocking` | `blocked` as a share of `offered`, or blank if that's 0 |

A run that had traffic before the service counted destinations gets 409 `no_destination_figures` for
that download, but its new replays have the figures.

## Errors and retries

An error is a JSON object with a code in `error`, a `message`, and the `field` at fault if there is one.

```sh
planner -w '\n' $run/sizings --json '{"group": "ring", "target": 0.01}'
```
```text
{"error":"bad_request","message":"group: isn't in the network","field":"group"}
```

To retry a write safely, send it with a unique `Idempotency-Key` header. A retry within a day gets the
first reply, or 409 `already_done` if that wasn't kept. A planner and their generators share 100,000
of these keys a day, and then get 429, so post a long trace in batches.

## Limits

| What | Its limits |
|-|-|
| A planner | 100 networks and 100 runs |
| A network | 200 groups, 100,000 circuits in all, and 1,000 destinations with 20 alternates each |
| A run | 744 hours and 100 sizings |
| A batch | 1 to 1,000 events |
| A load | 1,000 demands, a million calls an hour and 50 million in all. A warm-up counts toward those calls, and toward the run's hours |
| A mean holding time | A second to a day |
| A name | 256 bytes for a call's id, and 64 for any other. A network's name can't have a slash |
| A request's body | 1 MiB for a batch or a sizing, 4 MiB for a network and 8 MiB for a load, so send the largest as compact JSON |

## Running a server

The server listens on `HOST` and `PORT`, which default to 127.0.0.1 and 8080. It keeps its data in the
folder that `DATA` names, or else in `data`. **It belongs on a trusted network,** since anyone who can
reach it may sign up, and all accounts share its memory. They share nothing else, so a team has to
share an account.

All stored data is kept in memory. Set the limit with `STET_MEMORY`, as in `STET_MEMORY=2G tmp/main`.
Otherwise it's the container's limit, or all of the machine's memory. Give it at least 128M, and don't
lower it on a server that's full. **The largest runs take tens of megabytes each,** and so does each of
their replays. An account has no limit on bytes, so one planner can fill the server.

It's full at three quarters of the limit. Then a request that adds data gets 507, and a load or a replay
that doesn't fit stays `playing` until there's room. A sizing stays `searching`.

**To make room, delete runs, networks or an account,** which works on a full server. They're gone at
once, their room comes back within seconds, and waiting loads are tried again within ten more. Replies
that are kept for idempotency keys stay for their day, unless the account is deleted.

A small load or sizing may wait behind large ones. Four loads play at once, and at most two of one
planner's. Searches take turns with each other. No load waits for one, but on a small machine they slow
it by sharing the processor.

## What is proved, and what is only tested

A rule that's *proved* holds for every input, as `stet prove` shows. One that's *checked* is tested by
the server each time that it saves a change. One that's *tested* has only been tried on examples.

### The rules in SPEC.md

All of these are proved of the one router that posted calls and seeded loads both use:
1. An overflow call seizes a circuit only when the group's idle circuits exceed its reservation.
2. A first-choice call gets its group whenever a circuit there is idle.
3. A group's busy count never goes below zero, and never exceeds its size.
4. A call takes the first group on its route that has room. Alternates come in their declared order,
   and no call tries a group twice.
5. Every arrival is counted as carried on exactly one group, or as blocked at its first choice. So a
   run's `arrivals` is its `carried` plus its `blocked`. A warm-up's calls are left out of all three.

**No proof here covers the whole way from a request to its reply.** Reading a request, saving the
router's counts, and turning them into replies and CSV are only tested. The proofs say nothing about a
request or a job that panics, and those about stored rows trust the store.

### What else is proved

**Routing a call**
- A run starts with its network's groups, and a route for each destination: its first choice, and then
  its alternates.
- If the network has a last resort, every route has it. It comes last, unless the destination already
  lists it. No run starts with a last resort that isn't one of its groups, but it's only tested that
  such a network is refused when it's defined.
- A call, posted or seeded, is offered on the run's route for its own destination. It's counted once
  for that destination and no other, and each try is counted once at the group that was tried.
- Releasing a posted call frees one circuit, on the group that took it. Telling calls apart by their
  ids and keeping the clock are only tested.
- A batch's reply has one answer for each event, in order, with that event's call id. That it shows
  the right outcome and group is only tested.

**Loads and replays**
- A group's busy count is the number of calls in progress on it. An arrival finds the circuits of
  calls that have ended free, even if they ended in its own millisecond, and the rest still held.
  That the end of an hour frees none early is only tested.
- Each hour offers just the calls that are drawn from the load for that hour, whatever the groups and
  their reservations are. How they're drawn is only tested.
- No warm-up call is counted: a run has as many arrivals as were drawn for its counted hours so far,
  in all and for each destination. That the warm-up is played in full, at the first rates, and that
  its calls keep their circuits into hour 0, is only tested.
- A replay has its original's load, warm-up and routes, and groups that differ only in the circuits
  and reservations that were named. So it's offered the same calls. It has at most 100,000 circuits.

**Sizings,** where a *trial* is one playing of the load with one size
- Sizes go from the group's reservation up to what the 100,000 circuits allow.
- A trial plays the run's own load and routes, on its groups with just that one resized. It's judged by
  the destination with the highest blocking, among those that were asked about.
- A search finds a size only if its trial met the target, and one circuit fewer missed it or is below
  the reservation. It ends as unreachable only if the largest size missed.
- It ends above the group's size in the run, or as unreachable, only if that size was tried and missed.
- Each trial after the first at least halves the sizes in doubt, apart from one of the run's own size.

Those steps are proved one by one, and **that a sizing's answer is right as a whole is only tested.**
The proofs don't cover giving a search its run's groups, picking the judged hours and destinations,
adding up their calls, working out how many blocked calls the target allows, or recording each trial's
result.

**Every change to the stored data,** by any route or job
- No change for one planner touches another's networks, runs or sizings.
- A change that saves a sizing changes no run, and one that deletes a run or a network adds no sizing.
- A run gets at most one load, and only while it has no figures. It keeps its routes and its load
  until it's deleted.
- Once an hour is over, its stored figures never change, by group or by destination.

**Privacy**
- When a planner reads their networks, runs, hourly figures or sizings, nobody else's make any
  difference to what's found, or not found. That proof (src/privacy.stet) trusts each handler to pass
  its real caller, or for a board's key, its planner. It doesn't cover replies to writes, the list of
  keys, timing or running out of memory.

### What is checked

The server refuses a change unless all of these hold:
- No circuit is released on an idle group, and each busy circuit of a posted run is held by exactly
  one call.
- A run keeps its groups and their reservations.
- A run's stored counts only rise from hour to hour, and end at its totals, in its clock's hour.
- Each hour's destinations have as many calls in all as its groups do, of each kind: first choice,
  overflow and blocked.
- The planner has at most 100 networks and 100 runs, and a run has at most 100 sizings. A deletion
  skips that last check, since it's proved to add no sizing.

### What is only tested

- Valid networks, batches, loads, replays and sizings are accepted. Their answers, the board's figures
  and the CSVs agree with a plain model (src/model.tests), on generated networks with and without a
  last resort. That includes which hour a call counts in, and that a warm-up plays as repeated first
  hours do.
- A found size meets its target when it's replayed, and one fewer doesn't, both in that model and in
  real replays (test/sizing.py). The same question gets the same answer, even after a crash. No load
  waits for a search, and deleting a run stops its searches.
- Seeded traffic has the right rates, order and holding times, and its blocking agrees with Erlang B
  and the theory of trunk reservation. A seed gives the same calls as in earlier releases.
- A load is played to its end, with the same figures after a crash, even in its warm-up.
- Any posted event keeps a run from taking a load, and a seeded run takes no events.
- A board is told of changes.
- Answers survive crashes and disk faults, and a retry with its key isn't counted twice.
- Runs, networks and accounts can be deleted from a full server of 128M to 512M. That makes room, and a
  waiting load then finishes with the right figures (test/full_server.py, test/largest_deletions.py and
  test/waiting_load.py). Deleting on a full disk isn't tested.
- A 400 about one field names it, and no key is made from a request with an unknown field. NOTES.md has
  an open question about one contrived body that gets past that.
- Every signed-in route refuses a generator's key unless it's marked \*, and a board's unless it's
  marked †. Those three are reads, which the compiler keeps from saving anything.
- A board's key shows only its own planner's runs, and it and its feeds end when it's revoked or the
  account is deleted.
- No reply to a read or a write gives away another planner's work.
- Earlier releases' data still opens (test/upgrade_*.py). Their runs keep their figures, can be replayed
  and sized, and gain no last resort. Their sizings that had ended stay as they were, and a question
  that they answered rightly gets the same answer today.
