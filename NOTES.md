# Notes

## Open questions about the spec
None.

## Rules that must always hold
1. An overflow call seizes a circuit only when the group's idle circuits exceed its reservation.
2. A first-choice call may take any idle circuit.
3. A group's busy count never goes below zero and never exceeds its size, and a call holds its
   circuit until it's released.
4. Alternates are tried in their declared order, and no call tries the same group twice.
5. Every arrival ends up either carried on exactly one group or counted as blocked, except that no
   warm-up call is ever counted.
6. Replaying a seed offers the very same calls, whatever the circuits and reservations are.
7. Nobody sees or changes another planner's networks, runs and sizings.
8. An hour's figures never change once it's over, and a run's hours add up to its totals.
9. A run keeps the groups, reservations, routes and last resort that it started with, and its load
   once it has one. Its replays and sizings have that same last resort.
10. On a network with no last resort, posted calls and a load with no warm-up give the same answers and
    figures as in earlier releases. So does every old run, and any replay of one.
11. A board's key never changes anything, and never shows another planner's work.
12. Every counted arrival is counted once for its own destination, so each hour's figures by
    destination add up to those by group.
13. A size that was found meets its target when it's replayed, and one circuit fewer misses it or is
    below the reservation. The same question always gets the same answer, unless an earlier release's
    broke rule 18.
14. A sizing changes no run.
15. A group takes a call as the last resort only after the call's first choice and alternates have all
    refused it, and then as overflow. No call is blocked until the last resort has refused it too.
16. A planner can always delete their runs or their account, and that makes room for others without a
    restart.
17. A key is made only from a request whose every field was understood.
18. A sizing never asks for more circuits, or says `unreachable`, when the run already meets the target.

## Other rules that a user would notice
- Accounts share nothing, so a team has to share an account. Anyone who can reach the server may sign
  up.
- A blocked call counts against its first-choice group. The alternates and the last resort that refused
  it show it as overflow offered and not carried.
- A route that lists a group twice is refused when it's defined, and so is a reservation that's larger
  than its group. A group may have no circuits, as for an outage.
- A `last_resort` that isn't one of the network's groups gets a 400 that names `last_resort`, even if a
  destination lists that missing group too. A null one is the same as none, and isn't shown.
- Changing or deleting a network doesn't affect its runs, or their replays.
- A run takes posted events or one load, never both, even if the events were only releases. A posted
  run stays open until it's deleted, and can't be replayed: post its trace to a new run.
- A run has one simulated clock, and an event from before it is refused, whoever sends it. So merge
  two generators' traces first, or leave the times out of all but one.
- Releasing a call that was blocked, is unknown or was already released frees nothing, and is answered
  `not_in_progress`, since a trace can't know what this run blocked. It does move the clock.
- A call's id has 1 to 256 bytes, and other names 1 to 64. Neither can be only white space.
- An arrival with the id of a call in progress is refused. An id is free again once its call has been
  released or blocked.
- Posted events with the same time happen in the order that they're sent. In a load, a release comes
  before an arrival in the same millisecond.
- A call counts in the hour that it arrives. Hours count from 0, and the CSV has each one up to the
  run's clock, even if it was quiet or isn't over. It has none until the run has had an event, or
  played an hour.
- A load with `warm_up_hours` W plays as the same seed does when each demand's first rate is put W
  more times at the front of its list. Those hours have no CSV rows and add to no count. Hour 0 and
  `clock_ms` begin where they end, and their calls keep their circuits into the counted hours.
- During its warm-up a run is `playing`, with `hours_played` 0, and shows no circuit as busy. Its
  load's `hours` are the counted ones.
- A warm-up counts toward the limits of 744 hours and 50 million calls. The 400 names `warm_up_hours`
  if that's negative or takes the load past 744 hours, and `demands` if there are too many calls.
- A replay has its original's warm-up, and plays it with its own circuits and reservations.
- A load ends with the calls that are then in progress still counted as busy.
- The same seed gives the same calls only with the same demands, in the same order.
- A run that had a load or any event, even a release, before there were figures by destination never
  gets them, though it may still be playing or taking events. It can be replayed and sized if it's
  seeded.
- A destination's figures cover all of a load's demands for it. One that has no demand has rows of
  zeros.
- A replay that has both bad circuits and a bad reservation gets the 400 that names `circuits`, unless
  a value isn't a whole number or is too long to read.
- A sizing that has ended never changes, even if an earlier release's answer broke rule 18. Ask again
  for the right one.
- A sizing's `target` is taken exactly as it's written, so 1 call in 3 misses 0.3333333333333333. A
  null `hours` or `destinations` is the same as leaving it out.
- A sizing of a run with no load gets 409 `no_load`, even if its group, hours or destinations are
  unknown too.
- A single sizing can't be deleted, so a run's 101st gets 409. To ask more, size a replay of the run.
- A run's sizings may end in any order.
- A board moves once for each posted batch or each counted hour of a load, and may skip to the latest
  state. Its feed says only `changed`, and ends when its run is deleted.
- A key is for a generator, unless it's made with `"for": "board"`. A generator's key posts its
  planner's events and loads. A board's key reads their runs and feeds, but not the CSVs or
  sizings. Every other signed-in route answers a key with 401. A key is sent only in a header.
- Revoking a board's key ends its open feeds too.
- A `for` that's null or isn't text gets a 400, as an unknown one does.
- `POST /keys` reads nothing from its query, so any field there gets a 400 that names it, even `for`.
- A 400 that's about one field of a body names it. A failed login is a 401, and names neither. On the
  routes for accounts and keys, JSON that repeats a field counts as a body that can't be read.
- A network's name that's too long gets 404 in a path.
- A full server may not keep a deletion's idempotency key, and a repeat then gets 404.
- A planner may have 100 generators' keys, and 100 boards' keys.
- An account has 100,000 idempotency keys a day, and a body's limit is on its bytes as they're sent,
  so indented or escaped JSON can get 413 where compact JSON fits.
- In a CSV, a group's or a destination's name gets a ' if a spreadsheet would run it, or change it as
  it would 007. A name that looks like a date, such as MAR12, gets none.
- Deleting an account deletes its networks, runs and sizings, and ends its keys and their open feeds.
