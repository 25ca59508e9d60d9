# Notes

## Open questions about the spec
1. Should `POST /keys` refuse JSON that begins with a byte-order mark? With a form's content type, its
   values are read as a form's, but its field names as JSON's. Ordinary JSON then gets a 400 for its
   missing `label`. But a body that's crafted to be both, such as the mark and then
   `{"label":"&label=a&password=…&purpose=board&"}`, makes a generator's key, against rule 11. It takes
   the planner's session and password. It's left as it was, since refusing it would change an answer.

## Rules that must always hold
1. An overflow call seizes a circuit only when the group's idle circuits exceed its reservation.
2. A first-choice call may take any idle circuit.
3. A group's busy count never goes below zero and never exceeds its size, and a call holds its
   circuit until it's released.
4. A call tries its first choice, then its alternates in their declared order, and then any last
   resort that it hasn't tried, as overflow. It tries no group twice, and is blocked only once all of
   them have refused it.
5. Every arrival ends up either carried on exactly one group or counted as blocked, except that no
   warm-up call is ever counted.
6. Every counted arrival is counted once for its own destination. An hour's figures by destination add
   up to those by group, a run's hours add up to its totals, and an hour never changes once it's over.
7. A seeded load always offers the very same calls, whatever the circuits and reservations are, and in
   every release.
8. A run keeps the groups, reservations, routes and last resort that it started with, and its load
   once it has one. No sizing changes it, and changing or deleting its network affects neither it nor
   its replays and sizings.
9. A size that was found meets its target when it's replayed, and one circuit fewer misses it or is
   below the reservation. A sizing never asks for more circuits, or says `unreachable`, when the run
   already meets the target. The same question always gets the same answer, unless an earlier
   release's answer broke this rule.
10. Nobody sees or changes another planner's networks, runs and sizings, and a board's key changes
    nothing at all.
11. A key is made only from a request whose every field was understood.
12. A planner can always delete their runs or their account, and that makes room for others without a
    restart.

## Other rules that a user would notice

### Networks
- A route that lists a group twice is refused when it's defined, and so is a reservation that's larger
  than its group. A group may have no circuits, as for an outage.
- A `last_resort` that isn't one of the network's groups gets a 400 that names `last_resort`, even if a
  destination lists that missing group too. A null one is the same as none, and isn't shown.
- No name or call's id can be empty or only white space. A network's name that's too long gets 404 in
  a path.

### Posted calls
- A run takes posted events or one load, never both, even if the events were only releases. A posted
  run stays open until it's deleted, and can't be replayed: post its trace to a new run.
- A run has one simulated clock, and an event from before it is refused, whoever sends it. So merge
  two generators' traces first, or leave the times out of all but one. Events with the same time
  happen in the order that they're sent.
- Releasing a call that was blocked, is unknown or was already released frees nothing, and is answered
  `not_in_progress`, since a trace can't know what this run blocked. It does move the clock.
- An arrival with the id of a call in progress is refused. An id is free again once its call has been
  released or blocked.

### Loads and replays
- The same seed gives the same calls only with the same demands, in the same order.
- In a load, a release comes before an arrival in the same millisecond. A load ends with the calls that
  are then in progress still counted as busy.
- A load with `warm_up_hours` W plays as the same seed does when each demand's first rate is put W
  more times at the front of its list. Hour 0 and `clock_ms` begin where those hours end, and the
  load's `hours` leaves them out. Until then the run is `playing`, with `hours_played` 0, and shows no
  circuit as busy.
- A load's 400 names `warm_up_hours` if that's negative or takes the load past 744 hours, and
  `demands` if there are too many calls.
- A replay plays its original's warm-up with its own circuits and reservations. It outlasts its
  original, whose id stays in its `replay_of`.
- A replay's 400 names `circuits` ahead of any bad reservation, unless a value isn't a whole number or
  is too long to read. Next it names `reserved.NAME` for one outside 0 to 100,000, and last `reserved`
  for an unknown group or one with too few circuits.
- A replay or a sizing of a run with no load gets 409 `no_load`, even if the groups, hours or
  destinations that it names are unknown too. A bad `target` gets its 400 first.

### Figures and boards
- A call counts in the hour that it arrives. Hours count from 0, and the CSV has each one up to the
  run's clock, even if it was quiet or isn't over. It has none until the run has had an event, or
  played an hour.
- A destination's figures cover all of a load's demands for it. One that has no demand has rows of
  zeros.
- A run that had a load or any event, even a release, before there were figures by destination never
  gets them, though it may still be playing or taking events. It can be sized if it's seeded.
- In a CSV, a group's or a destination's name gets a ' if a spreadsheet would run it, or change it as
  it would 007. A name that looks like a date, such as MAR12, gets none.
- A board moves once for each posted batch or each counted hour of a load, and may skip to the latest
  state. Its feed ends when its run is deleted.

### Sizings
- A sizing's `target` is taken exactly as it's written, so 1 call in 3 misses 0.3333333333333333. A
  null `hours` or `destinations` is the same as leaving it out.
- A run's sizings may end in any order. One that has ended never changes, even if an earlier release
  got it wrong, so ask again for the right answer.
- A single sizing can't be deleted, so a run's 101st gets 409. To ask more, size a replay of the run.

### Accounts, keys and requests
- Deleting an account deletes its networks, runs and sizings, and ends its keys and their open feeds.
- A planner may have 100 generators' keys, and 100 boards' keys. A key is sent only in a header, and a
  signed-in route that doesn't take its kind answers 401.
- `POST /keys` reads nothing from its query, so any field there gets a 400 that names it, even `for`.
  A `for` that's null, empty or isn't text gets a 400, as an unknown one does.
- On the routes for accounts and keys, a JSON object is read as one whatever its content type, and one
  that repeats a field counts as a body that can't be read.
- A failed login is a 401, and names neither field.
- A full server may not keep a deletion's idempotency key, and a repeat then gets 404.
- A body's limit is on its bytes as they're sent, so indented or escaped JSON can get 413 where compact
  JSON fits.
