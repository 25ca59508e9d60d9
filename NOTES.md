# Notes

## Open questions about the spec
- **Do planners share their work?** The spec doesn't say. Anyone who can reach the server may sign
  up, and each account sees only its own networks and runs. A team has to share an account.
- **Which group does a blocked call count against?** Its first-choice group, so that each blocked
  call is counted once. The alternates that refused it show it as overflow offered and not carried.
- **What if two generators feed one run, and their times cross?** A run has one simulated clock, and
  an event from before it is refused. Merge the traces first, or leave the times out of all but one.
- **Should a load warm up before it's counted?** It doesn't. It starts with every circuit idle, so it
  blocks too little until several mean holding times have passed. With 20-minute calls, a first hour
  can show 1% where a steady one shows 5%. Add earlier hours, and ignore their rows.

REVIEWS.md has more questions for the owner, each with what was tried.

## Rules that must always hold
1. An overflow call seizes a circuit only when the group's idle circuits exceed its reservation.
2. A first-choice call may take any idle circuit.
3. A group's busy count never goes below zero and never exceeds its size, and a call holds its
   circuit until it's released.
4. Alternates are tried in their declared order, and no call tries the same group twice.
5. Every arrival ends up either carried on exactly one group or counted as blocked.
6. Replaying a seed offers the very same calls, whatever the reservations are.
7. Nobody sees or changes another planner's networks and runs.
8. An hour's figures never change once it's over, and a run's hours add up to its totals.
9. A run keeps the groups, reservations and routes that it started with, and its load once it has one.

## Other rules that a user would notice
- A route that lists a group twice is refused when it's defined, and so is a reservation that's larger
  than its group. A group may have no circuits, as for an outage.
- Changing or deleting a network doesn't affect its runs, or their replays.
- A run takes posted events or one load, never both, even if the events were only releases. A posted
  run stays open until it's deleted, and can't be replayed: post its trace to a new run.
- Releasing a call that was blocked, is unknown or was already released frees nothing, and isn't an
  error, since a trace can't know what this run blocked. It does move the clock.
- An arrival with the id of a call in progress is refused. An id is free again once its call has been
  released or blocked.
- Posted events with the same time happen in the order that they're sent. In a load, a release comes
  before an arrival in the same millisecond.
- A call counts in the hour that it arrives. Hours count from 0, and the CSV has each one up to the
  run's clock, even if it was quiet or isn't over. It has none until the run has had an event, or
  played an hour.
- A load ends with the calls that are then in progress still counted as busy.
- The same seed gives the same calls only with the same demands, in the same order.
- A board moves once for each posted batch or each hour of a load, and may skip to the latest state.
  It ends when its run is deleted. It needs the planner's token in a header.
- In the CSV, a group's name gets a ' if a spreadsheet would run it, or change it as it would 007. A
  name that looks like a date, such as MAR12, gets none.
- Deleting an account deletes its networks and runs, and ends its keys.
