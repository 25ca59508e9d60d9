# Notes

## Open questions about the spec
- **Do planners share their work?** The spec doesn't say. Anyone who can reach the server may sign
  up, and each account sees only its own networks and runs. A team has to share an account.
- **Which group does a blocked call count against?** Its first-choice group, so that each blocked
  call is counted once. The alternates that refused it show it as overflow offered and not carried.
- **What if two generators feed one run, and their times cross?** A run has one simulated clock, and
  an event from before it is refused. Merge the traces first, or leave the times out of all but one.

## Rules that must always hold
1. An overflow call seizes a circuit only when the group's idle circuits exceed its reservation.
2. A first-choice call may take any idle circuit.
3. A group's busy count never goes below zero and never exceeds its size, and a call holds its
   circuit until it's released.
4. Alternates are tried in their declared order, and no call tries the same group twice.
5. Every arrival ends up either carried on exactly one group or counted as blocked.
6. Replaying a seed offers the very same calls, whatever the reservations are.
7. Nobody sees or changes another planner's networks and runs.
