// What became of the calls to one destination.
import ./network { Route }
import ./switch { Counts }

pub data Tally { first_choice_carried: Size = 0, overflow_carried: Size = 0, blocked: Size = 0 }

pub fn Tally.offered(self) -> Int { @first_choice_carried + @overflow_carried + @blocked }

// Counts a call that was offered on `route`. `carrier` is the group that took it, if any did.
pub fn Tally.add_call(edit self, route: Route, carrier: Size?) {
  claim counts_once(old self, self, route, carrier)

  if carrier is none {
    @blocked += 1
  } else if carrier == route.groups[0] {
    @first_choice_carried += 1
  } else {
    @overflow_carried += 1
  }
}

pub fn Tally.add(edit self, more: Tally) {
  @first_choice_carried += more.first_choice_carried
  @overflow_carried += more.overflow_carried
  @blocked += more.blocked
}

// Returns what has happened since the same destination's tally was `earlier`.
pub fn Tally.since(self, earlier: Tally) -> Tally {
  Tally {
    first_choice_carried: @first_choice_carried - earlier.first_choice_carried,
    overflow_carried: @overflow_carried - earlier.overflow_carried,
    blocked: @blocked - earlier.blocked,
  }
}

// Returns whether no count is lower than it was `earlier`, as `since` needs.
pub fn Tally.follows(self, earlier: Tally) -> Bool {
  @first_choice_carried >= earlier.first_choice_carried
    and @overflow_carried >= earlier.overflow_carried
    and @blocked >= earlier.blocked
}

// Returns whether the destinations and the groups have counted as many calls of each kind.
pub fn add_up(tallies: [Tally], totals: [Counts]) -> Bool {
  tallies.sum(it => Int(it.first_choice_carried)) == totals.sum(it => Int(it.first_choice_carried))
    and tallies.sum(it => Int(it.overflow_carried)) == totals.sum(it => Int(it.overflow_carried))
    and tallies.sum(it => Int(it.blocked)) == totals.sum(it => Int(it.blocked))
}

// ## The terms of the claims

// One more call has been counted, under what became of it.
pub spec fn counts_once(was: Tally, now: Tally, route: Route, carrier: Size?) -> Bool {
  is_first_choice = carrier == route.groups[0]
  now.first_choice_carried == was.first_choice_carried + Int(is_first_choice)
    and now.overflow_carried
      == was.overflow_carried + Int(carrier is not none and not is_first_choice)
    and now.blocked == was.blocked + Int(carrier is none)
}
