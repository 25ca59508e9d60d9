// The router itself: which group carries a call, and the counts that come of it. Only this module
// can change a Switch, so its claims hold for posted calls and seeded loads alike.
import server/store
import ./network { Circuits, Group, Route }

// What has happened at one group since the run began. A blocked call counts against its first
// choice alone.
pub data Counts {
  first_choice_offered: Size = 0,
  first_choice_carried: Size = 0,
  overflow_offered: Size = 0,
  overflow_carried: Size = 0,
  blocked: Size = 0,
}

pub fn Counts.carried(self) -> Int { @first_choice_carried + @overflow_carried }

// Returns what has happened since the same group's counts were `earlier`.
pub fn Counts.since(self, earlier: Counts) -> Counts {
  Counts {
    first_choice_offered: @first_choice_offered - earlier.first_choice_offered,
    first_choice_carried: @first_choice_carried - earlier.first_choice_carried,
    overflow_offered: @overflow_offered - earlier.overflow_offered,
    overflow_carried: @overflow_carried - earlier.overflow_carried,
    blocked: @blocked - earlier.blocked,
  }
}

// Returns whether no count is lower than it was `earlier`, as `since` needs.
pub fn Counts.follows(self, earlier: Counts) -> Bool {
  @first_choice_offered >= earlier.first_choice_offered
    and @first_choice_carried >= earlier.first_choice_carried
    and @overflow_offered >= earlier.overflow_offered
    and @overflow_carried >= earlier.overflow_carried
    and @blocked >= earlier.blocked
}

// A trunk group in use.
pub type Trunk {
  pub readonly group: Group,
  pub readonly busy: Circuits = 0,
  pub readonly counts: Counts = Counts {},
}
  claim 0 <= @busy <= @group.circuits
  // No figure is more than all of the calls that it's a share of.
  claim @counts.first_choice_carried + @counts.blocked <= @counts.first_choice_offered
  claim @counts.overflow_carried <= @counts.overflow_offered

pub Trunk is store.Row

pub type Switch { pub readonly trunks: List<Trunk>, pub readonly arrivals: Size = 0 }
  // Every arrival is carried on exactly one group, or counted as blocked.
  claim @arrivals == @trunks.sum(trunk => {
    trunk.counts.first_choice_carried + trunk.counts.overflow_carried + trunk.counts.blocked
  })

  // And it's offered to exactly one first choice, so no call is missing from a blocking figure.
  claim @arrivals == @trunks.sum(trunk => trunk.counts.first_choice_offered)

pub Switch is store.Row

pub fn Switch.new(groups: [Group]) -> Switch {
  claim result.arrivals == 0 and result.trunks.size == groups.size
  claim every i, trunk in result.trunks {
    trunk.group == groups[i] and trunk.busy == 0 and trunk.counts == Counts {}
  }

  Switch { trunks: groups.map(group => Trunk { group }) }
}

pub fn Switch.groups(self) -> List<Group> { @trunks.map(trunk => trunk.group) }
pub fn Switch.totals(self) -> List<Counts> { @trunks.map(trunk => trunk.counts) }

// Routes a call. Returns the position of the group that carries it, or none if it's blocked.
pub fn Switch.offer(edit self, route: Route) -> Size? {
  require route.groups.all(position => position < @trunks.size)

  // The call takes the first group on its route that has room for it, and is blocked only if none
  // has.
  claim if result is some(carrier) { route.groups.has(carrier) }
  claim every attempt, position in route.groups {
    if every earlier in 0..attempt { not has_room(old @trunks, route, earlier) } {
      (result == position) == has_room(old @trunks, route, attempt)
    }
  }

  // It holds one circuit there, and none anywhere else.
  claim @trunks.size == (old @trunks).size
  claim every i, trunk in @trunks {
    trunk.group == (old @trunks)[i].group
      and trunk.busy == (old @trunks)[i].busy + one_if(result == i)
  }

  // It's counted once, as carried by that group or as blocked at its first choice.
  claim @arrivals == old @arrivals + 1
  claim every i, trunk in @trunks {
    (now, was) = (trunk.counts, (old @trunks)[i].counts)
    is_first_choice = i == route.groups[0]
    now.first_choice_carried == was.first_choice_carried + one_if(result == i and is_first_choice)
      and now.overflow_carried == was.overflow_carried + one_if(result == i and not is_first_choice)
      and now.blocked == was.blocked + one_if(result is none and is_first_choice)
  }

  // It's offered to its first choice, and as overflow to each alternate up to the one that carries
  // it.
  claim every i, trunk in @trunks {
    (now, was) = (trunk.counts, (old @trunks)[i].counts)
    now.first_choice_offered == was.first_choice_offered + one_if(i == route.groups[0])
      and now.overflow_offered
        == was.overflow_offered + one_if(alternates_tried(route, result).has(i))
  }

  // No group is tried twice.
  claim every i, trunk in @trunks { tries(trunk) <= tries((old @trunks)[i]) + 1 }

  // The harm to avoid: overflow eating into a reservation, or a first-choice call being sent away
  // from an idle circuit.
  claim every i, trunk in @trunks {
    if i != route.groups[0] and idle(trunk) < trunk.group.reserved {
      trunk.busy == (old @trunks)[i].busy
    }
  }

  claim if idle((old @trunks)[route.groups[0]]) > 0 { result == route.groups[0] }

  @arrivals += 1
  first_choice = route.groups[0]
  if @trunks[first_choice].offer_first_choice() { return first_choice }

  for attempt in 1..route.groups.size {
    invariant every earlier in 0..attempt { not has_room(old @trunks, route, earlier) }
    invariant every i, trunk in @trunks {
      trunk.counts.overflow_offered
        == (old @trunks)[i].counts.overflow_offered + one_if(route.groups[1..attempt].has(i))
    }

    alternate = route.groups[attempt]
    prove has_room(old @trunks, route, attempt) == has_room(@trunks, route, attempt)
    if @trunks[alternate].offer_overflow() { return alternate }
  }

  @trunks[first_choice].counts.blocked += 1
  none
}

// Frees the circuit of a call that the group at `position` carries.
pub fn Switch.release(edit self, position: Size) {
  require position < @trunks.size and @trunks[position].busy > 0
  claim @arrivals == old @arrivals and @trunks.size == (old @trunks).size
  claim every i, trunk in @trunks {
    trunk.group == (old @trunks)[i].group
      and trunk.counts == (old @trunks)[i].counts
      and trunk.busy == (old @trunks)[i].busy - one_if(i == position)
  }

  @trunks[position].busy -= 1
}

// Starts every count again from zero. The calls in progress keep their circuits.
pub fn Switch.clear_counts(edit self) {
  claim @arrivals == 0 and @trunks.size == (old @trunks).size
  claim every i, trunk in @trunks {
    trunk.group == (old @trunks)[i].group
      and trunk.busy == (old @trunks)[i].busy
      and trunk.counts == Counts {}
  }

  @trunks = @trunks.map(trunk => Trunk { ..trunk, counts: Counts {} })
  @arrivals = 0
}

fn Trunk.offer_first_choice(edit self) -> Bool {
  @counts.first_choice_offered += 1
  if @busy == @group.circuits { return false }
  @busy += 1
  @counts.first_choice_carried += 1
  true
}

fn Trunk.offer_overflow(edit self) -> Bool {
  @counts.overflow_offered += 1
  if @group.circuits - @busy <= @group.reserved { return false }
  @busy += 1
  @counts.overflow_carried += 1
  true
}

// ## The terms of the claims

// A first-choice call may take any idle circuit. An overflow call needs more to be idle than are
// reserved.
spec fn has_room(trunks: [Trunk], route: Route, attempt: Int) -> Bool {
  route.groups.get(attempt) is some(position)
    and trunks.get(position) is some(trunk)
    and idle(trunk) > if attempt == 0 { 0 } else { trunk.group.reserved }
}

spec fn idle(trunk: Trunk) -> Int { trunk.group.circuits - trunk.busy }

// A blocked call has tried them all.
spec fn alternates_tried(route: Route, carrier: Size?) -> [Size] {
  last = route.groups.find_where(position => carrier == position) else return route.groups[1..]
  route.groups[1..last + 1]
}

spec fn tries(trunk: Trunk) -> Int {
  trunk.counts.first_choice_offered + trunk.counts.overflow_offered
}

spec fn one_if(condition: Bool) -> Int {
  if condition { 1 } else { 0 }
}
