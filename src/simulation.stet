// Plays a seeded load through a switch, an hour at a time.
import ./load { Arrival, Load }
import ./network { Group, Route }
import ./run { hour_ms }
import ./switch { Counts, Switch }
import ./tally { Tally, counts_once }

// Where one demand's calls go. `destination` is a position in the network's list.
pub data Routing { destination: Size, route: Route }

// A call in progress, and the position of the group that carries it.
data Held { ends_ms: Int, group: Size }

pub type Simulation {
  pub readonly switch: Switch,
  pub readonly tallies: List<Tally>,  // for each destination
  held: Heap<Held> = Heap(),
  pub readonly offered: ProofOnly<List<Arrival>> = proof_only([]),  // every counted call, in order
}
  claim @switch.arrivals == @offered.size
  claim @switch.arrivals
    == @tallies.sum(tally => tally.first_choice_carried + tally.overflow_carried + tally.blocked)

  // Each busy circuit is held by one call in progress, and each of those calls holds one circuit.
  claim every i, trunk in @switch.trunks {
    trunk.busy == @held.items().count(call => call.group == i)
  }

  claim every call in @held.items() { call.group < @switch.trunks.size }
  claim is_heap(@held.items(), ends_sooner)

pub fn Simulation.new(groups: [Group], destinations: Size) -> Simulation {
  claim result.offered.size == 0 and result.switch.groups() == groups
  claim result.tallies.size == destinations and every tally in result.tallies { tally == Tally {} }

  Simulation { switch: Switch(groups), tallies: List.filled(destinations, Tally {}) }
}

// Returns the simulation as it is in the last millisecond of `hour`, which has to be its next one.
// `routings` has one for each of the load's demands.
pub fn Simulation.after_hour(take self, load: Load, routings: [Routing], hour: Size) -> Simulation {
  // The calls that are offered depend on the load and the hour alone, whatever the groups are.
  claim result.offered == old @offered + load.arrivals_in(hour)
  claim result.switch.groups() == (old @switch).groups()
  claim every i, trunk in result.switch.trunks {
    trunk.counts.first_choice_offered
      == (old @switch.trunks)[i].counts.first_choice_offered
        + load.arrivals_in(hour).count(arrival => chooses_first(arrival, routings, i))
  }

  // Each is counted once, for its own destination.
  claim result.tallies.size == (old @tallies).size and every i, tally in result.tallies {
    tally.offered()
      == (old @tallies)[i].offered()
        + load.arrivals_in(hour).count(arrival => goes_to(arrival, routings, i))
  }

  claim before Simulation.offer(_, _, given) { given == routings }
  claim every call in result.held.items() { call.ends_ms >= (hour + 1) * hour_ms }

  arrivals = load.arrivals_in(hour)
  for done, arrival in arrivals {
    invariant @offered == old @offered + arrivals[..done]
    invariant @switch.trunks.size == (old @switch.trunks).size
    invariant every i, trunk in @switch.trunks {
      trunk.group == (old @switch.trunks)[i].group
        and trunk.counts.first_choice_offered
          == (old @switch.trunks)[i].counts.first_choice_offered
            + arrivals[..done].count(earlier => chooses_first(earlier, routings, i))
    }

    invariant @tallies.size == (old @tallies).size and every i, tally in @tallies {
      tally.offered()
        == (old @tallies)[i].offered()
          + arrivals[..done].count(earlier => goes_to(earlier, routings, i))
    }

    @offer(arrival, routings)
  }

  @release_through((hour + 1) * hour_ms - 1)
  self
}

// The calls so far are no longer counted, but those in progress hold their circuits until they end.
pub fn Simulation.end_warm_up(edit self) {
  claim @offered.size == 0 and @switch.groups() == (old @switch).groups()
  claim every trunk in @switch.trunks { trunk.counts == Counts {} }
  claim @tallies.size == (old @tallies).size and every tally in @tallies { tally == Tally {} }
  claim identical(@held, old @held)

  @switch.clear_counts()
  @tallies.fill(Tally {})
  @offered = proof_only([])
}

fn Simulation.offer(edit self, arrival: Arrival, routings: [Routing]) {
  // The call is offered on its own demand's route. The circuits that it finds busy are those of the
  // calls that end in a later millisecond.
  claim before Switch.offer(switch, route) {
    route == routings[arrival.demand].route and every i, trunk in switch.trunks {
      trunk.busy == lasting_past(old @held, arrival.at_ms).count(call => call.group == i)
    }
  }

  // Those calls stay in progress. If this one is carried, it joins them until its own end.
  claim last Switch.offer(_, _) returned carrier
    and is_permutation(
      @held.items(),
      lasting_past(old @held, arrival.at_ms)
        + if carrier is some(group) { [Held { ends_ms: arrival.ends_ms, group }] } else { [] },
    )

  // It's counted for its own destination, under what became of it, and for no other.
  claim last Switch.offer(_, route) returned carrier
    and @tallies.size == (old @tallies).size
    and every i, tally in @tallies {
      if i == routings[arrival.demand].destination {
        counts_once((old @tallies)[i], tally, route, carrier)
      } else {
        tally == (old @tallies)[i]
      }
    }

  @release_through(arrival.at_ms)
  @offered = proof_only(@offered + [arrival])
  routing = routings[arrival.demand]
  carrier = @switch.offer(routing.route)
  @tallies[routing.destination].add_call(routing.route, carrier)
  if carrier is some(group) {
    @held.push(Held { ends_ms: arrival.ends_ms, group }, ends_sooner)
  }
}

fn Simulation.release_through(edit self, now_ms: Int) {
  // Every call that has ended by `now_ms` is released, and no other.
  claim is_permutation(@held.items(), lasting_past(old @held, now_ms))
  claim @switch.arrivals == old @switch.arrivals
    and @switch.trunks.size == (old @switch.trunks).size
  claim every i, trunk in @switch.trunks {
    trunk.group == (old @switch.trunks)[i].group and trunk.counts == (old @switch.trunks)[i].counts
  }

  while @held.peek() is some(next) and next.ends_ms <= now_ms {
    invariant is_permutation(lasting_past(@held, now_ms), lasting_past(old @held, now_ms))

    @switch.release(next.group)
    @held.pop(ends_sooner)
  }

  // The heap's first call hasn't ended, so no other has.
  proof heap_root_is_minimum(@held.items(), ends_sooner)
}

fn ends_sooner(a: Held, b: Held) -> Bool { a.ends_ms < b.ends_ms }

// ## The terms of the claims

spec fn lasting_past(calls: Heap<Held>, now_ms: Int) -> [Held] {
  calls.items().filter(call => call.ends_ms > now_ms)
}

spec fn chooses_first(arrival: Arrival, routings: [Routing], group: Int) -> Bool {
  routings.get(arrival.demand) is some(routing) and routing.route.groups[0] == group
}

pub spec fn goes_to(arrival: Arrival, routings: [Routing], destination: Int) -> Bool {
  routings.get(arrival.demand) is some(routing) and routing.destination == destination
}
