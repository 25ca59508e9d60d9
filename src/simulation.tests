import ./load { Demand }
import ./network { Circuits }

fn group(circuits: Circuits, reserved: Circuits) -> Group {
  Group { name: "group", circuits, reserved }
}

// Every demand is for the same destination, whatever its route.
fn along(routes: [Route]) -> List<Routing> {
  routes.map(route => Routing { destination: 0, route })
}

fn played(groups: [Group], load: Load, routes: [Route]) -> Switch {
  var simulation = Simulation(groups, 1)
  for hour in 0..load.hours() {
    simulation = simulation.after_hour(load, along(routes), hour)
  }

  simulation.switch
}

// ## Ties, which seeded traffic seldom has

// Returns a simulation of one circuit that has been offered calls with these starts and ends.
fn one_circuit_after(calls: [(Int, Int)]) -> Simulation {
  var simulation = Simulation([group(1, 0)], 1)
  for (at_ms, ends_ms) in calls {
    simulation.offer(Arrival { demand: 0, at_ms, ends_ms }, along([Route { groups: [0] }]))
  }

  simulation
}

fn blocked_among(calls: [(Int, Int)]) -> Int { one_circuit_after(calls).switch.totals()[0].blocked }

test "a circuit is free in the millisecond that its call ends, and no sooner" {
  expect blocked_among([(0, 10), (9, 20)]) == 1
  expect blocked_among([(0, 10), (10, 20)]) == 0
  expect blocked_among([(5, 5), (5, 5), (5, 6), (5, 7)]) == 1
}

test "an hour ends with just the calls that last into the next" {
  demand = Demand { destination: "any", calls_per_hour: [0], mean_hold_seconds: 1 }
  for (ends_ms, busy) in [(3_599_999, 0), (3_600_000, 1)] {
    simulation = one_circuit_after([(0, ends_ms)])
      .after_hour(Load { seed: 0, demands: [demand] }, along([Route { groups: [0] }]), 0)
    expect simulation.switch.trunks[0].busy == busy
  }
}

// ## Against teletraffic theory

// Two streams of 6 erlangs each, for 300 hours.
fn steady_load() -> Load {
  var demand = Demand { destination: "any", calls_per_hour: [360], mean_hold_seconds: 60 }
  for _ in 1..300 { demand.calls_per_hour.push(360) }
  Load { seed: 2027, demands: [demand, demand] }
}

// Returns the blocking of the calls that overflow onto 10 circuits, and of those that choose them
// first. The overflow comes from a group with no circuits, so that it's still a Poisson stream.
fn measured_blocking(reserved: Circuits) -> List<F64> {
  routes = [Route { groups: [0, 1] }, Route { groups: [1] }]
  switch = played([group(0, 0), group(10, reserved)], steady_load(), routes)
  switch.totals().map(counts => F64(counts.blocked) / F64(counts.first_choice_offered))
}

test "with no reservation, blocking follows Erlang B" {
  // From the published table, for 12 erlangs on 10 circuits.
  expect measured_blocking(0).all(blocking => (blocking - 0.3019).abs() < 0.008)
}

test "a reservation protects first-choice calls by as much as theory says" {
  // The chance of n busy circuits in the birth-death chain, where overflow stops at 8.
  var weights: List<F64> = [1.0]
  for n in 0..10 {
    weights.push(weights[n] * (if n < 8 { 12.0 } else { 6.0 }) / F64(n + 1))
  }

  measured = measured_blocking(2)
  expect (measured[0] - weights[8..].sum() / weights.sum()).abs() < 0.008
  expect (measured[1] - weights[10] / weights.sum()).abs() < 0.008
}

// ## Against a plain model

type Few = Int where 0 <= it <= 3
data Shape { open: Few, reserved: Few }

test "a simulation agrees with a plain list of calls" (seed: Int, shapes: [Shape; 3]) {
  groups = shapes.map(shape => group(shape.open + shape.reserved, shape.reserved))
  routes = [Route { groups: [0, 2, 1] }, Route { groups: [1, 0] }, Route { groups: [2] }]
  demand = Demand { destination: "any", calls_per_hour: [9, 0, 14], mean_hold_seconds: 1_500 }
  load = Load { seed, demands: [demand, demand, demand] }

  var simulation = Simulation(groups, 1), carried = List<(Int, Int)>(), blocked = [0, 0, 0]
  for hour in 0..3 {
    for call in load.arrivals_in(hour) {
      route = routes[call.demand].groups
      carrier = route.first_where(at => {
        idle = groups[at].circuits - carried.count(((on, ends)) => on == at and ends > call.at_ms)
        if at == route[0] { idle > 0 } else { idle > groups[at].reserved }
      })

      if carrier is some(at) { carried.push((at, call.ends_ms)) } else { blocked[route[0]] += 1 }
    }

    simulation = simulation.after_hour(load, along(routes), hour)
    for at, trunk in simulation.switch.trunks {
      expect trunk.busy
        == carried.count(((on, ends)) => on == at and ends >= (hour + 1) * 3_600_000)
      expect trunk.counts.carried() == carried.count(((on, _)) => on == at)
      expect trunk.counts.blocked == blocked[at]
    }
  }
}
