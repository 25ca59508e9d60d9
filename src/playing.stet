// What it takes to play a run's seeded load in the background. playback.stet does that for the
// run's own figures, and trials.stet for each size that a sizing tries.
import cores
import error
import tasks
import server/jobs
import ./access { Viewer }
import ./errors { invalid }
import ./load { Load }
import ./network { Route }
import ./run { Run }
import ./simulation { Routing, Simulation, goes_to }
import ./state { State }

// For a queue whose jobs each play one load. One planner's jobs leave room for others', and the
// largest load needs a small part of these times. A job that doesn't fit in memory is tried again
// after each wait, so those stay short.
pub fn job_options(max_concurrent: Int) -> jobs.Options {
  jobs.Options {
    max_concurrent,
    max_concurrent_per_owner: 2,
    waits: [1s, 10s],
    give_up: :not_ever,
    try_timeout: 30m,
    limits: tasks.Limits { cpu: :total(10m) },
  }
}

// Returns the routing for each of the load's demands, or fails with a 400 if one has no route.
pub fn routings_of(load: Load, routes: Map<Text, Route>) -> List<Routing> {
  claim succeeds == load.demands.all(demand => routes.has(demand.destination))
  claim if succeeds { serves_each_demand(result, load, routes) }

  var found = List<Routing>()
  for i, demand in load.demands {
    destination = routes.position(demand.destination)
      else fail invalid("demands[{i}].destination", "isn't in the network")
    found.push(Routing { destination, route: routes.value_at(destination) })
  }

  found
}

pub data Inputs { run: Run, load: Load, destinations: List<Text>, routings: List<Routing> }

// Returns none if the run has been deleted.
pub fn inputs_of(state: State, viewer: Viewer, id: Str) -> Inputs? {
  // These are the run's own load, and its routes for that load's destinations.
  claim if succeeds and result is some(inputs) {
    viewer.read(state.runs.row(viewer.key(id))) == inputs.run
      and viewer.read(state.loads.row(viewer.key(id))) == inputs.load
      and viewer.read(state.routes.row(viewer.key(id))) is some(routes)
      and inputs.destinations == routes.keys()
      and serves_each_demand(inputs.routings, inputs.load, routes)
  }

  key = viewer.key(id)
  run = try viewer.read(state.runs.get(key))
  load = viewer.open(state.loads.get(key))
  routes = viewer.open(state.routes.get(key))
  Inputs { run, load, destinations: routes.keys(), routings: routings_of(load, routes) }
}

// Plays the simulation's next hour on a helper thread, so that requests needn't wait.
pub fn play_hour(
  take simulation: Simulation,
  load: Load,
  routings: [Routing],
  hour: Size,
) -> Simulation {
  claim if succeeds { result.switch.groups() == (old simulation).switch.groups() }
  claim if succeeds {
    result.switch.arrivals == (old simulation).switch.arrivals + load.arrivals_in(hour).size
  }

  claim if succeeds {
    result.tallies.size == (old simulation).tallies.size and every i, tally in result.tallies {
      tally.offered()
        == (old simulation).tallies[i].offered()
          + load.arrivals_in(hour).count(arrival => goes_to(arrival, routings, i))
    }
  }

  cores.compute(() => simulation.after_hour(load, routings, hour))
    else fail error.unavailable("the playback was interrupted")
}

// ## The terms of the claims

pub spec fn serves_each_demand(found: [Routing], load: Load, routes: Map<Text, Route>) -> Bool {
  found.size == load.demands.size and every i, demand in load.demands {
    routes.get(demand.destination) == found[i].route
      and routes.position(demand.destination) == found[i].destination
  }
}
