// Plays seeded loads in the background. Each is a saved job, and not one of server/work_queue's,
// so that a load that was accepted is still finished after a restart.
import cores
import error
import json { Json }
import tasks
import server/http { Accepted, Reply, Request, Response, SignedIn }
import server/jobs
import server/private_rows { Private }
import server/rules
import server/saved_state { Operator, Tx }
import server/verbs { Verbs }
import ./access { Viewer, planner_or_generator }
import ./errors { invalid }
import ./load { Load }
import ./network { Route }
import ./run { Run, has_traffic }
import ./simulation { Routing, Simulation, goes_to }
import ./state { State, database }
import ./switch { Switch }
import ./tally { Tally }

pub fn add_routes(edit router: http.Router<Text>) {
  router.with(
    http.Options { max_body: 8 << 20, cpu: 1s, caller_kinds: planner_or_generator },
    group => {
      // allow(mass-assignment): a Load is just what its generator sent.
      group.write("POST /runs/:id/load", post_load)
    },
  )

  database.background(edit router, operator => {
    Playbacks {}.run_calls(database, :exact, job => play(operator, job.value), job_options)
  })
}

data Playback { planner: Text, run: Text }
Playback is Json { is_saved = true }

data Playbacks {}

Playbacks is jobs.Queue {
  name = "playbacks"
  Value = Playback
}

// One planner's loads leave room for others'. The largest load needs a small part of these times.
// A load that doesn't fit in memory is tried again after each wait, so those stay short.
const job_options = jobs.Options {
  max_concurrent: 4,
  max_concurrent_per_owner: 2,
  waits: [1s, 10s],
  give_up: :not_ever,
  try_timeout: 30m,
  limits: tasks.Limits { cpu: :total(10m) },
}

fn post_load(caller: SignedIn<Text>, request: Request, id: Str, load: Load) -> Response {
  load.check()
  database.write(request, caller, (state, tx) => {
    viewer = access.writer_for(tx)
    var run = viewer.open(state.runs.get(viewer.key(id)))
    _ = routings_of(load, viewer.open(state.routes.get(viewer.key(id))))
    run.begin_load(load.seed, load.hours(), load.warm_up_hours)
    state.runs.put(viewer.key(id), Private(tx.user_id, run))
    queue(edit state, edit tx, id, load)
    Accepted(run.summary(id)).respond()
  })
}

// Saves the load that a run has begun, along with the job that plays it.
pub fn queue(edit state: State, edit tx: Tx, id: Str, load: Load) {
  planner = copy tx.user_id

  // A release at time 0 leaves no mark on the run itself, but every posted batch saves an hour.
  if state.totals.count_under((planner, id)) > 0 { fail has_traffic() }

  state.loads.insert((planner, id), Private(planner, load))
  Playbacks {}.add(edit tx, planner, Playback { planner, run: id })
}

// Returns the routing for each of the load's demands.
fn routings_of(load: Load, routes: Map<Text, Route>) -> List<Routing> {
  claim succeeds == load.demands.all(demand => routes.has(demand.destination))
  claim if succeeds { serves_each_demand(result, load, routes) }

  var found = List<Routing>()
  for i, demand in load.demands {
    destination = routes.position(demand.destination)
      else fail invalid("demands[{i}].destination", "isn't in the network")
    found.push(Routing { destination, route: routes.value_at(destination) })
  }

  found
}

pub data Inputs { run: Run, load: Load, destinations: List<Text>, routings: List<Routing> }

// Returns none if the run has been deleted.
pub fn inputs_of(state: State, viewer: Viewer, id: Str) -> Inputs? {
  // These are the run's own load, and its routes for that load's destinations.
  claim if succeeds and result is some(inputs) {
    viewer.read(state.runs.row(viewer.key(id))) == inputs.run
      and viewer.read(state.loads.row(viewer.key(id))) == inputs.load
      and viewer.read(state.routes.row(viewer.key(id))) is some(routes)
      and inputs.destinations == routes.keys()
      and serves_each_demand(inputs.routings, inputs.load, routes)
  }

  key = viewer.key(id)
  run = try viewer.read(state.runs.get(key))
  load = viewer.open(state.loads.get(key))
  routes = viewer.open(state.routes.get(key))
  Inputs { run, load, destinations: routes.keys(), routings: routings_of(load, routes) }
}

// The calls in progress aren't saved. After a restart, playing the warm-up and the saved hours
// again from the seed brings them back.
fn play(operator: Operator, playback: Playback) {
  // Every hour is played with those inputs, on the run's own groups.
  claim before Simulation.after_hour(simulation, load, routings, _) {
    last inputs_of(_, _, playback.run) returned some(inputs)
      and load == inputs.load
      and routings == inputs.routings
      and simulation.switch.groups() == inputs.run.switch.groups()
  }

  // What's saved for an hour counts each of the load's calls up to then once, for its own
  // destination, and none of its warm-up's.
  claim before save_hour(_, _, hour, switch, tallies) {
    last inputs_of(_, _, playback.run) returned some(inputs)
      and switch.arrivals == calls_before(inputs.load, hour + 1)
      and tallies.size == inputs.destinations.size
      and every i, tally in tallies {
        tally.offered() == calls_to(i, inputs.load, inputs.routings, hour + 1)
      }
  }

  viewer = access.viewer_for_job(operator, playback.planner)
  Inputs { run, load, destinations, routings } =
    inputs_of(database.state(), viewer, playback.run) else return
  var simulation = Simulation(run.switch.groups(), destinations.size)
  for hour in 0..load.warm_up_hours {
    invariant simulation.switch.groups() == run.switch.groups()
    invariant simulation.tallies.size == destinations.size

    simulation = play_hour(simulation, load, routings, hour)

    // A warm-up saves nothing, so it wouldn't otherwise notice that its run has been deleted.
    if not database.state().runs.has(viewer.key(playback.run)) { return }
  }

  simulation.end_warm_up()
  for hour in 0..load.hours() {
    invariant simulation.switch.groups() == run.switch.groups()
    invariant simulation.tallies.size == destinations.size
    invariant simulation.switch.arrivals == calls_before(load, hour)
    invariant every i, tally in simulation.tallies {
      tally.offered() == calls_to(i, load, routings, hour)
    }

    simulation = play_hour(simulation, load, routings, load.warm_up_hours + hour)
    if run.has_played(hour) { continue }
    if not save_hour(operator, playback, hour, simulation.switch, simulation.tallies) { return }
  }
}

// Plays the simulation's next hour on a helper thread, so that requests needn't wait.
pub fn play_hour(
  take simulation: Simulation,
  load: Load,
  routings: [Routing],
  hour: Size,
) -> Simulation {
  claim if succeeds { result.switch.groups() == (old simulation).switch.groups() }
  claim if succeeds {
    result.switch.arrivals == (old simulation).switch.arrivals + load.arrivals_in(hour).size
  }

  claim if succeeds {
    result.tallies.size == (old simulation).tallies.size and every i, tally in result.tallies {
      tally.offered()
        == (old simulation).tallies[i].offered()
          + load.arrivals_in(hour).count(arrival => goes_to(arrival, routings, i))
    }
  }

  cores.compute(() => simulation.after_hour(load, routings, hour))
    else fail error.unavailable("the playback was interrupted")
}

// Returns false if the run has been deleted.
fn save_hour(
  operator: Operator,
  playback: Playback,
  hour: Size,
  switch: Switch,
  tallies: List<Tally>,
) -> Bool {
  database.change(rules.no_caller(), (state, tx) => {
    tx.act_for(operator, playback.planner)
    viewer = access.writer_for(tx)
    var run = viewer.read(state.runs.get(viewer.key(playback.run))) else return false

    // An earlier try's save can land after this try has begun.
    if not run.has_played(hour) {
      run.end_hour(hour, switch)
      state.save_run(viewer, playback.run, run, tallies)
    }

    true
  })
}

// ## The terms of the claims

spec fn serves_each_demand(found: [Routing], load: Load, routes: Map<Text, Route>) -> Bool {
  found.size == load.demands.size and every i, demand in load.demands {
    routes.get(demand.destination) == found[i].route
      and routes.position(demand.destination) == found[i].destination
  }
}

// The calls that arrive after the warm-up, and before this counted hour.
spec fn calls_before(load: Load, hour: Int) -> Int {
  if hour <= 0 or hour > load.hours() { return 0 }
  calls_before(load, hour - 1) + load.arrivals_in(load.warm_up_hours + hour - 1).size
}

// Those of them that are to the destination at this position.
spec fn calls_to(destination: Int, load: Load, routings: [Routing], hour: Int) -> Int {
  if hour <= 0 or hour > load.hours() { return 0 }
  arrivals = load.arrivals_in(load.warm_up_hours + hour - 1)
  calls_to(destination, load, routings, hour - 1)
    + arrivals.count(arrival => goes_to(arrival, routings, destination))
}
