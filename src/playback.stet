// Plays seeded loads in the background. Each is a saved job, and not one of server/work_queue's,
// so that a load that was accepted is still finished after a restart.
import json { Json }
import server/http
import server/jobs
import server/rules
import server/saved_state { Operator, Tx }
import ./access
import ./load { Load }
import ./playing { Inputs, inputs_of, play_hour }
import ./simulation { Routing, Simulation, goes_to }
import ./state { database }
import ./switch { Switch }
import ./tally { Tally }

pub fn run_in_background(edit router: http.Router<Text>) {
  options = playing.job_options(max_concurrent: 4)
  database.background(edit router, operator => {
    Playbacks {}.run_calls(database, :exact, job => play_load(operator, job.value), options)
  })
}

data Playback { planner: Text, run: Text }
Playback is Json { is_saved = true }

data Playbacks {}

Playbacks is jobs.Queue {
  name = "playbacks"
  Value = Playback
}

// Saves the job that plays a run's load.
pub fn queue(edit tx: Tx, id: Str) {
  planner = copy tx.user_id
  Playbacks {}.add(edit tx, planner, Playback { planner, run: id })
}

// The calls in progress aren't saved. After a restart, playing the warm-up and the saved hours
// again from the seed brings them back.
fn play_load(operator: Operator, playback: Playback) {
  // Every hour is played with those inputs, on the run's own groups.
  claim before Simulation.after_hour(simulation, load, routings, _) {
    last inputs_of(_, _, playback.run) returned some(inputs)
      and load == inputs.load
      and routings == inputs.routings
      and simulation.switch.groups() == inputs.run.switch.groups()
  }

  // What's saved for an hour counts each of the load's calls up to then once, for its own
  // destination, and none of its warm-up's.
  claim before save_hour(_, _, hour, switch, tallies) {
    last inputs_of(_, _, playback.run) returned some(inputs)
      and switch.arrivals == calls_before(inputs.load, hour + 1)
      and tallies.size == inputs.destinations.size
      and every i, tally in tallies {
        tally.offered() == calls_to(i, inputs.load, inputs.routings, hour + 1)
      }
  }

  viewer = access.viewer_for_job(operator, playback.planner)
  Inputs { run, load, destinations, routings } =
    inputs_of(database.state(), viewer, playback.run) else return
  var simulation = Simulation(run.switch.groups(), destinations.size)
  for hour in 0..load.warm_up_hours {
    invariant simulation.switch.groups() == run.switch.groups()
    invariant simulation.tallies.size == destinations.size

    simulation = play_hour(simulation, load, routings, hour)

    // A warm-up saves nothing, so it wouldn't otherwise notice that its run has been deleted.
    if not database.state().runs.has(viewer.key(playback.run)) { return }
  }

  simulation.end_warm_up()
  for hour in 0..load.hours() {
    invariant simulation.switch.groups() == run.switch.groups()
    invariant simulation.tallies.size == destinations.size
    invariant simulation.switch.arrivals == calls_before(load, hour)
    invariant every i, tally in simulation.tallies {
      tally.offered() == calls_to(i, load, routings, hour)
    }

    simulation = play_hour(simulation, load, routings, load.warm_up_hours + hour)
    if run.has_played(hour) { continue }
    if not save_hour(operator, playback, hour, simulation.switch, simulation.tallies) { return }
  }
}

// Returns false if the run has been deleted.
fn save_hour(
  operator: Operator,
  playback: Playback,
  hour: Size,
  switch: Switch,
  tallies: List<Tally>,
) -> Bool {
  database.change(rules.no_caller(), (state, tx) => {
    tx.act_for(operator, playback.planner)
    viewer = access.writer_for(tx)
    var run = viewer.read(state.runs.get(viewer.key(playback.run))) else return false

    // An earlier try's save can land after this try has begun.
    if not run.has_played(hour) {
      run.end_hour(hour, switch)
      state.save_run(viewer, playback.run, run, tallies)
    }

    true
  })
}

// ## The terms of the claims

// The calls that arrive after the warm-up, and before this counted hour.
spec fn calls_before(load: Load, hour: Int) -> Int {
  if hour <= 0 or hour > load.hours() { return 0 }
  calls_before(load, hour - 1) + load.arrivals_in(load.warm_up_hours + hour - 1).size
}

// Those of them that are to the destination at this position.
spec fn calls_to(destination: Int, load: Load, routings: [Routing], hour: Int) -> Int {
  if hour <= 0 or hour > load.hours() { return 0 }
  arrivals = load.arrivals_in(load.warm_up_hours + hour - 1)
  calls_to(destination, load, routings, hour - 1)
    + arrivals.count(arrival => goes_to(arrival, routings, destination))
}
