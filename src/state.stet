// The stored data. state_rules.stet has the rules that every change to it has to follow.
part state_rules

import error
import server/private_rows { Private }
import server/saved_state { Tx }
import server/store
import ./access { Viewer }
import ./load { Load }
import ./network { Network, Route }
import ./run { Run }
import ./sizing { Sizing }
import ./switch { Counts }
import ./tally { Tally }

// A planner's id, and a run's.
pub type RunKey = (Text, Text)

// A planner's id, a run's and a call's.
pub type CallKey = (Text, Text, Text)

// A planner's id, a run's, and one of its hours.
pub type HourKey = (Text, Text, Int)

// A planner's id, a run's and a sizing's.
pub type SizingKey = (Text, Text, Text)

// A posted call that's in progress, and the position of the group that carries it.
pub data Call { group: Size }

pub data CallIndexes { carrier: store.Index<(Text, Text, Int)> }

pub CallIndexes is store.Indexes<CallKey, Call> {
  fn add_keys(edit self, key: CallKey, call: Call) { @carrier.add((key.0, key.1, call.group)) }
}

// A deleted run that still has calls or hours for deletion.stet to sweep away.
pub data Discarded { next_sweep: Moment }

pub data DiscardedIndexes { next_sweep: store.Due }

pub DiscardedIndexes is store.Indexes<RunKey, Discarded> {
  fn add_keys(edit self, _key: RunKey, run: Discarded) { @next_sweep.add(run.next_sweep) }
}

// Every key begins with the id of the planner who owns the row.
pub type State {
  pub networks: store.Table<(Text, Text), Private<Network>> = store.Table(),  // by name
  pub runs: store.Table<RunKey, Private<Run>> = store.Table(),

  // A run's routes and load never change, so they're kept apart from the row that each call
  // rewrites.
  pub routes: store.Table<RunKey, Private<Map<Text, Route>>> = store.Table(),
  pub loads: store.Table<RunKey, Private<Load>> = store.Table(),

  pub calls: store.Table<CallKey, Call, store.InMemory, CallIndexes> = store.Table(),
  pub discarded: store.Table<RunKey, Discarded, store.InMemory, DiscardedIndexes> = store.Table(),

  // By run and hour, each group's counts from the run's start to the end of that hour. So an hour's
  // figures are a difference, and add up to the run's. An hour with no events may have no row.
  pub totals: store.Table<HourKey, Private<List<Counts>>> = store.Table(),

  // The same for each destination, in the order of the run's routes, if the run counts them.
  pub tallies: store.Table<HourKey, Private<List<Tally>>> = store.Table(),

  pub sizings: store.Table<SizingKey, Private<Sizing>> = store.Table(),
}

pub State is store.Tables

pub const database = saved_state.Database<State>.new()

// Returns whether the run that's stored under this key has had a load or any event. A release at
// time 0 leaves no mark on the run itself, but every posted batch saves an hour.
pub fn State.has_had_traffic(self, key: RunKey, run: Run) -> Bool {
  run.load is not none or @totals.count_under(key) > 0
}

// Saves a run's load, and begins it in `run`, which the caller saves.
pub fn State.add_load(edit self, key: RunKey, edit run: Run, load: Load) {
  // A load is taken just when its run has had no calls, no hours and no other load.
  claim succeeds
    == ((old run).load is none
      and (old run).switch.arrivals == 0
      and (old run).clock_ms == 0
      and (old @totals).count_in(:under(key)) == 0)

  if @has_had_traffic(key, run) {
    fail error.conflict("a load needs a run that has had no traffic", code: "run_has_traffic")
  }

  run.begin_load(load.seed, load.hours(), load.warm_up_hours)
  @loads.insert(key, Private(key.0, load))
}

// Saves a run that has had traffic, along with its counts for the hour that its clock is in.
pub fn State.save_run(edit self, viewer: Viewer, id: Str, run: Run, tallies: List<Tally>) {
  planner = viewer.planner()
  @runs.put((planner, id), Private(planner, run))
  @totals.put((planner, id, run.hour()), Private(planner, run.switch.totals()))
  if run.counts_destinations {
    @tallies.put((planner, id, run.hour()), Private(planner, tallies))
  }
}
