// These tests break each rule in `State.rules` on purpose. The routes never do, so nothing else
// would notice if a rule were weakened or removed.
import ./deletion
import ./load { Demand }
import ./network { Destination, Group }
import ./run { Progress, hour_ms }
import ./search { Search }
import ./sizing { Question }
import ./target { Target }
import ./switch { Switch }

const york = Network {
  groups: [Group { name: "direct", circuits: 2, reserved: 0 }],
  destinations: [Destination { name: "york", first_choice: "direct" }],
}

fn add_network(edit state: State, planner: Str, number: Int) {
  state.networks.put((planner, "{number}"), Private(planner, york))
}

// A run with this many calls on its one group.
fn run_with(calls: Size) -> Run {
  var switch = Switch(york.groups)
  for _ in 0..calls { _ = switch.offer(Route { groups: [0] }) }
  Run { network: "0", created_at: Moment.epoch(), switch, counts_destinations: true }
}

// All of its calls are to the first of two destinations.
fn tallies_of(run: Run) -> List<Tally> {
  Counts { first_choice_carried, blocked, .. } = run.switch.totals()[0]
  [Tally { first_choice_carried, blocked }, Tally {}]
}

fn save(edit state: State, planner: Str, id: Str, run: Run) {
  viewer = access.writer_for(saved_state.fake_tx(planner, Moment.epoch()))
  state.save_run(viewer, id, run, tallies_of(run))
}

fn add_run(edit state: State, planner: Str, id: Str) {
  save(edit state, planner, id, run_with(1))
  state.routes.put((planner, id), Private(planner, york.routes() catch _ { panic("it's valid") }))
  state.calls.put((planner, id, "first"), Call { group: 0 })
}

fn load_with(seed: Int) -> Private<Load> {
  demand = Demand { destination: "york", calls_per_hour: [1, 1, 1], mean_hold_seconds: 1 }
  Private("ann", Load { seed, demands: [demand] })
}

// Ann has a network, a posted run with one call, and a seeded run that's waiting to be played.
fn anns_state() -> State {
  var state = State {}
  add_network(edit state, "ann", 0)
  add_run(edit state, "ann", "run")
  seeded = Run { ..run_with(0), load: Progress { seed: 7, hours: 3 } }
  state.runs.put(("ann", "seeded"), Private("ann", seeded))
  state.routes.put(("ann", "seeded"), state.routes.get(("ann", "run")) else panic("it was added"))
  state.loads.put(("ann", "seeded"), load_with(7))
  state
}

// Returns the name of the first rule that `planner` would break by this edit.
fn broken_by(before: State, planner: Str, make_edit: fn(edit State)) -> Text? {
  var after = copy before, tx = saved_state.fake_tx(planner, Moment.epoch())
  make_edit(edit after)
  saved_state.run_rules(before, after, edit tx)
  tx.broken_rule.map(rule => "{rule}")
}

fn is_allowed(planner: Str, make_edit: fn(edit State)) -> Bool {
  broken_by(anns_state(), planner, make_edit) is none
}

test "a planner can change only their own networks" {
  expect is_allowed("ann", state => state.networks.remove(("ann", "0")))
  expect not is_allowed("bo", state => state.networks.remove(("ann", "0")))
  expect not is_allowed("bo", state => add_network(edit state, "ann", 1))
}

test "a planner can change only their own runs" {
  expect is_allowed("ann", state => deletion.remove_run(edit state, ("ann", "run"), Moment.epoch()))
  expect not is_allowed("bo", state => state.runs.remove(("ann", "run")))
  expect not is_allowed("bo", state => state.routes.remove(("ann", "run")))
  expect not is_allowed("bo", state => state.calls.remove(("ann", "run", "first")))
  sweep = Discarded { next_sweep: Moment.epoch() }
  expect not is_allowed("bo", state => state.discarded.put(("ann", "run"), sweep))
  expect not is_allowed("bo", state => state.loads.put(("ann", "run"), load_with(0)))
  expect not is_allowed("bo", state => state.loads.remove(("ann", "seeded")))
  expect not is_allowed("bo", state => state.totals.remove(("ann", "run", 0)))
  expect broken_by(anns_state(), "bo", state => state.tallies.remove(("ann", "run", 0)))
    == "a planner can change only their own rows"
}

test "a run takes one load, before any events" {
  expect is_allowed("ann", state => state.loads.put(("ann", "new"), load_with(8)))
  run = each("run", "seeded")
  expect broken_by(anns_state(), "ann", state => state.loads.put(("ann", run), load_with(8)))
    == "a run takes one load, before any events"
}

test "a run keeps its routes and its load" {
  seeded: RunKey = ("ann", "seeded")
  no_routes = Private("ann", Map<Text, Route>())
  rule = "a run keeps its routes and its load"
  expect is_allowed("ann", state => deletion.remove_run(edit state, seeded, Moment.epoch()))
  expect broken_by(anns_state(), "ann", state => state.routes.put(seeded, no_routes)) == rule
  expect broken_by(anns_state(), "ann", state => state.routes.remove(seeded)) == rule
  expect broken_by(anns_state(), "ann", state => state.loads.remove(seeded)) == rule
}

test "a run keeps its groups and their reservations" {
  switch = Switch([Group { ..york.groups[0], reserved: 1 }])
  run = Run { ..run_with(0), switch, load: Progress { seed: 7, hours: 3 } }
  expect broken_by(anns_state(), "ann", state => {
    state.runs.put(("ann", "seeded"), Private("ann", run))
  }) == "a run keeps its groups and their reservations"
}

test "each busy circuit is held by one call" {
  run: RunKey = ("ann", "run")
  second: CallKey = ("ann", "run", "second")
  expect is_allowed("ann", state => {
    save(edit state, "ann", "run", run_with(2))
    state.calls.put(second, Call { group: 0 })
  })

  expect not is_allowed("ann", state => save(edit state, "ann", "run", run_with(2)))
  expect not is_allowed("ann", state => state.calls.put(second, Call { group: each(0, 1) }))
  expect not is_allowed("ann", state => state.calls.remove(("ann", "run", "first")))
  expect not is_allowed("ann", state => state.calls.put(("ann", "seeded", "a"), Call { group: 0 }))
  expect not is_allowed("ann", state => {
    state.runs.remove(run)
    state.totals.remove(("ann", "run", 0))
    state.tallies.remove(("ann", "run", 0))
  })
}

test "a run's hours add up to its totals" {
  (same, more) = (run_with(1).switch.totals(), run_with(2).switch.totals())
  later = Run { ..run_with(1), clock_ms: hour_ms }
  expect is_allowed("ann", state => save(edit state, "ann", "run", later))
  expect not is_allowed("ann", state => state.totals.put(("ann", "run", 0), Private("ann", more)))
  expect not is_allowed("ann", state => state.totals.put(("ann", "run", 1), Private("ann", more)))
  expect not is_allowed("ann", state => state.totals.remove(("ann", "run", 0)))
  expect not is_allowed("ann", state => state.totals.put(("ann", "gone", 0), Private("ann", same)))

  // The last hour is the one that the run's clock is in.
  expect not is_allowed("ann", state => state.totals.put(("ann", "run", 1), Private("ann", same)))
  expect not is_allowed("ann", state => state.runs.put(("ann", "run"), Private("ann", later)))
}

// Saves Ann's seeded run as it is at the end of `hour`.
fn play_hour(edit state: State, hour: Size, calls_so_far: Size) {
  var run = Run { ..run_with(0), load: Progress { seed: 7, hours: 3, hours_played: hour } }
  run.end_hour(hour, run_with(calls_so_far).switch)
  save(edit state, "ann", "seeded", run)
}

test "an hour that's over never changes" {
  var played = anns_state()
  save(edit played, "ann", "run", Run { ..run_with(1), clock_ms: 2 * hour_ms })
  for hour in 0..2 { play_hour(edit played, hour, 1) }
  expect broken_by(played, "ann", state => play_hour(edit state, 2, 1)) is none

  // The posted run has no row for hour 1, and the seeded one's is its last.
  (id, hour) = (each("run", "seeded"), each(0, 1))
  rule = "an hour that's over never changes"
  no_calls = Private("ann", run_with(0).switch.totals())
  expect broken_by(played, "ann", state => state.totals.put(("ann", id, hour), no_calls)) == rule
  expect broken_by(played, "ann", state => state.totals.remove(("ann", id, 0))) == rule
  moved = Private("ann", tallies_of(run_with(1)).reversed())
  expect broken_by(played, "ann", state => state.tallies.put(("ann", id, hour), moved)) == rule
  expect broken_by(played, "ann", state => state.tallies.remove(("ann", id, 0))) == rule
  expect broken_by(
    played,
    "ann",
    state => deletion.remove_run(edit state, ("ann", id), Moment.epoch()),
  ) is none

  // Nor can it be opened again.
  rewound = Private("ann", run_with(1))
  expect broken_by(played, "ann", state => state.runs.put(("ann", id), rewound)) == rule
}

test "a run's counts only rise" {
  rule = "a run's counts only rise"
  expect broken_by(anns_state(), "ann", state => save(edit state, "ann", "run", run_with(0)))
    == rule
  for (calls_so_far, broken) in [(1, some(rule)), (2, none), (3, none)] {
    expect broken_by(anns_state(), "ann", state => {
      play_hour(edit state, 0, 2)
      play_hour(edit state, 1, calls_so_far)
    }) == broken
  }
}

test "a call can't be moved to another destination" {
  moved = Private("ann", tallies_of(run_with(1)).reversed())
  expect broken_by(anns_state(), "ann", state => state.tallies.put(("ann", "run", 0), moved))
    == "a run's counts only rise"
}

test "an hour's figures by destination add up to those by group" {
  hour: HourKey = ("ann", "run", 0)
  rule = "an hour's figures by destination add up to those by group"
  extra =
    each(Tally { first_choice_carried: 1 }, Tally { overflow_carried: 1 }, Tally { blocked: 1 })
  too_many = Private<List<Tally>>("ann", [Tally { first_choice_carried: 1 }, extra])
  expect broken_by(anns_state(), "ann", state => state.tallies.put(hour, too_many)) == rule

  // A new hour is saved without them.
  expect broken_by(anns_state(), "ann", state => {
    save(edit state, "ann", "run", Run { ..run_with(1), clock_ms: hour_ms })
    state.tallies.remove(("ann", "run", 1))
  }) == rule

  // The groups count a call that no destination does.
  expect broken_by(anns_state(), "ann", state => {
    save(edit state, "ann", "run", run_with(2))
    state.calls.put(("ann", "run", "second"), Call { group: 0 })
    state.tallies.put(hour, Private("ann", tallies_of(run_with(1))))
  }) == rule

  uncounted = Private("ann", Run { ..run_with(1), counts_destinations: false })
  expect broken_by(anns_state(), "ann", state => state.runs.put(("ann", "run"), uncounted)) == rule
}

fn add_sizing(edit state: State, id: Str = "sizing") {
  target = Target.of("0.01") else panic("it's valid")
  question = Question { group: "direct", target, hours: none, destinations: none }
  sizing = Sizing { question, search: Search(0, 9) }
  state.sizings.put(("ann", "seeded", id), Private("ann", sizing))
}

test "a sizing is its planner's, and changes no run" {
  expect is_allowed("ann", state => add_sizing(edit state))
  expect broken_by(anns_state(), "bo", state => add_sizing(edit state))
    == "a planner can change only their own rows"
  expect broken_by(anns_state(), "ann", state => {
    add_sizing(edit state)
    play_hour(edit state, 0, 1)
  }) == "a sizing changes no run"
}

test "a run has at most 100 sizings" {
  expect is_allowed("ann", state => for i in 0..100 { add_sizing(edit state, "{i}") })
  expect broken_by(anns_state(), "ann", state => for i in 0..101 { add_sizing(edit state, "{i}") })
    == "This run already has 100 sizings. Size a replay of it."
}

test "a planner has at most 100 networks" {
  expect is_allowed("ann", state => for i in 1..100 { add_network(edit state, "ann", i) })
  expect not is_allowed("ann", state => for i in 1..101 { add_network(edit state, "ann", i) })

  // Ann's don't count against Bo, or he could tell how many she has.
  expect is_allowed("bo", state => for i in 0..100 { add_network(edit state, "bo", i) })
}

test "a deleted run's hours stay only while they're being swept, a batch at a time" {
  var before = anns_state()
  run: RunKey = ("ann", "run")
  for hour in 1..60 {
    save(edit before, "ann", "run", Run { ..run_with(1), clock_ms: hour * hour_ms })
  }

  expect broken_by(before, "ann", state => {
    deletion.remove_run(edit state, run, Moment.epoch())
    state.calls.remove(("ann", "run", "first"))
    state.discarded.remove(run)
  }) == "a run's hours add up to its totals"

  deletion.remove_run(edit before, run, Moment.epoch())
  for left in [35, 10, 0] {
    expect broken_by(before, "ann", state => deletion.sweep(edit state, run)) is none
    deletion.sweep(edit before, run)
    expect before.totals.size() == left and before.tallies.size() == left
  }

  expect before.discarded.size() == 0
}

test "a removed planner's rows are deleted, and nobody else's are" {
  var state = State {}, tx = saved_state.fake_tx("ann", Moment.epoch())
  for planner in ["ann", "bo"] {
    add_network(edit state, planner, 0)
    for id in ["a", "b"] { add_run(edit state, planner, id) }
  }

  while deletion.remove_planner(edit state, edit tx, "ann") {}
  for key in state.discarded.all().keys() { deletion.sweep(edit state, key) }
  expect state.networks.all().keys() == [("bo", "0")]
  expect state.runs.all().keys() == [("bo", "a"), ("bo", "b")]
  expect state.routes.all().keys() == [("bo", "a"), ("bo", "b")]
  expect state.calls.all().keys() == [("bo", "a", "first"), ("bo", "b", "first")]
  expect state.totals.all().keys() == [("bo", "a", 0), ("bo", "b", 0)]
  expect state.tallies.all().keys() == [("bo", "a", 0), ("bo", "b", 0)]
}
