// The rules that every change to the stored data has to follow, whatever route or job makes it.
//
// `guard_rule` checks a rule as the server runs. `keeps_rule` does too, and the `proved require`
// after it proves that no route or job breaks that rule.
part of state

pub State is saved_state.Stored {
  keeps_members = true
  keeps_jobs = true

  fn rules(before: State, after: State, edit tx: Tx) {
    // A new table won't compile until it's listed here.
    State { networks, runs, routes: _, loads: _, calls, discarded, totals, tallies, sizings: _ } =
      after
    planner = copy tx.user_id

    only_own_rows = runs.all_changes(before.runs, (key, _, _) => key.0 == planner)
      and calls.all_changes(before.calls, (key, _, _) => key.0 == planner)
      and discarded.all_changes(before.discarded, (key, _, _) => key.0 == planner)
      and totals.all_changes(before.totals, (key, _, _) => key.0 == planner)
      and tallies.all_changes(before.tallies, (key, _, _) => key.0 == planner)
    kept_own_rows = tx.keeps_rule("a planner can change only their own rows", only_own_rows)
    proved require kept_own_rows

    // `all_changes` copies each row that it looks at, and a full server has no room for a copy of a
    // large one. So the rules about those don't run for a deletion, and are proved of it instead.
    is_deletion = runs.count_under(planner) < before.runs.count_under(planner)
      or networks.count_under(planner) < before.networks.count_under(planner)
    if not is_deletion { after.guard_large_rows(before, edit tx) }

    // Only the tests that break a rule on purpose skip these proofs. package.stet forbids it
    // anywhere else.
    if not tx.skips_proof {
      proved require after.spares_others_large_rows(before, planner)
      proved require after.keeps_routes_and_loads(before)
      proved require after.sizings_change_no_run(before)

      // So a deletion can't take a run past its 100 sizings.
      proved require if is_deletion { after.adds_no_sizing(before) }
    }

    viewer = access.writer_for(tx)
    groups_stay = runs.all_changes(before.runs, (_, old_run, new_run) => {
      was = viewer.read(old_run) else return true
      now = viewer.read(new_run) else return true
      now.switch.groups() == was.switch.groups()
    })

    tx.guard_rule("a run keeps its groups and their reservations", groups_stay)

    past_hours_stay = after.keeps_past_hours(before, viewer)
    kept_past_hours = tx.keeps_rule("an hour that's over never changes", past_hours_stay)
    proved require kept_past_hours

    after.guard_figures(before, viewer, edit tx)

    tx.guard_rule(
      "a planner has at most 100 networks",
      networks.count_under(planner) <= 100,
      message: "You already have 100 networks. Delete one first.",
    )

    tx.guard_rule(
      "a planner has at most 100 runs",
      runs.count_under(planner) <= 100,
      message: "You already have 100 runs. Delete one first.",
    )
  }
}

// The rules that keep a run's busy counts, calls and hours in step with each other.
fn State.guard_figures(self, before: State, viewer: Viewer, edit tx: Tx) {
  counts_rise = rise(@totals, before.totals, viewer, Counts.follows)
    and rise(@tallies, before.tallies, viewer, Tally.follows)
  tx.guard_rule("a run's counts only rise", counts_rise)

  changed_runs = @runs_changed_since(before)
  calls_match = changed_runs.all(id => @calls_match_busy(viewer, id))
  tx.guard_rule("each busy circuit is held by one call", calls_match)

  hours_add_up = changed_runs.all(id => @hours_add_up(viewer, id))
  tx.guard_rule("a run's hours add up to its totals", hours_add_up)

  destinations_add_up = changed_runs.all(id => @has_each_hours_tallies(viewer, id))
    and @totals.all_changes(before.totals, (key, _, _) => @tallies_add_up(viewer, key))
    and @tallies.all_changes(before.tallies, (key, _, _) => @tallies_add_up(viewer, key))
  tx.guard_rule("an hour's figures by destination add up to those by group", destinations_add_up)
}

// The rules about networks, routes, loads and sizings, whose rows can take megabytes.
fn State.guard_large_rows(self, before: State, edit tx: Tx) {
  planner = copy tx.user_id
  only_own_rows = @networks.all_changes(before.networks, (key, _, _) => key.0 == planner)
    and @routes.all_changes(before.routes, (key, _, _) => key.0 == planner)
    and @loads.all_changes(before.loads, (key, _, _) => key.0 == planner)
    and @sizings.all_changes(before.sizings, (key, _, _) => key.0 == planner)
  tx.guard_rule("a planner can change only their own rows", only_own_rows)

  // Every posted batch saves an hour, so a run that has none has had no events.
  load_comes_first = @loads.all_changes(before.loads, (key, old_load, new_load) => {
    new_load is none or (old_load is none and before.totals.count_under(key) == 0)
  })

  tx.guard_rule("a run takes one load, before any events", load_comes_first)

  // A replay starts from its original's rows, however long ago that was played.
  inputs_stay = @routes.all_changes(before.routes, (key, old_routes, _) => {
    old_routes is none or not @runs.has(key)
  })
    and @loads.all_changes(
      before.loads,
      (key, old_load, _) => old_load is none or not @runs.has(key),
    )

  tx.guard_rule("a run keeps its routes and its load", inputs_stay)

  saves_no_sizing = @sizings.all_changes(before.sizings, (_, _, sizing) => sizing is none)
  tx.guard_rule("a sizing changes no run", saves_no_sizing or @has_same_runs(before))

  tx.guard_rule(
    "a run has at most 100 sizings",
    @sizings.all_changes(
      before.sizings,
      (key, _, _) => @sizings.count_under((key.0, key.1)) <= 100,
    ),
    message: "This run already has 100 sizings. Size a replay of it.",
  )
}

// No finished hour is written, no stored hour is removed before its run is, and no hour is
// reopened.
fn State.keeps_past_hours(self, before: State, viewer: Viewer) -> Bool {
  rows_stay = @totals.all_changes(
    before.totals,
    (key, _, row) => @may_write(before, viewer, key, row),
  ) and @tallies.all_changes(before.tallies, (key, _, row) => @may_write(before, viewer, key, row))

  rows_stay and @runs.all_changes(before.runs, (_, old_run, new_run) => {
    was = viewer.read(old_run) else return true
    now = viewer.read(new_run) else return true
    now.first_open_hour() >= was.first_open_hour()
  })
}

fn State.may_write<T>(self, before: State, viewer: Viewer, key: HourKey, row: T?) -> Bool {
  (planner, id, hour) = key
  was = viewer.read(before.runs.get((planner, id))) else return true
  not @runs.has((planner, id)) or (row is not none and hour >= was.first_open_hour())
}

// An hour's figures are the difference from the row before it, so this keeps them from being
// negative.
fn rise<T: Copy + Owned + Equal>(
  hours: store.Table<HourKey, Private<List<T>>>,
  before: store.Table<HourKey, Private<List<T>>>,
  viewer: Viewer,
  follows: fn(T, T) -> Bool,
) -> Bool {
  hours.all_changes(before, (key, old_row, new_row) => {
    now = viewer.read(new_row) else return true
    previous = hours.all().under((key.0, key.1)).before(key).reversed().limit(1).values()
    each_follows(now, viewer.read(old_row), follows)
      and each_follows(now, viewer.read(previous.first()), follows)
  })
}

fn each_follows<T>(now: [T], earlier: List<T>?, follows: fn(T, T) -> Bool) -> Bool {
  was = earlier else return true
  now.size == was.size and every i, counts in now { follows(counts, was[i]) }
}

fn State.has_same_runs(self, before: State) -> Bool {
  @runs.all_changes(before.runs, (_, _, _) => false)
    and @routes.all_changes(before.routes, (_, _, _) => false)
    and @loads.all_changes(before.loads, (_, _, _) => false)
    and @calls.all_changes(before.calls, (_, _, _) => false)
    and @totals.all_changes(before.totals, (_, _, _) => false)
    and @tallies.all_changes(before.tallies, (_, _, _) => false)
}

// Returns the id of each run whose own row, calls or hours differ.
fn State.runs_changed_since(self, before: State) -> Set<Text> {
  var ids = Set<Text>()
  _ = @runs.all_changes(before.runs, (key, _, _) => note(edit ids, key.1))
  _ = @calls.all_changes(before.calls, (key, _, _) => note(edit ids, key.1))
  _ = @totals.all_changes(before.totals, (key, _, _) => note(edit ids, key.1))
  _ = @tallies.all_changes(before.tallies, (key, _, _) => note(edit ids, key.1))
  ids
}

// Returns true, so that `all_changes` goes on to the next row.
fn note(edit ids: Set<Text>, id: Str) -> Bool {
  ids.add(id)
  true
}

fn State.calls_match_busy(self, viewer: Viewer, id: Str) -> Bool {
  in_progress = @calls.count_under(viewer.key(id))
  run = viewer.read(@runs.get(viewer.key(id)))
    else return in_progress == 0 or @discarded.has(viewer.key(id))
  if run.load is not none { return in_progress == 0 }  // A load's calls aren't stored.

  for i, trunk in run.switch.trunks {
    if trunk.busy != @calls.count_by(it => it.carrier, (viewer.planner(), id, i)) { return false }
  }

  in_progress == run.switch.trunks.sum(trunk => Int(trunk.busy))
}

fn State.hours_add_up(self, viewer: Viewer, id: Str) -> Bool {
  latest = @totals.all().under(viewer.key(id)).reversed().limit(1).to_list()
  run = viewer.read(@runs.get(viewer.key(id)))
    else return latest.is_empty() or @discarded.has(viewer.key(id))
  if latest is [((_, _, hour), totals)] {
    hour == run.hour() and viewer.read(totals) == run.switch.totals()
  } else {
    run.switch.arrivals == 0 and run.clock_ms == 0
  }
}

// A run has tallies for all of its stored hours if it counts destinations, and otherwise for none.
// While a deleted run is being swept, nothing says which kind it was, so either is allowed.
fn State.has_each_hours_tallies(self, viewer: Viewer, id: Str) -> Bool {
  key = viewer.key(id)
  (tallied, stored) = (@tallies.count_under(key), @totals.count_under(key))
  run = viewer.read(@runs.get(key)) else return tallied == 0 or tallied == stored
  tallied == if run.counts_destinations { stored } else { 0 }
}

fn State.tallies_add_up(self, viewer: Viewer, key: HourKey) -> Bool {
  tallies = viewer.read(@tallies.get(key)) else return true
  viewer.read(@totals.get(key)) is some(totals) and tally.add_up(tallies, totals)
}

// ## The terms of the claims

spec fn State.spares_others_large_rows(self, before: State, planner: Str) -> Bool {
  every key: RunKey {
    key.0 == planner
      or (identical(@networks.row(key), before.networks.row(key))
        and identical(@routes.row(key), before.routes.row(key))
        and identical(@loads.row(key), before.loads.row(key)))
  }
    and every key: SizingKey {
      key.0 == planner or identical(@sizings.row(key), before.sizings.row(key))
    }
}

// Each is added once, a load only to a run with no hours, and goes only with its run.
spec fn State.keeps_routes_and_loads(self, before: State) -> Bool {
  every key: RunKey {
    identical(@routes.row(key), before.routes.row(key))
      or before.routes.row(key) is none
      or @runs.row(key) is none
  }
    and every key: RunKey {
      identical(@loads.row(key), before.loads.row(key))
        or (before.loads.row(key) is none and before.totals.count_in(:under(key)) == 0)
        or (@loads.row(key) is none and @runs.row(key) is none)
    }
}

spec fn State.adds_no_sizing(self, before: State) -> Bool {
  every key: SizingKey {
    @sizings.row(key) is none or before.sizings.row(key) is not none
  }
}

spec fn State.sizings_change_no_run(self, before: State) -> Bool {
  every key: SizingKey {
    @sizings.row(key) is none or identical(@sizings.row(key), before.sizings.row(key))
  }
    or (identical(@runs, before.runs)
      and identical(@routes, before.routes)
      and identical(@loads, before.loads)
      and identical(@calls, before.calls)
      and identical(@totals, before.totals)
      and identical(@tallies, before.tallies))
}
