import tasks
import server/scenarios { TestClient, kill, set_disk_fault, start, wait }
import ./scenes {
  arrival_of, await_finish, define, destinations_of, give_load, hours_of, loaded_run, new_generator,
  new_run, new_run_on_one, north, planner, post_events, release_of, replayed, rush_hour,
  with_server,
}

with scenarios

fn final_hours(client: TestClient, run: Str) -> List<Text> {
  await_finish(client, run)
  hours_of(client, run)
}

fn final_figures(client: TestClient, run: Str) -> List<Text> {
  final_hours(client, run) + destinations_of(client, run)
}

test "a generator's load is played in the background, and shown on the board" {
  with_server(() => {
    ann = planner("ann")
    run = new_run(ann)
    board = ann.stream("{run}/board")
    _ = board.next(2s)
    expect ann.get(run).text_at("run.status") == "open"

    accepted = new_generator(ann).post("{run}/load", rush_hour)
    expect accepted.status() == 202 and accepted.text_at("status") == "playing"

    // A board that reads the run only when it's told to sees the load finish.
    loop {
      expect board.next(5s).header("event") == "changed"
      if ann.get(run).text_at("run.status") == "finished" { break }
    }

    hours = hours_of(ann, run)
    expect hours.size == 1 + 3 * 2 and hours[5] == "2,direct,1,0,0,0,0,0,0,0,"

    shown = ann.get(run)
    expect shown.int_at("run.load.hours_played") == 3
    expect 320 < shown.int_at("run.arrivals") < 480 and shown.int_at("run.blocked") > 0
  })
}

test "a run takes posted events or one load, and never both" {
  with_server(() => {
    ann = planner("ann")
    (traced, seeded) = (new_run(ann), loaded_run(ann))
    _ = post_events(ann, traced, [arrival_of("a", "york")])
    expect ann.post("{traced}/load", rush_hour).text_at("error") == "run_has_traffic"
    expect ann.post("{seeded}/load", rush_hour).text_at("error") == "run_has_traffic"
    expect post_events(ann, seeded, [arrival_of("a", "york")]).text_at("error") == "run_is_seeded"
  })
}

test "a run that has had only releases takes no load, even if its clock hasn't moved" {
  with_server(() => {
    ann = planner("ann")
    run = new_run(ann)
    at_ms = each(none, some(0), some(1), some(3_600_000))
    expect post_events(ann, run, [release_of("earlier", at_ms)]).status() == 200
    refused = ann.post("{run}/load", rush_hour)
    expect refused.status() == 409 and refused.text_at("error") == "run_has_traffic"
  })
}

test "when a load and a call race for a run, just one wins" {
  with_server(() => {
    ann = planner("ann")
    run = new_run(ann)
    statuses = simulate(
      only: [],
      () => tasks.all(
        () => ann.post("{run}/load", rush_hour).status(),
        () => post_events(ann, run, [arrival_of("a", "york")]).status(),
      ),
    )

    expect statuses == (202, 409) or statuses == (409, 200)
  })
}

test "a load for an unknown destination is refused, and leaves the run open" {
  with_server(() => {
    ann = planner("ann")
    run = new_run(ann)
    refused = ann.post("{run}/load", rush_hour.replace("leeds", "hull"))
    expect refused.status() == 400 and refused.text_at("field") == "demands[1].destination"
    expect ann.get(run).text_at("run.status") == "open"
  })
}

// Returns the path of a run that has saved its first hour, on a disk that's slow from now on.
fn half_played(client: TestClient) -> Text {
  set_disk_fault(:slow(1s))
  run = loaded_run(client)
  expect scenarios.becomes_true(10s, () => client.get(run).int_at("run.load.hours_played") == 1)
  run
}

test "a load that's killed halfway ends with the same figures" {
  with_server(() => {
    ann = planner("ann")
    undisturbed = final_figures(ann, loaded_run(ann))
    run = half_played(ann)
    kill()
    set_disk_fault(:ok)
    start([])
    expect final_figures(ann, run) == undisturbed
  })
}

test "deleting a run or its planner stops the load" {
  with_server(() => {
    ann = planner("ann")
    run = half_played(ann)
    expect ann.delete(if each(true, false) { run } else { "/me" }).status() == 204
    wait(2m)
    for table in ["runs", "totals", "tallies", "loads"] {
      expect scenarios.stored_rows(table).is_empty()
    }
  })
}

test "whatever fails, a load is played once, and to its end" {
  set_time_limit(2m)
  with_server(() => {
    ann = planner("ann")
    undisturbed = final_figures(ann, loaded_run(ann))
    (run, retrying) = (new_run(ann), ann.with_header("idempotency-key", "load"))
    first = simulate(() => {
      reply = retrying.post("{run}/load", rush_hour)
      wait(1s)
      reply
    })

    if first.end is not :status(202) {
      expect retrying.post("{run}/load", rush_hour).status() == 202
    }

    expect final_figures(ann, run) == undisturbed
  })
}

// ## Warming up

// A load of 20-minute calls for the network "one". `warm_up` is JSON, or none to leave it out.
fn load_on_one(rates: List<Int>, warm_up: Str?) -> Text {
  field = if warm_up is some(value) { `"warm_up_hours":` + value + "," } else { "" }
  `{"seed":7,`
    + field
    + `"demands":[{"destination":"d","mean_hold_seconds":1200,`
    + `"calls_per_hour":`
    + "{rates}}]}"
}

fn loaded_on_one(client: TestClient, rates: List<Int>, warm_up: Str?) -> Text {
  run = new_run_on_one(client)
  give_load(client, run, load_on_one(rates, warm_up))
  run
}

fn shown_at(client: TestClient, run: Str, fields: [Str]) -> List<Int> {
  shown = client.get(run)
  fields.map(field => shown.int_at(field))
}

test "with no warm-up, a load starts idle as it always has" {
  with_server(() => {
    ann = planner("ann")
    run = loaded_on_one(ann, [600], each(none, some("0")))
    expect final_hours(ann, run)[1..] == ["0,g,200,0,593,593,0,0,593,0,0.000000"]
    expect ann.get(run).int_at("run.load.warm_up_hours") == 0
  })
}

test "a warm-up fills the circuits, and none of its calls is counted" {
  with_server(() => {
    ann = planner("ann")
    run = loaded_on_one(ann, [600], "2")
    expect final_hours(ann, run)[1..] == ["0,g,200,0,586,570,0,0,570,16,0.027304"]
    expect shown_at(ann, run, ["run.arrivals", "run.carried", "run.blocked"]) == [586, 570, 16]
    expect shown_at(ann, run, ["run.clock_ms", "groups.0.busy"]) == [3_599_999, 196]
    expect ann.get(run).json_at("run.load")
      == `{"seed":7,"hours":1,"hours_played":1,"warm_up_hours":2}`
  })
}

test "a replay plays its original's warm-up, with its own reservations" {
  with_server(() => {
    ann = planner("ann")
    larger = north
      .replace(`"circuits":1,`, `"circuits":20,`)
      .replace(`"circuits":3,"reserved":2`, `"circuits":30,"reserved":3`)
    define(ann, "north", larger)
    load = `{"seed":7,"warm_up_hours":1,"demands":[`
      + `{"destination":"york","calls_per_hour":[400,700],"mean_hold_seconds":180},`
      + `{"destination":"leeds","calls_per_hour":[350,400],"mean_hold_seconds":180}]}`
    run = loaded_run(ann, "north", load)
    expect final_hours(ann, run)[1..] == [
      "0,direct,20,0,389,350,0,0,350,5,0.012853",
      "0,tandem,30,3,362,353,39,34,387,9,0.024862",
      "1,direct,20,0,657,392,0,0,392,144,0.219178",
      "1,tandem,30,3,393,362,265,121,483,31,0.078880",
    ]

    expect shown_at(ann, run, ["run.arrivals", "run.carried", "run.blocked"]) == [1801, 1612, 189]

    replay = replayed(ann, run, `{"reserved":{"tandem":0}}`)
    expect hours_of(ann, replay)[1..].filter_map(row => row.split(',').get(9)?.to_int())
      == [1, 10, 56, 77]
    expect shown_at(ann, replay, ["run.load.warm_up_hours", "run.arrivals", "run.blocked"])
      == [1, 1801, 144]
  })
}

test "a warm-up is a whole number of hours, and counts toward a load's limits" {
  with_server(() => {
    ann = planner("ann")
    run = new_run_on_one(ann)
    for (load, field) in [
      (load_on_one([10], "-1"), "warm_up_hours"),
      (load_on_one([10], "1.5"), "warm_up_hours"),
      (load_on_one([10], "744"), "warm_up_hours"),
      (load_on_one([10], "{Int.max_value()}"), "warm_up_hours"),
      (load_on_one(List.filled(744, 10), "1"), "warm_up_hours"),
      (load_on_one([1_000_000], "50"), "demands"),
    ] {
      refused = ann.post("{run}/load", load)
      expect refused.status() == 400 and refused.text_at("field") == field
      expect ann.get(run).text_at("run.status") == "open"
    }

    for (hours, warm_up) in [(743, "1"), (1, "743")] {
      rows = final_hours(ann, loaded_on_one(ann, List.filled(hours, 10), warm_up))
      expect rows[1..].filter_map(row => row.cut(',').0.to_int()) == List.filled_by(hours, i => i)
    }
  })
}

// Simulated computing takes no time, so test/largest.py is what kills a server in the middle of
// one.
test "a load that's killed before it has counted an hour, and again later, ends the same" {
  with_server(() => {
    ann = planner("ann")
    undisturbed = loaded_on_one(ann, [600, 700, 0], "2")
    await_finish(ann, undisturbed)

    set_disk_fault(:slow(1s))
    run = loaded_on_one(ann, [600, 700, 0], "2")
    expect ann.get(run).text_at("run.status") == "playing" and hours_of(ann, run).size == 1
    expect shown_at(ann, run, ["run.load.hours_played", "run.arrivals", "run.clock_ms"])
      == [0, 0, 0]
    kill()
    start([])

    expect scenarios.becomes_true(1m, () => ann.get(run).int_at("run.load.hours_played") == 1)
    kill()
    set_disk_fault(:ok)
    start([])
    expect final_figures(ann, run) == final_figures(ann, undisturbed)
    expect ann.get(run).json_at("groups") == ann.get(undisturbed).json_at("groups")
  })
}
