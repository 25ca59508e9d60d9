import tasks
import server/scenarios { TestClient, kill, set_disk_fault, start, wait }
import ./scenes {
  arrival_of, await_finish, hours_of, new_generator, new_run, planner, post_events, release_of,
  rush_hour, with_server,
}

with scenarios

// Returns the path of a new run that has been given the load.
fn loaded_run(client: TestClient) -> Text {
  run = new_run(client)
  expect client.post("{run}/load", rush_hour).status() == 202
  run
}

fn final_hours(client: TestClient, run: Str) -> List<Text> {
  await_finish(client, run)
  hours_of(client, run)
}

test "a generator's load is played in the background, and shown on the board" {
  with_server(() => {
    ann = planner("ann")
    run = new_run(ann)
    board = ann.stream("{run}/board")
    _ = board.next(2s)
    expect ann.get(run).text_at("run.status") == "open"

    accepted = new_generator(ann).post("{run}/load", rush_hour)
    expect accepted.status() == 202 and accepted.text_at("status") == "playing"

    // A board that reads the run only when it's told to sees the load finish.
    loop {
      expect board.next(5s).header("event") == "changed"
      if ann.get(run).text_at("run.status") == "finished" { break }
    }

    hours = hours_of(ann, run)
    expect hours.size == 1 + 3 * 2 and hours[5] == "2,direct,1,0,0,0,0,0,0,0,"

    shown = ann.get(run)
    expect shown.int_at("run.load.hours_played") == 3
    expect 320 < shown.int_at("run.arrivals") < 480 and shown.int_at("run.blocked") > 0
  })
}

test "a run takes posted events or one load, and never both" {
  with_server(() => {
    ann = planner("ann")
    (traced, seeded) = (new_run(ann), loaded_run(ann))
    _ = post_events(ann, traced, [arrival_of("a", "york")])
    expect ann.post("{traced}/load", rush_hour).text_at("error") == "run_has_traffic"
    expect ann.post("{seeded}/load", rush_hour).text_at("error") == "run_has_traffic"
    expect post_events(ann, seeded, [arrival_of("a", "york")]).text_at("error") == "run_is_seeded"
  })
}

test "a run that has had only releases takes no load, even if its clock hasn't moved" {
  with_server(() => {
    ann = planner("ann")
    run = new_run(ann)
    at_ms = each(none, some(0), some(1), some(3_600_000))
    expect post_events(ann, run, [release_of("earlier", at_ms)]).status() == 200
    refused = ann.post("{run}/load", rush_hour)
    expect refused.status() == 409 and refused.text_at("error") == "run_has_traffic"
  })
}

test "when a load and a call race for a run, just one wins" {
  with_server(() => {
    ann = planner("ann")
    run = new_run(ann)
    statuses = simulate(
      only: [],
      () => tasks.all(
        () => ann.post("{run}/load", rush_hour).status(),
        () => post_events(ann, run, [arrival_of("a", "york")]).status(),
      ),
    )

    expect statuses == (202, 409) or statuses == (409, 200)
  })
}

test "a load for an unknown destination is refused, and leaves the run open" {
  with_server(() => {
    ann = planner("ann")
    run = new_run(ann)
    refused = ann.post("{run}/load", rush_hour.replace("leeds", "hull"))
    expect refused.status() == 400 and refused.text_at("field") == "demands[1].destination"
    expect ann.get(run).text_at("run.status") == "open"
  })
}

// Returns the path of a run that has saved its first hour, on a disk that's slow from now on.
fn half_played(client: TestClient) -> Text {
  set_disk_fault(:slow(1s))
  run = loaded_run(client)
  expect scenarios.becomes_true(10s, () => client.get(run).int_at("run.load.hours_played") == 1)
  run
}

test "a load that's killed halfway ends with the same figures" {
  with_server(() => {
    ann = planner("ann")
    undisturbed = final_hours(ann, loaded_run(ann))
    run = half_played(ann)
    kill()
    set_disk_fault(:ok)
    start([])
    expect final_hours(ann, run) == undisturbed
  })
}

test "deleting a run or its planner stops the load" {
  with_server(() => {
    ann = planner("ann")
    run = half_played(ann)
    expect ann.delete(if each(true, false) { run } else { "/me" }).status() == 204
    wait(2m)
    for table in ["runs", "totals", "loads"] { expect scenarios.stored_rows(table).is_empty() }
  })
}

test "whatever fails, a load is played once, and to its end" {
  set_time_limit(2m)
  with_server(() => {
    ann = planner("ann")
    undisturbed = final_hours(ann, loaded_run(ann))
    (run, retrying) = (new_run(ann), ann.with_header("idempotency-key", "load"))
    first = simulate(() => {
      reply = retrying.post("{run}/load", rush_hour)
      wait(1s)
      reply
    })

    if first.end is not :status(202) {
      expect retrying.post("{run}/load", rush_hour).status() == 202
    }

    expect final_hours(ann, run) == undisturbed
  })
}
