import runtime
import server/scenarios { day, kill, start, stored_rows, wait }
import ./scenes { arrival_of, define, new_run, north, planner, post_events, with_server }

with scenarios

test "a deleted run's calls are swept away, even after a crash or once its planner has left" {
  set_time_limit(2m)
  with_server(() => {
    (ann, bo) = (planner("ann"), planner("bo"))
    define(ann, "north", north.replace(`"circuits":1`, `"circuits":9000`))
    run = new_run(ann)
    for batch in 0..3 {
      var events = List<Text>()
      for i in 0..700 { events.push(arrival_of("{batch} {i}", "york")) }
      expect post_events(ann, run, events).status() == 200
    }

    _ = post_events(bo, new_run(bo), [arrival_of("kept", "york")])
    expect ann.delete(if each(true, false) { run } else { "/me" }).status() == 204
    kill()
    start([])
    wait(1m)
    expect stored_rows("calls").size == 1 and stored_rows("discarded").is_empty()
  })
}

test "a deletion that's repeated with its idempotency key gets the same answer" {
  with_server(() => {
    ann = planner("ann")
    run = new_run(ann)
    statuses = ["first", "first", "second"].map(
      key => ann.with_header("idempotency-key", key).delete(run).status()
    )
    expect statuses == [204, 204, 404]
  })
}

// The library is stricter with a planner who has used 1,000 idempotency keys.
test "with memory full, every deletion works, even with an idempotency key" {
  set_time_limit(2m)
  with_server(() => {
    ann = planner("ann")
    runs = [new_run(ann), new_run(ann), new_run(ann)]
    for run in runs[1..] {
      events = List.filled_by(60, hour => arrival_of("{hour}", "york", hour * 3_600_000))
      expect post_events(ann, run, events).status() == 200
    }

    for i in 0..1_000 {
      expect ann.with_header("idempotency-key", "{i}").put("/networks/north", north).status() == 204
    }

    runtime.simulate_memory_shortage(true)
    expect ann.post("/runs", `{"network":"north"}`).status() == 507
    for path in [copy runs[0], copy runs[1], "/networks/north", "/me"] {
      expect ann.with_header("idempotency-key", path).delete(path).status() == 204
    }

    wait(5s)
    for table in ["networks", "runs", "routes", "calls", "discarded", "totals", "tallies"] {
      expect stored_rows(table).is_empty()
    }
  })
}

test "an old session needs the password to delete the account" {
  with_server(() => {
    ann = planner("ann")
    wait(day)
    expect ann.delete("/me").status() == 403
    expect ann.call("DELETE", "/me", `{"password":"ann password"}`).status() == 204
  })
}
