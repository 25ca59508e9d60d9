import server/scenarios
import ./scenes { define, new_run, north, planner, with_server }

with scenarios

test "a run starts idle, and keeps its own copy of the network" {
  with_server(() => {
    ann = planner("ann")
    run = new_run(ann)
    define(ann, "north", north.replace(`"reserved":2`, `"reserved":0`))
    expect ann.delete("/networks/north").status() == 204

    shown = ann.get(run)
    expect shown.int_at("run.arrivals") == 0
    expect shown.text_at("groups.1.name") == "tandem"
    expect ["circuits", "reserved", "busy"].map(field => shown.int_at("groups.1.{field}"))
      == [3, 2, 0]
    expect ann.post("/runs", `{"network":"north"}`).status() == 404
  })
}

test "runs are listed oldest first, until they're deleted" {
  with_server(() => {
    ann = planner("ann")
    (first, second) = (new_run(ann), new_run(ann))
    expect "/runs/{ann.get("/runs").text_at("runs.1.id")}" == second

    expect ann.delete(first).status() == 204
    expect ann.get(first).status() == 404 and ann.delete(first).status() == 404
    expect ann.get("/runs").int_at("runs.size") == 1
  })
}

test "a planner has at most 100 runs" {
  with_server(() => {
    ann = planner("ann")
    first = new_run(ann)
    for _ in 1..100 { _ = new_run(ann) }
    expect ann.post("/runs", `{"network":"north"}`).status() == 409
    _ = new_run(planner("bo"))
    expect ann.delete(first).status() == 204
    _ = new_run(ann)
  })
}
