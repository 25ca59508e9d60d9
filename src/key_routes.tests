import server/scenarios
import ./scenes { arrival_of, new_generator, new_run, north, planner, post_events, with_server }

with scenarios

test "a key feeds its own planner's runs until it's revoked" {
  with_server(() => {
    ann = planner("ann")
    (run, bos_run) = (new_run(ann), new_run(planner("bo")))
    (first, second) = (new_generator(ann), new_generator(ann))
    expect post_events(first, run, [arrival_of("a", "york")]).status() == 200
    expect post_events(first, bos_run, [arrival_of("a", "york")]).status() == 404

    expect ann.delete("/keys/{ann.get("/keys").text_at("keys.0.id")}").status() == 204
    expect post_events(first, run, [arrival_of("b", "york")]).status() == 401
    expect post_events(second, run, [arrival_of("b", "york")]).status() == 200
    expect ann.get(run).int_at("run.arrivals") == 2
  })
}

test "a key ends with its planner's account, even if the name is taken again" {
  with_server(() => {
    ann = planner("ann")
    generator = new_generator(ann)
    expect ann.delete("/me").status() == 204
    scenarios.wait(1m)
    run = new_run(planner("ann"))
    expect post_events(generator, run, [arrival_of("a", "york")]).status() == 401
  })
}

test "a key can't read figures, change a network, delete a run or make another key" {
  with_server(() => {
    ann = planner("ann")
    run = new_run(ann)
    generator = new_generator(ann)
    replies = [
      generator.get(run),
      generator.get("{run}/hours.csv"),
      generator.put("/networks/north", north),
      generator.delete(run),
      generator.post("/keys", `{"label":"more","password":"ann password"}`),
    ]

    expect replies.map(reply => reply.status()) == [401, 401, 401, 401, 401]
  })
}

test "making a key takes the password" {
  with_server(() => {
    ann = planner("ann")
    expect ann.post("/keys", `{"label":"traces"}`).status() == 403
    expect ann.get("/keys").int_at("keys.size") == 0
  })
}
