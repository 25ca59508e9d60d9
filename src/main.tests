// Tests of the server as a whole. Those that try every route find new ones by themselves.
import server/access_test { Customer }
import server/request_search
import server/scenarios { anonymous }
import server/two_worlds
import ./scenes {
  arrival_of, await_sizings, log_in, new_board, new_generator, new_run, north, planner, played_run,
  post_events, release_of, rush_hour, sign_up, with_server,
}

with scenarios

// If one of the next three tests can't make a route work, send that route a request here.
fn set_up_customer(name: Str) -> Customer {
  (owner, spare) = (sign_up(name), log_in(name))
  ((board, _), (spare_board, spare_key)) = (new_board(owner), new_board(owner))
  network = north.trim_suffix("}") + `,"last_resort":"tandem"}`
  _ = owner.put("/networks/{name}", network.replace("tandem", "{name} tandem"))
  run = new_run(owner, name)
  _ = post_events(owner, run, [arrival_of("{name} 1", "york"), arrival_of("{name} 2", "york")])
  _ = post_events(owner, run, [release_of("{name} 1", 4_000_000)])
  seeded = played_run(owner, name)
  _ = owner.post("{seeded}/replays", `{"reserved":{"direct":1}}`)
  question = `{"group":"direct","target":0,"hours":[0,1],"destinations":["leeds","york"]}`
  _ = owner.post("{seeded}/sizings", question)
  _ = await_sizings(owner, seeded)
  generator = new_generator(owner)
  Customer {
    people: [owner, generator, board],
    // Anyone may sign up or log in, with a key or without.
    refused: [
      (generator, "/* except /runs/:id/events /runs/:id/load /join /login"),
      (board, "/* except /runs /runs/:id /runs/:id/board /join /login"),
      (board, "POST PUT PATCH DELETE /runs/*"),
    ],
    leavers: [
      (spare, spare.new_request("POST", "/logout", "")),
      (spare_board, owner.new_request("DELETE", spare_key, "")),
    ],
  }
}

test "each route keeps planners apart, and takes only the keys that are meant for it" {
  set_time_limit(5m)
  access_test.run(with_server, set_up_customer)
}

test "no sequence of requests breaks a rule" (seed: request_search.Seed) {
  request_search.run(with_server, seed, set_up_customer)
}

test "nobody else can tell that Ann has a network and a run" {
  set_time_limit(2m)
  two_worlds.run(with_server, worlds => {
    (ann, bo) = (set_up_customer("ann").people[0], set_up_customer("bo").people[0])
    _ = worlds.secretly(owner: ann, outsiders: [bo, anonymous()], () => {
      _ = ann.put("/networks/north", north)
      ann.post("/runs", `{"network":"north"}`)
    })
  })
}

test "nobody else can tell what traffic Ann's runs have had" {
  set_time_limit(2m)
  two_worlds.run(with_server, worlds => {
    (ann, bo) = (planner("ann"), set_up_customer("bo"))
    (posted, seeded) = (new_run(ann), new_run(ann))
    _ = worlds.secretly(owner: ann, outsiders: bo.people + [anonymous()], () => {
      // Bo has a call in progress with this id too.
      _ = post_events(ann, posted, [arrival_of("bo 2", "york", 9_000_000)])
      _ = ann.post("{seeded}/load", rush_hour)
      _ = ann.post("{seeded}/sizings", `{"group":"direct","target":0.5}`)
      ann.post("{seeded}/replays", `{"reserved":{"tandem":0}}`)
    })
  })
}
