import tasks
import server/scenarios { TestClient, stored_rows, wait }
import ./scenes {
  arrival_of, new_board, new_generator, new_run, planner, played_town, post_events, with_server,
}

with scenarios

const plain: Str = `{"group":"tandem","target":0.01}`

fn count_sizings(client: TestClient, run: Str) -> Int {
  client.get("{run}/sizings").int_at("sizings.size")
}

test "a sizing is accepted with its fields as they were sent, and null for the rest" {
  with_server(() => {
    ann = planner("ann")
    run = played_town(ann)
    listed = `"group":"direct","target":1.50e-2,"hours":[1,0],"destinations":["hull","york"]`
    unlisted = `"group":"tandem","target":0.01,"hours":null,"destinations":null`
    for i, (sent, shown) in [
      ("\{{listed}}", listed),
      (copy plain, unlisted),
      ("\{{unlisted}}", unlisted),
    ] {
      reply = ann.post("{run}/sizings", sent)
      expect reply.status() == 202
      id = ann.get("{run}/sizings").text_at("sizings.{i}.id")
      expect reply.body
        == `{"id":"` + id + `",` + shown + `,"status":"searching","circuits":null,"worst":null}`
    }
  })
}

test "a question that doesn't fit its run is refused, and leaves no sizing" {
  with_server(() => {
    ann = planner("ann")
    run = played_town(ann)
    for (question, field) in [
      (`"group":"tandem","target":1`, "target"),
      (`"group":"tandem","target":-0.01`, "target"),
      (`"group":"tandem","target":"0.01"`, "target"),
      (`"group":"tandem","target":null`, "target"),
      (`"group":"tandem"`, "target"),
      (`"group":"ring","target":0.01`, "group"),
      (`"group":"tandem","target":0.01,"hours":[2]`, "hours[0]"),
      (`"group":"tandem","target":0.01,"hours":[0,-1]`, "hours[1]"),
      (`"group":"tandem","target":0.01,"hours":[]`, "hours"),
      (`"group":"tandem","target":0.01,"hours":[1,1]`, "hours[1]"),
      (`"group":"tandem","target":0.01,"destinations":["bath"]`, "destinations[0]"),
      (`"group":"tandem","target":0.01,"destinations":[]`, "destinations"),
      (`"group":"tandem","target":0.01,"destinations":["hull","york","hull"]`, "destinations[2]"),
    ] {
      refused = ann.post("{run}/sizings", "\{{question}}")
      expect refused.status() == 400 and refused.text_at("field") == field
    }

    (idle, posted) = (new_run(ann), new_run(ann))
    _ = post_events(ann, posted, [arrival_of("a", "york")])
    for unseeded in [idle, posted] {
      refused = ann.post("{unseeded}/sizings", plain)
      expect refused.status() == 409 and refused.text_at("error") == "no_load"
    }

    expect [run, idle, posted].map(it => count_sizings(ann, it)) == [0, 0, 0]
  })
}

test "a run with no load is refused ahead of an unknown group, but not of a bad target" {
  with_server(() => {
    ann = planner("ann")
    run = new_run(ann)
    unknown = ann.post("{run}/sizings", `{"group":"ring","target":0.01}`)
    expect unknown.status() == 409 and unknown.text_at("error") == "no_load"
    too_high = ann.post("{run}/sizings", `{"group":"direct","target":1}`)
    expect too_high.status() == 400 and too_high.text_at("field") == "target"
  })
}

test "sizings and figures by destination are for the run's planner alone, and take no key" {
  with_server(() => {
    ann = planner("ann")
    run = played_town(ann)
    for (client, status) in [
      (planner("bo"), 404),
      (new_generator(ann), 401),
      (new_board(ann).0, 401),
    ] {
      expect client.get("{run}/destinations.csv").status() == status
      expect client.post("{run}/sizings", plain).status() == status
      expect client.get("{run}/sizings").status() == status
    }

    expect count_sizings(ann, run) == 0
  })
}

test "a run keeps up to 100 sizings, even if several are asked for at once" {
  set_time_limit(2m)
  with_server(() => {
    ann = planner("ann")
    (run, other) = (played_town(ann), played_town(ann))
    quick = `{"group":"tandem","target":0,"hours":[0]}`
    for _ in 0..98 { expect ann.post("{run}/sizings", quick).status() == 202 }
    statuses = tasks.map_index(4, _ => ann.post("{run}/sizings", quick).status())
    expect statuses.sorted() == [202, 202, 409, 409] and count_sizings(ann, run) == 100

    // They aren't runs, and don't count against another run.
    expect ann.post("{other}/sizings", quick).status() == 202
    _ = new_run(ann)
  })
}

test "deleting a run or its planner deletes its sizings" {
  with_server(() => {
    ann = planner("ann")
    run = played_town(ann)
    _ = ann.post("{run}/sizings", plain)
    expect stored_rows("sizings").size == 1
    expect ann.delete(if each(true, false) { run } else { "/me" }).status() == 204
    wait(1m)
    expect stored_rows("sizings").is_empty()
  })
}
