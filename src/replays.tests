import json
import server/scenarios { TestClient, wait }
import ./scenes {
  calls_to, destinations_of, hours_of, new_run, planner, played_pair, played_run, played_town,
  replayed, with_server,
}

with scenarios

// Returns each hour's and group's first_choice_offered.
fn offered(client: TestClient, run: Str) -> List<Text?> {
  hours_of(client, run).map(line => line.split(',').get(4).map(cell => copy cell))
}

test "a replay with no changes has the same figures, even once the network is gone" {
  with_server(() => {
    ann = planner("ann")
    run = played_run(ann)
    expect ann.delete("/networks/north").status() == 204
    replay = replayed(ann, run, "\{}")
    expect hours_of(ann, replay) == hours_of(ann, run)
    expect "/runs/{ann.get(replay).text_at("run.replay_of")}" == run
  })
}

test "a replay outlasts its original, and can be replayed in turn" {
  with_server(() => {
    ann = planner("ann")
    original = played_pair(ann, 143)
    replay = replayed(ann, original, `{"circuits":{"direct":22}}`)
    figures: List<Text> = ["0,york,367,355,9,3,0.008174", "0,leeds,458,450,0,8,0.017467"]
    expect destinations_of(ann, replay)[1..] == figures

    expect ann.delete(original).status() == 204
    wait(1m)
    expect destinations_of(ann, replay)[1..] == figures
    expect "/runs/{ann.get(replay).text_at("run.replay_of")}" == original
    expect destinations_of(ann, replayed(ann, replay, `{"circuits":{"direct":26}}`))[1..]
      == ["0,york,367,366,1,0,0.000000", "0,leeds,458,450,0,8,0.017467"]
  })
}

test "without its reservation, the tandem is offered the same calls and blocks more of them" {
  with_server(() => {
    ann = planner("ann")
    run = played_run(ann)
    protected = ann.get(run)
    replay = replayed(ann, run, `{"reserved":{"tandem":0}}`)
    exposed = ann.get(replay)

    expect exposed.int_at("groups.1.reserved") == 0 and ann.get(run).body == protected.body
    expect offered(ann, replay) == offered(ann, run)
    expect exposed.int_at("groups.1.blocked") > protected.int_at("groups.1.blocked")
    expect exposed.int_at("groups.0.blocked") < protected.int_at("groups.0.blocked")
  })
}

test "a replay needs a seeded run, and reservations that fit its groups" {
  with_server(() => {
    ann = planner("ann")
    expect ann.post("{new_run(ann)}/replays", "\{}").text_at("error") == "no_load"

    run = played_run(ann)
    for changes in [`{"reserved":{"tandem":4}}`, `{"reserved":{"tandom":1}}`] {
      expect ann.post("{run}/replays", changes).status() == 400
    }

    expect ann.get("/runs").int_at("runs.size") == 2
    expect ann.post("{run}/replays", `{"reserved":{"tandem":3}}`).status() == 201
  })
}

test "a replay may change a group's circuits, and keeps its reservation" {
  with_server(() => {
    ann = planner("ann")
    run = played_town(ann)
    replay = replayed(ann, run, `{"circuits":{"tandem":46}}`)
    expect ["0.circuits", "0.reserved", "1.circuits", "1.reserved"].map(
      field => ann.get(replay).int_at("groups.{field}")
    ) == [20, 0, 46, 3]
    expect offered(ann, replay) == offered(ann, run)
    expect ann.get(run).int_at("groups.1.circuits") == 30
    expect calls_to(ann, replay, "york", [0, 1]) == (1_052, 9)
    expect calls_to(ann, replayed(ann, run, `{"circuits":{"tandem":45}}`), "york", [0, 1])
      == (1_052, 11)
  })
}

test "a replay's circuits and reservations are applied together, within a network's limits" {
  with_server(() => {
    ann = planner("ann")
    run = played_town(ann)
    for (changes, field) in [
      (`{"circuits":{"tandem":2}}`, "reserved"),
      (`{"circuits":{"tandem":40},"reserved":{"tandem":41}}`, "reserved"),
      (`{"circuits":{"ring":5}}`, "circuits"),
      (`{"circuits":{"tandem":-1}}`, "circuits"),
      (`{"circuits":{"tandem":99981}}`, "circuits"),
      (`{"circuits":{"tandem":9223372036854775807}}`, "circuits"),
      (`{"circuits":{"tandem":99981},"reserved":{"direct":21}}`, "circuits"),
    ] {
      refused = ann.post("{run}/replays", changes)
      expect refused.status() == 400 and refused.text_at("field") == field
    }

    expect ann.get("/runs").int_at("runs.size") == 1
    for changes in [
      `{"circuits":{"tandem":2},"reserved":{"tandem":2}}`,
      `{"circuits":{"tandem":40},"reserved":{"tandem":40}}`,
      `{"circuits":{"tandem":99980}}`,
      `{"circuits":{"tandem":100000,"direct":0}}`,
    ] {
      expect ann.post("{run}/replays", changes).status() == 201
    }
  })
}

test "too many circuits are named ahead of a bad reservation" {
  with_server(() => {
    ann = planner("ann")
    run = played_pair(ann, 143)
    for (changes, field) in [
      (`{"circuits":{"tandem":200000},"reserved":{"tandem":150000}}`, "circuits"),
      (`{"circuits":{"tandem":200000},"reserved":{"tandem":-1}}`, "circuits"),
      (`{"reserved":{"tandem":31}}`, "reserved"),
      (`{"reserved":{"tandem":150000}}`, "reserved.tandem"),
      (`{"reserved":{"tandem":-1}}`, "reserved.tandem"),
    ] {
      refused = ann.post("{run}/replays", changes)
      expect refused.status() == 400 and refused.text_at("field") == field
    }

    expect ann.get("/runs").int_at("runs.size") == 1
  })
}

test "a reservation that's out of range is named ahead of an unknown group or too small a one" {
  with_server(() => {
    ann = planner("ann")
    run = played_pair(ann, 143)
    for (changes, field) in [
      (`{"reserved":{"ring":-1}}`, "reserved.ring"),
      (`{"reserved":{"ring":1}}`, "reserved"),
      (`{"reserved":{"ring":1,"tandem":-1}}`, "reserved.tandem"),
      (`{"reserved":{"direct":27,"tandem":-1}}`, "reserved.tandem"),
    ] {
      refused = ann.post("{run}/replays", changes)
      expect refused.status() == 400 and refused.text_at("field") == field
    }
  })
}

test "a run with no load is refused ahead of a replay's bad changes" {
  with_server(() => {
    ann = planner("ann")
    refused = ann.post("{new_run(ann)}/replays", `{"circuits":{"ring":-1}}`)
    expect refused.status() == 409 and refused.text_at("error") == "no_load"
  })
}

test "bad circuits are always named first, and a bad reservation only if they're good" {
  set_time_limit(2m)
  with_server(() => {
    ann = planner("ann")
    run = played_town(ann)
    numbers = [Int.min_value(), -1, 0, 20, 21, 99_980, 99_981, 100_000, 100_001, Int.max_value()]
    (resized, reserving) = (each("tandem", "ring"), each("tandem", "direct", "ring"))
    for circuits in numbers {
      for reserved in numbers {
        changes = json
          .object()
          .object("reserved", json.object().put(reserving, reserved))
          .object("circuits", json.object().put(resized, circuits))
        reply = ann.post("{run}/replays", changes.finish())

        // The direct group has 20 circuits, and the tandem has 3 reserved.
        (room, tandem_reserves) = if reserving == "tandem" { (circuits, reserved) } else { (20, 3) }
        if resized == "ring" or not 0 <= circuits <= 99_980 {
          expect reply.status() == 400 and reply.text_at("field") == "circuits"
        } else if reserving == "ring" or not 0 <= reserved <= room or tandem_reserves > circuits {
          expect reply.status() == 400 and reply.text_at("field").starts_with("reserved")
        } else {
          expect reply.status() == 201
        }
      }
    }
  })
}
