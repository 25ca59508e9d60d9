import tasks
import server/scenarios { Reply, TestClient, power_loss, start }
import ./scenes {
  arrival_of, busy, give_load, new_run, new_run_on_one, north, planner, post_events, release_of,
  rush_hour, with_server,
}

with scenarios

// Returns each answer as its outcome and its group.
fn outcomes(reply: Reply) -> List<Text> {
  answers = json.decode<Answers>(reply.body) catch e { panic("{e} in {reply.body}") }
  answers.results.map(answer => "{answer.outcome.name} {answer.group else "-"}")
}

test "calls overflow up to the reservation, and hold their circuits through a power loss" {
  with_server(() => {
    ann = planner("ann")
    run = new_run(ann)
    york = post_events(ann, run, ["a", "b", "c"].map(call => arrival_of(call, "york")))
    expect outcomes(york) == ["carried direct", "carried tandem", "blocked -"]
    leeds = post_events(ann, run, ["d", "e", "f"].map(call => arrival_of(call, "leeds")))
    expect outcomes(leeds) == ["carried tandem", "carried tandem", "blocked -"]

    power_loss()
    start([])
    expect busy(ann, run) == [1, 3]
    expect ["arrivals", "carried", "blocked"].map(n => ann.get(run).int_at("run.{n}")) == [6, 4, 2]
    expect outcomes(post_events(ann, run, [release_of("b")])) == ["released tandem"]
    expect busy(ann, run) == [1, 2]
  })
}

test "releasing a call that's blocked, unknown, already released or another run's frees nothing" {
  with_server(() => {
    ann = planner("ann")
    (run, other) = (new_run(ann), new_run(ann))
    _ = post_events(ann, run, ["a", "b", "c"].map(call => arrival_of(call, "york")))
    expect outcomes(post_events(ann, other, [release_of("a")])) == ["not_in_progress -"]
    expect outcomes(post_events(ann, run, ["c", "z", "b", "b"].map(call => release_of(call))))
      == ["not_in_progress -", "not_in_progress -", "released tandem", "not_in_progress -"]
    expect busy(ann, run) == [1, 0]

    // Its id is free again.
    expect outcomes(post_events(ann, run, [arrival_of("b", "leeds")])) == ["carried tandem"]
  })
}

test "a call is known by its exact id" {
  longest = "x".repeat(63)
  (one, other) =
    each(("a", "A"), ("a", "a "), ("7", "07"), ("\u{e9}", "e\u{301}"), ("{longest}1", "{longest}2"))

  with_server(() => {
    ann = planner("ann")
    run = new_run(ann)
    events = [
      arrival_of(one, "york"),
      release_of(other),
      arrival_of(other, "york"),
      release_of(one),
    ]
    reply = post_events(ann, run, events)
    expect outcomes(reply)
      == ["carried direct", "not_in_progress -", "carried tandem", "released direct"]
    expect reply.text_at("results.2.call") == other and busy(ann, run) == [0, 1]
  })
}

test "a call's id may have 256 bytes, and its last one counts" {
  with_server(() => {
    ann = planner("ann")
    run = new_run_on_one(ann)
    (first, second) = ("x".repeat(255) + "1", "x".repeat(255) + "2")
    expect outcomes(post_events(ann, run, [arrival_of(first, "d"), arrival_of(second, "d")]))
      == ["carried g", "carried g"]

    power_loss()
    start([])
    for outcome in ["released g", "not_in_progress -"] {
      expect outcomes(post_events(ann, run, [release_of(first)])) == [outcome]
      expect ann.get(run).int_at("groups.0.busy") == 1
    }
  })
}

test "a longer id or a blank one is refused, and other names keep their limit" {
  with_server(() => {
    ann = planner("ann")
    run = new_run_on_one(ann)
    for call in ["x".repeat(257), "\u{e9}".repeat(129), "", " "] {
      for event in [arrival_of(call, "d"), release_of(call)] {
        refused = post_events(ann, run, [event])
        expect refused.status() == 400 and refused.text_at("field") == "events[0].call"
      }
    }

    long = "x".repeat(65)
    expect post_events(ann, run, [arrival_of("a", long)]).text_at("field")
      == "events[0].destination"
    refused = ann.put("/networks/north", north.replace("direct", long))
    expect refused.status() == 400 and refused.text_at("field") == "groups[0].name"
  })
}

test "the largest batch gets one answer for each event, in order" {
  with_server(() => {
    ann = planner("ann")
    calls = List.filled_by(1_000, i => "c{i + 1}")
    reply = post_events(ann, new_run_on_one(ann), calls.map(call => arrival_of(call, "d")))
    expect json.decode<Answers>(reply.body).results.map(answer => answer.call) == calls
    expect outcomes(reply)
      == List<Text>.filled_by(1_000, i => if i < 200 { "carried g" } else { "blocked -" })
  })
}

test "a batch that's empty or too long is refused, and the run can still take a load" {
  with_server(() => {
    ann = planner("ann")
    run = new_run(ann)
    refused = post_events(ann, run, List.filled_by(each(0, 1_001), i => arrival_of("{i}", "york")))
    expect refused.status() == 400 and refused.text_at("field") == "events"
    give_load(ann, run, rush_hour)
  })
}

test "one bad event refuses its whole batch" {
  with_server(() => {
    ann = planner("ann")
    run = new_run(ann)
    before = ann.get(run).body
    for (bad, status, code, field) in [
      (arrival_of("a", "york", 5), 409, "call_in_progress", "events[1]"),
      (arrival_of("b", "hull", 5), 400, "unknown_destination", "events[1]"),
      (release_of("a", 4), 409, "out_of_order", "events[1]"),
      (release_of("a", 744 * 3_600_000), 400, "bad_request", "events[1].at_ms"),
    ] {
      reply = post_events(ann, run, [arrival_of("a", "york", 5), bad])
      expect (reply.status(), reply.text_at("error"), reply.text_at("field"))
        == (status, code, field)
      expect ann.get(run).body == before
    }
  })
}

test "generators that post at once can't take a reserved circuit between them" {
  with_server(() => {
    ann = planner("ann")
    run = new_run(ann)
    replies = simulate(only: [], () => {
      tasks.map_index(4, i => post_events(ann, run, [arrival_of("{i}", "york")]))
    })

    expect replies.flat_map(reply => outcomes(reply)).sorted()
      == ["blocked -", "blocked -", "carried direct", "carried tandem"]
    expect busy(ann, run) == [1, 1]
  })
}

fn post_once(client: TestClient, run: Str, i: Int) -> Reply {
  post_events(client.with_header("idempotency-key", "key-{i}"), run, [arrival_of("{i}", "york")])
}

test "whatever fails, an answer stands and a retry isn't counted twice" {
  with_server(() => {
    ann = planner("ann")
    run = new_run(ann)
    replies = simulate(() => tasks.map_index(3, i => post_once(ann, run, i)))
    for i, reply in replies {
      retry = post_once(ann, run, i)
      expect retry.status() == 200
      if reply.end is :status(200) { expect retry.body == reply.body }
    }

    expect ann.get(run).int_at("run.arrivals") == 3 and busy(ann, run) == [1, 1]
  })
}
