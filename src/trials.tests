import server/scenarios { TestClient, kill, set_disk_fault, start, stored_rows, wait }
import ./scenes {
  await_finish, await_sizings, calls_to, define, destinations_of, give_load, hours_of, loaded_run,
  new_run, planner, played_pair, played_town, replayed, town, town_load, with_server,
}

with scenarios

fn ask(client: TestClient, run: Str, group: Str, fields: Str) {
  expect client.post("{run}/sizings", "\{\"group\":\"{group}\",{fields}}").status() == 202
}

// Returns how each of a run's sizings ends: its status, its circuits and its worst destination.
fn answers(client: TestClient, run: Str) -> List<Text> {
  listed = await_sizings(client, run)
  var all = List<Text>()
  for i in 0..listed.int_at("sizings.size") {
    at = "sizings.{i}"
    worst = if listed.json_at("{at}.worst") == "null" {
      "nobody"
    } else {
      "{listed.text_at("{at}.worst.destination")} {listed.int_at("{at}.worst.offered")} "
        + "{listed.int_at("{at}.worst.blocked")}"
    }

    all.push("{listed.text_at("{at}.status")} {listed.json_at("{at}.circuits")}: {worst}")
  }

  all
}

const leeds_and_york: Str = `"destinations":["leeds","york"]`

fn all_shown(client: TestClient, run: Str) -> List<Text> {
  [client.get("/runs").body, client.get(run).body]
    + hours_of(client, run)
    + destinations_of(client, run)
}

test "the tandem is sized for the hours and destinations that are judged, and no run changes" {
  with_server(() => {
    ann = planner("ann")
    run = played_town(ann)
    before = all_shown(ann, run)
    for fields in [`"target":0.01`, `"target":0.01,"hours":[1]`, `"target":0`, `"target":0.9`] {
      ask(ann, run, "tandem", "{fields},{leeds_and_york}")
    }

    ask(ann, run, "tandem", `"target":0.01`)
    expect answers(ann, run) == [
      "found 46: york 1052 9",
      "found 50: york 657 5",
      "found 54: york 1052 0",
      "found 3: leeds 750 636",
      "unreachable null: hull 55 22",
    ]

    expect all_shown(ann, run) == before
  })
}

test "blocking may equal the target, and where several sizes would do, the same one is found" {
  with_server(() => {
    ann = planner("ann")
    run = played_town(ann)
    ask(ann, run, "direct", `"target":0.02`)
    ask(ann, run, "direct", `"target":0.02,"destinations":["york","leeds"]`)
    ask(ann, run, "direct", `"target":0.018,"destinations":["york","leeds"]`)
    ask(ann, run, "direct", `"target":0.018,"destinations":["york","leeds"]`)
    ask(ann, run, "direct", `"target":18e-3,"hours":[1,0],` + leeds_and_york)
    found = answers(ann, run)
    expect found[..2] == ["found 40: hull 55 1", "found 33: leeds 750 15"]

    // 34 would do too, but it would be another answer than earlier releases gave.
    expect found[2..].all(answer => answer == "found 37: leeds 750 13") and found.size == 5
  })
}

test "a destination with no calls meets any target, at the smallest size" {
  with_server(() => {
    ann = planner("ann")
    define(ann, "town", town)
    run = loaded_run(ann, "town", town_load.replace("[20,30]", "[20,0]"))
    ask(ann, run, "tandem", `"target":0,"hours":[1],"destinations":["hull"]`)
    expect answers(ann, run) == ["found 3: nobody"]
  })
}

test "the largest size is what the other groups leave of the 100,000 circuits" {
  with_server(() => {
    ann = planner("ann")
    for (spare, answer) in [
      (99_934, "found 46: york 1052 9"),
      (99_935, "unreachable null: york 1052 11"),
    ] {
      spare_group = "\{\"name\":\"spare\",\"circuits\":{spare},\"reserved\":0},"
      crowded = town.replace(`"groups":[`, `"groups":[` + spare_group)
      define(ann, "crowded", crowded)
      run = loaded_run(ann, "crowded", town_load)
      ask(ann, run, "tandem", `"target":0.01,` + leeds_and_york)
      expect answers(ann, run) == [answer]
    }
  })
}

test "a run that meets the target isn't unreachable, though the largest size misses it" {
  with_server(() => {
    ann = planner("ann")
    run = played_pair(ann, 143)
    expect calls_to(ann, run, "york", [0]) == (367, 0)
      and calls_to(ann, run, "leeds", [0]) == (458, 8)
    for target in ["0.02", "0.03", "0.01"] { ask(ann, run, "direct", `"target":` + target) }
    expect answers(ann, run)
      == ["found 22: leeds 458 8", "found 21: leeds 458 13", "unreachable null: leeds 458 10"]
  })
}

test "a run that meets the target isn't told to add circuits" {
  with_server(() => {
    ann = planner("ann")
    run = played_pair(ann, 124)
    ask(ann, run, "direct", `"target":0.02`)
    ask(ann, run, "tandem", `"target":0.01`)
    expect answers(ann, run) == ["found 26: leeds 472 9", "found 32: york 381 3"]
  })
}

test "a replay is sized from its own circuits, and not from its original's" {
  with_server(() => {
    ann = planner("ann")
    original = played_pair(ann, 143)
    for (changes, answer) in [
      (`{"circuits":{"direct":22}}`, "found 22: leeds 458 8"),
      (`{"circuits":{"direct":21}}`, "unreachable null: leeds 458 10"),
    ] {
      replay = replayed(ann, original, changes)
      ask(ann, replay, "direct", `"target":0.02`)
      expect answers(ann, replay) == [answer]
    }
  })
}

test "a planner who has 100 runs can size one, but has to delete one to replay it" {
  with_server(() => {
    ann = planner("ann")
    run = played_pair(ann, 143)
    others = List.filled_by(99, _ => new_run(ann))
    expect ann.post("{run}/replays", "\{}").status() == 409
    ask(ann, run, "direct", `"target":0.02`)
    expect answers(ann, run) == ["found 22: leeds 458 8"]

    expect ann.delete(others[0]).status() == 204
    expect ann.post("{run}/replays", "\{}").status() == 201
  })
}

// Leaves a search half done, on a disk that's slow from now on.
fn begin_search(client: TestClient, run: Str) {
  set_disk_fault(:slow(1s))
  ask(client, run, "tandem", `"target":0.01,` + leeds_and_york)
  wait(5s)
  expect client.get("{run}/sizings").text_at("sizings.0.status") == "searching"
}

test "a search that's killed halfway ends with the same answer" {
  with_server(() => {
    ann = planner("ann")
    run = played_town(ann)
    begin_search(ann, run)
    kill()
    set_disk_fault(:ok)
    start([])
    expect answers(ann, run) == ["found 46: york 1052 9"]
  })
}

test "deleting a run or its planner stops its searches, and the next one still ends" {
  with_server(() => {
    ann = planner("ann")
    (run, is_leaving) = (played_town(ann), each(false, true))
    begin_search(ann, run)
    expect ann.delete(if is_leaving { "/me" } else { run }).status() == 204
    expect ann.get("{run}/sizings").status() == if is_leaving { 401 } else { 404 }
    wait(2m)
    expect stored_rows("sizings").is_empty() and stored_rows("kit_jobs").is_empty()

    set_disk_fault(:ok)
    next_planner = if is_leaving { planner("bo") } else { ann }
    next_run = played_town(next_planner)
    ask(next_planner, next_run, "direct", `"target":0.02`)
    expect answers(next_planner, next_run) == ["found 40: hull 55 1"]
  })
}

test "a run can be sized while it's playing, and no load waits for a search" {
  with_server(() => {
    ann = planner("ann")
    define(ann, "town", town)
    (first, second) = (new_run(ann, "town"), new_run(ann, "town"))
    quiet_after = town_load.replace(`],"mean`, `,0,0,0,0,0,0],"mean`)
    set_disk_fault(:slow(1s))
    give_load(ann, first, quiet_after)
    ask(ann, first, "direct", `"target":0.02`)
    expect ann.get(first).text_at("run.status") == "playing"
    for _ in 0..3 { ask(ann, first, "direct", `"target":0.02`) }

    give_load(ann, second, town_load)
    await_finish(ann, second)
    expect ann.get("{first}/sizings").text_at("sizings.0.status") == "searching"
    set_disk_fault(:ok)
    expect answers(ann, first) == List<Text>.filled(4, "found 40: hull 55 1")
  })
}

test "whatever fails, a sizing is saved once, and ends with the same answer" {
  set_time_limit(2m)
  with_server(() => {
    ann = planner("ann")
    (run, retrying) = (played_town(ann), ann.with_header("idempotency-key", "sizing"))
    question = `{"group":"direct","target":0.02}`
    first = simulate(() => {
      reply = retrying.post("{run}/sizings", question)
      wait(1s)
      reply
    })

    if first.end is not :status(202) {
      expect retrying.post("{run}/sizings", question).status() == 202
    }

    expect answers(ann, run) == ["found 40: hull 55 1"]
  })
}
