// A network's last resort, through the whole server.
import json
import server/scenarios { TestClient, kill, start }
import ./network { Destination, Group, Network }
import ./scenes {
  arrival_of, destinations_of, hours_of, new_run, post_events, release_of, sign_up, with_server,
}

with scenarios

const county: Str = `{"groups":[`
  + `{"name":"direct","circuits":1,"reserved":0},`
  + `{"name":"tandem","circuits":1,"reserved":0},`
  + `{"name":"spare","circuits":3,"reserved":1}],"destinations":[`
  + `{"name":"york","first_choice":"direct","alternates":["tandem"]},`
  + `{"name":"hull","first_choice":"direct","alternates":[]}],"last_resort":"spare"}`

fn county_with(last_resort_json: Str) -> Text {
  county.replace(`"last_resort":"spare"`, `"last_resort":` + last_resort_json)
}

fn define(client: TestClient, name: Str, network: Str) {
  expect client.put("/networks/{name}", network).status() == 204
}

// Posts an arrival for each call and destination. Returns the group that carries it, or "blocked".
fn carriers(client: TestClient, run: Str, calls: [(Str, Str)]) -> List<Text> {
  reply = post_events(client, run, calls.map(((call, place)) => arrival_of(call, place)))
  var found = List<Text>()
  for i in 0..calls.size {
    outcome = reply.text_at("results.{i}.outcome")
    found.push(if outcome == "carried" { reply.text_at("results.{i}.group") } else { outcome })
  }

  found
}

fn carriers_of_six(client: TestClient, run: Str) -> List<Text> {
  calls = [("a", "york"), ("b", "york"), ("c", "york"), ("d", "hull"), ("e", "hull"), ("f", "york")]
  carriers(client, run, calls)
}

test "a last resort takes what the others refuse, as overflow, up to its reservation" {
  with_server(() => {
    ann = sign_up("ann")
    define(ann, "county", county)
    run = new_run(ann, "county")
    expect carriers_of_six(ann, run) == ["direct", "tandem", "spare", "spare", "blocked", "blocked"]
    expect post_events(ann, run, [release_of("c")]).json_at("results")
      == `[{"call":"c","outcome":"released","group":"spare"}]`
    expect carriers(ann, run, [("g", "hull")]) == ["spare"]

    expect hours_of(ann, run)[1..] == [
      "0,direct,1,0,7,1,0,0,1,2,0.285714", "0,tandem,1,0,0,0,3,1,1,0,", "0,spare,3,1,0,0,5,3,3,0,",
    ]
    expect destinations_of(ann, run)[1..] == ["0,york,4,1,2,1,0.250000", "0,hull,3,0,2,1,0.333333"]
  })
}

test "a network is shown as it was defined, and a bad last resort leaves it so" {
  with_server(() => {
    ann = sign_up("ann")
    define(ann, "county", county)
    expect ann.get("/networks/county").body == county
    kill()
    start([])
    expect ann.get("/networks/county").body == county

    for bad in [`"ring"`, `""`, "3", `["spare"]`] {
      for name in ["county", "new"] {
        reply = ann.put("/networks/{name}", county_with(bad))
        expect reply.status() == 400 and reply.text_at("field") == "last_resort"
      }
    }

    expect ann.get("/networks/county").body == county and ann.get("/networks/new").status() == 404
  })
}

test "a run keeps the last resort that it started with, or its lack of one" {
  without = county.replace(`,"last_resort":"spare"`, "")
  redefined = each(county_with("null"), copy without)
  with_server(() => {
    ann = sign_up("ann")
    define(ann, "county", county)
    earlier = new_run(ann, "county")
    define(ann, "county", redefined)
    expect ann.get("/networks/county").body == without
    later = new_run(ann, "county")
    expect carriers_of_six(ann, earlier)
      == ["direct", "tandem", "spare", "spare", "blocked", "blocked"]

    define(ann, "county", county)
    expect carriers_of_six(ann, later)
      == ["direct", "tandem", "blocked", "blocked", "blocked", "blocked"]
  })
}

test "a last resort isn't one of a destination's 20 alternates" {
  empty = List.filled_by(21, i => Group { name: "g{i}", circuits: 0, reserved: 0 })
  alternates = empty[1..].map(group => group.name)
  network = Network {
    groups: empty + [Group { name: "spare", circuits: 1, reserved: 0 }],
    destinations: [Destination { name: "york", first_choice: "g0", alternates }],
    last_resort: "spare",
  }

  with_server(() => {
    ann = sign_up("ann")
    define(ann, "long", json.encode(network))
    expect carriers(ann, new_run(ann, "long"), [("a", "york"), ("b", "york")])
      == ["spare", "blocked"]
  })
}

test "a destination that lists the last resort tries it once, where it's listed" {
  with_server(() => {
    ann = sign_up("ann")
    define(
      ann,
      "listed",
      `{"groups":[`
        + `{"name":"direct","circuits":1,"reserved":0},`
        + `{"name":"tandem","circuits":1,"reserved":0},`
        + `{"name":"spare","circuits":2,"reserved":1}],"destinations":[`
        + `{"name":"york","first_choice":"direct","alternates":["spare","tandem"]},`
        + `{"name":"leeds","first_choice":"spare"}],"last_resort":"spare"}`,
    )
    run = new_run(ann, "listed")
    expect carriers(ann, run, ["a", "b", "c", "d"].map(call => (call, "york")))
      == ["direct", "spare", "tandem", "blocked"]

    // Its own first-choice calls still get its reserved circuit.
    expect carriers(ann, run, [("e", "leeds"), ("f", "leeds")]) == ["spare", "blocked"]
    expect hours_of(ann, run)[3] == "0,spare,2,1,2,1,3,1,2,1,0.500000"
  })
}
