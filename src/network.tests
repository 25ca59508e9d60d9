fn group(name: Str, circuits: Circuits = 10) -> Group { Group { name, circuits, reserved: 0 } }

fn to_york(first_choice: Str, alternates: List<Name>) -> Network {
  Network {
    groups: [group("a"), group("b"), group("c")],
    destinations: [Destination { name: "york", first_choice, alternates }],
  }
}

// Returns the field that the network is refused for.
fn fault_in(network: Network) -> Text? {
  network.check() catch e { return error.field_of(e) }
  none
}

test "a route keeps the declared order" {
  expect to_york("b", ["c", "a"]).routes()["york"].groups == [1, 2, 0]
  expect to_york("c", []).routes()["york"].groups == [2]
}

test "each destination gets its own route" {
  york = to_york("b", ["c"])
  leeds = Destination { name: "leeds", first_choice: "c", alternates: ["a", "b"] }
  routes = Network { ..york, destinations: york.destinations + [leeds] }.routes()
  expect routes.map((name, route) => "{name} {route.groups}") == ["york [1, 2]", "leeds [2, 0, 1]"]
}

test "a route can't repeat a group, or name one that's missing" {
  expect fault_in(to_york("a", ["b", "c"])) is none
  expect fault_in(to_york("a", ["b", each("a", "b", "d")])) == "destinations[0]"
  expect fault_in(to_york("d", [])) == "destinations[0]"
}

test "a last resort ends each route that doesn't list it, and keeps its place in the others" {
  routes = ["a", "b", "c"].map(name => {
    Network { ..to_york("b", ["c"]), last_resort: name }.routes()["york"].groups
  })

  expect routes == [[1, 2, 0], [1, 2], [1, 2]]
  expect Network { ..to_york("b", []), last_resort: "a" }.routes()["york"].groups == [1, 0]
  expect Network { ..to_york("b", ["c", "a"]), last_resort: "c" }.routes()["york"].groups
    == [1, 2, 0]
}

test "a last resort has to be one of the groups, and excuses no repeat" {
  expect fault_in(Network { ..to_york("a", ["b"]), last_resort: each("a", "b", "c") }) is none
  expect fault_in(Network { ..to_york("a", []), last_resort: each("d", "A", "york") })
    == "last_resort"
  expect fault_in(Network { ..to_york("a", ["d"]), last_resort: "d" }) == "last_resort"
  expect fault_in(Network { ..to_york("a", ["b", "b"]), last_resort: "b" }) == "destinations[0]"
}

test "names are unique" {
  york = to_york("a", [])
  expect fault_in(Network { ..york, groups: [group("a"), group("a")] }) == "groups[1].name"
  twice = Network { ..york, destinations: york.destinations + york.destinations }
  expect fault_in(twice) == "destinations[1].name"
}

test "a network has at most 100,000 circuits" {
  york = to_york("a", [])
  expect fault_in(Network { ..york, groups: [group("a", 99_999), group("b", 1)] }) is none
  expect fault_in(Network { ..york, groups: [group("a", 99_999), group("b", 2)] }) == "groups"
}
