// A network as a planner defines it: trunk groups, and the groups that serve each destination.
import error
import json { Json }
import ./errors { invalid }

pub const max_circuits = 100_000

pub type Name = Text where not it.is_blank() and it.size <= 64, "must have 1 to 64 bytes"
pub type Circuits = Int where 0 <= it <= max_circuits

pub data Group is Json { name: Name, circuits: Circuits, reserved: Circuits }
  where reserved <= circuits, "can't reserve more circuits than it has"

type Alternates = List<Name> where it.size <= 20, "must have at most 20 groups"
pub data Destination is Json { name: Name, first_choice: Name, alternates: Alternates = [] }

type Groups = List<Group> where 1 <= it.size <= 200, "must have 1 to 200 groups"
type Destinations = List<Destination> where 1 <= it.size <= 1_000, "must have 1 to 1000 entries"
pub data Network is Json { groups: Groups, destinations: Destinations, last_resort: Name? = none }

// The groups that a call tries, as positions in its network's list. The first choice comes first,
// and the rest are overflow. To the switch, a last resort is just one more alternate.
pub data Route { groups: List<Size> }
  where groups.size >= 1 and every i in 0..groups.size {
    every earlier in 0..i { groups[earlier] != groups[i] }
  }

// Fails with a 400 that names the field at fault, unless calls can be routed over this network.
pub fn Network.check(self) {
  claim if succeeds and @last_resort is some(name) { @groups.any(group => group.name == name) }

  for i, group in @groups {
    if @position_of(group.name) != i { fail invalid("groups[{i}].name", "is used twice") }
  }

  if @groups.sum(group => Int(group.circuits)) > max_circuits {
    fail invalid("groups", "must have at most {max_circuits} circuits in all")
  }

  if @last_resort is some(name) and @position_of(name) is none {
    fail invalid("last_resort", "isn't one of the network's groups")
  }

  _ = @routes()
}

// Returns each destination's route, by its name.
pub fn Network.routes(self) -> Map<Text, Route> {
  claim if succeeds { @is_routed_by(result) }

  // The harm to avoid: a destination showing losses because it missed the last resort.
  claim if succeeds and @last_resort is some(name) {
    every _, route in result { route.groups.any(at => @groups.get(at)?.name == name) }
  }

  var routes = Map<Text, Route>()
  for i, destination in @destinations {
    if routes.has(destination.name) { fail invalid("destinations[{i}].name", "is used twice") }
    routes[destination.name] = @route_to(destination) catch e {
      fail error.with_field(e, "destinations[{i}]")
    }
  }

  routes
}

fn Network.route_to(self, destination: Destination) -> Route {
  claim if succeeds { @is_route_to(destination, result) }

  // The harm to avoid: the last resort cutting in ahead of a group that the destination lists.
  claim if succeeds {
    every at in result.groups[..result.groups.size - 1] { destination.lists(@groups[at].name) }
  }

  var groups: List<Size> = [@known_position(destination.first_choice)]
  for name in destination.alternates {
    position = @known_position(name)
    if groups.has(position) { fail error.bad_request("lists a group twice") }
    groups.push(position)
  }

  // No call tries a group twice, so a last resort that's already listed stays where it is.
  if @last_resort is some(name) { groups.push_unique(@known_position(name)) }

  Route { groups }
}

fn Network.known_position(self, group_name: Str) -> Size {
  @position_of(group_name) else fail error.bad_request("lists a group that the network lacks")
}

fn Network.position_of(self, group_name: Str) -> Size? {
  @groups.find_where(group => group.name == group_name)
}

// ## The terms of the claims

// Each destination has its own route, and no other name has one.
pub spec fn Network.is_routed_by(self, routes: Map<Text, Route>) -> Bool {
  every destination in @destinations {
    routes.get(destination.name) is some(route) and @is_route_to(destination, route)
  } and every name, _ in routes { @destinations.any(destination => destination.name == name) }
}

// A route is the first choice and then the alternates, in their declared order. After those comes
// the last resort, unless there's none or it's one of them.
spec fn Network.is_route_to(self, destination: Destination, route: Route) -> Bool {
  declared = 1 + destination.alternates.size
  ends_rightly = if @last_resort is some(name) and not destination.lists(name) {
    route.groups.size == declared + 1 and @groups.get(route.groups[declared])?.name == name
  } else {
    route.groups.size == declared
  }

  ends_rightly
    and @groups.get(route.groups[0])?.name == destination.first_choice
    and every i in 0..destination.alternates.size {
      @groups.get(route.groups[i + 1])?.name == destination.alternates[i]
    }
}

spec fn Destination.lists(self, group_name: Str) -> Bool {
  @first_choice == group_name or @alternates.any(alternate => alternate == group_name)
}
