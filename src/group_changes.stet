// Other circuits or reservations for a run's groups, as a replay or a sizing's trial has.
import error
import json { Json }
import ./errors { invalid }
import ./network { Circuits, Group, max_circuits }

// Both are by group name. `applied_to` tests their ranges, so that bad circuits are always named
// first.
pub data Changes is Json { circuits: Map<Text, Int> = Map(), reserved: Map<Text, Int> = Map() }

// Fails with a 400 that names the field at fault, unless the changed groups could be a network's.
pub fn Changes.applied_to(self, groups: [Group]) -> List<Group> {
  claim if succeeds { differ_only_by(self, groups, result) }
  claim if succeeds { result.sum(group => Int(group.circuits)) <= 100_000 }

  check_names("circuits", @circuits.keys(), groups)
  sizes = groups.map(group => {
    Circuits.of(@circuits.get(group.name) else group.circuits) else fail bad_circuits()
  })

  if sizes.sum(size => Int(size)) > max_circuits { fail bad_circuits() }

  // Clients are told of a reservation's faults in this order, whichever groups have them: one
  // that's out of range, then an unknown group, and then one that's more than its group's circuits.
  // So each kind is looked for among all of them before the next.
  check_ranges(@reserved)
  check_names("reserved", @reserved.keys(), groups)

  var changed = List<Group>()
  for i, group in groups {
    reserved = @reserved.get(group.name) else group.reserved
    if reserved > sizes[i] {
      fail invalid("reserved", "can't be more than a group's circuits")
    }

    changed.push(Group { ..group, circuits: sizes[i], reserved })
  }

  changed
}

fn check_ranges(reservations: Map<Text, Int>) {
  for name, reserved in reservations {
    if Circuits.of(reserved) is none {
      fail invalid("reserved.{name}", "must be 0 to {max_circuits}")
    }
  }
}

fn check_names(field: Str, names: [Text], groups: [Group]) {
  if names.any(name => not groups.any(group => group.name == name)) {
    fail invalid(field, "names a group that the network lacks")
  }
}

fn bad_circuits() -> error.Error {
  invalid("circuits", "can't be negative, or come to more than {max_circuits} in all")
}

// ## The terms of the claims

// Nothing changes but the circuits and reservations that were named.
pub spec fn differ_only_by(changes: Changes, groups: [Group], changed: [Group]) -> Bool {
  changed.size == groups.size and every i, group in groups {
    changed[i].name == group.name
      and changed[i].circuits == (changes.circuits.get(group.name) else group.circuits)
      and changed[i].reserved == (changes.reserved.get(group.name) else group.reserved)
  }
}
