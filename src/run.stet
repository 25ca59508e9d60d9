// A run: one experiment on a copy of a network, from its first call to its last.
import json { Json }
import ./network { Name }
import ./switch { Switch }

pub data Run { network: Name, created_at: Moment, switch: Switch }

// What clients are sent. It's a type of its own, so that a new stored field isn't sent by accident.
pub data RunView is Json { run: Summary, groups: List<GroupView> }

pub data Summary is Json {
  id: Text,
  network: Text,
  created_at: Moment,
  arrivals: Int,
  carried: Int,
  blocked: Int,
}

pub data GroupView is Json {
  name: Text,
  circuits: Int,
  reserved: Int,
  busy: Int,
  first_choice_offered: Int,
  first_choice_carried: Int,
  overflow_offered: Int,
  overflow_carried: Int,
  blocked: Int,
}

pub fn Run.summary(self, id: Str) -> Summary {
  claim result.arrivals == result.carried + result.blocked

  Summary {
    id,
    network: @network,
    created_at: @created_at,
    arrivals: @switch.arrivals,
    carried: @switch.trunks.sum(trunk => trunk.counts.carried()),
    blocked: @switch.trunks.sum(trunk => Int(trunk.counts.blocked)),
  }
}

pub fn Run.view(self, id: Str) -> RunView {
  groups = @switch.trunks.map(trunk => GroupView {
    name: trunk.group.name,
    circuits: trunk.group.circuits,
    reserved: trunk.group.reserved,
    busy: trunk.busy,
    first_choice_offered: trunk.counts.first_choice_offered,
    first_choice_carried: trunk.counts.first_choice_carried,
    overflow_offered: trunk.counts.overflow_offered,
    overflow_carried: trunk.counts.overflow_carried,
    blocked: trunk.counts.blocked,
  })

  RunView { run: @summary(id), groups }
}
