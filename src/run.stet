// A run: one experiment on a copy of a network, from its first call to its last.
import error
import json { Json }
import ./network { Name }
import ./switch { Switch }

pub const hour_ms = 3_600_000
pub const max_hours = 744  // 31 days

// Simulated time is in milliseconds since the run began.
pub type EventTime = Int where 0 <= it < max_hours * hour_ms

// A run's traffic is either a seeded load, or else whatever events are posted to it.
pub data Run {
  network: Name,
  created_at: Moment,
  switch: Switch,
  clock_ms: EventTime = 0,
  load: Progress? = none,
  replay_of: Text? = none,  // the id of a run that may since have been deleted

  // This is set by the run's first traffic, unless that came in a release that only counted groups.
  counts_destinations: Bool = false,
}

// `hours` and `hours_played` leave out the warm-up, as the run's clock and counts do.
pub data Progress is Json {
  seed: Int,
  hours: Size,
  hours_played: Size = 0,
  warm_up_hours: Size = 0,
}

pub type Status = open | playing | finished

pub fn Run.status(self) -> Status {
  load = @load else return :open
  if load.hours_played < load.hours { :playing } else { :finished }
}

pub fn Run.hour(self) -> Int { @clock_ms / hour_ms }

// The hours before this one are over, and their figures are final.
pub fn Run.first_open_hour(self) -> Int {
  if @load is some(load) { load.hours_played } else { @hour() }
}

// An event from the past is refused, since the calls after it have already been routed.
pub fn Run.move_clock(edit self, to_ms: EventTime) {
  if to_ms < @clock_ms {
    fail error.conflict("the run's clock is already at {@clock_ms} ms", code: "out_of_order")
  }

  @clock_ms = to_ms
}

pub fn Run.begin_load(edit self, seed: Int, hours: Size, warm_up_hours: Size) {
  // A load starts at time 0, on a run that has had no calls and no other load.
  require @load is none and @switch.arrivals == 0 and @clock_ms == 0
  claim @load == Progress { seed, hours, hours_played: 0, warm_up_hours } and @counts_destinations

  @load = Progress { seed, hours, warm_up_hours }
  @counts_destinations = true
}

pub fn Run.has_played(self, hour: Size) -> Bool { @load is some(load) and hour < load.hours_played }

// Records the load's next hour, which left the switch like this.
pub fn Run.end_hour(edit self, hour: Size, take switch: Switch) {
  require @load is some(load) and hour == load.hours_played < load.hours

  if edit @load is some(load) { load.hours_played += 1 }
  @clock_ms = (hour + 1) * hour_ms - 1
  @switch = switch
}

// What clients are sent. It's a type of its own, so that a new stored field isn't sent by accident.
pub data RunView is Json { run: Summary, groups: List<GroupView> }

pub data Summary is Json {
  id: Text,
  network: Text,
  created_at: Moment,
  status: Status,
  load: Progress?,
  replay_of: Text?,
  clock_ms: Int,
  arrivals: Int,
  carried: Int,
  blocked: Int,
}

pub data GroupView is Json {
  name: Text,
  circuits: Int,
  reserved: Int,
  busy: Int,
  first_choice_offered: Int,
  first_choice_carried: Int,
  overflow_offered: Int,
  overflow_carried: Int,
  blocked: Int,
}

pub fn Run.summary(self, id: Str) -> Summary {
  claim result.arrivals == result.carried + result.blocked

  Summary {
    id,
    network: @network,
    created_at: @created_at,
    status: @status(),
    load: @load,
    replay_of: @replay_of,
    clock_ms: @clock_ms,
    arrivals: @switch.arrivals,
    carried: @switch.trunks.sum(trunk => trunk.counts.carried()),
    blocked: @switch.trunks.sum(trunk => Int(trunk.counts.blocked)),
  }
}

pub fn Run.view(self, id: Str) -> RunView {
  groups = @switch.trunks.map(trunk => GroupView {
    name: trunk.group.name,
    circuits: trunk.group.circuits,
    reserved: trunk.group.reserved,
    busy: trunk.busy,
    first_choice_offered: trunk.counts.first_choice_offered,
    first_choice_carried: trunk.counts.first_choice_carried,
    overflow_offered: trunk.counts.overflow_offered,
    overflow_carried: trunk.counts.overflow_carried,
    blocked: trunk.counts.blocked,
  })

  RunView { run: @summary(id), groups }
}
