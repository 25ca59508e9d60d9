// Plays a seeded load through a switch, an hour at a time.
import ./load { Load }
import ./network { Group, Route }
import ./run { hour_ms }
import ./switch { Switch }

// A call in progress, and the position of the group that carries it.
data Held { ends_ms: Int, group: Size }

pub type Simulation { pub readonly switch: Switch, held: Heap<Held> = Heap() }

pub fn Simulation.new(groups: [Group]) -> Simulation { Simulation { switch: Switch(groups) } }

// Returns the simulation as it is in the last millisecond of `hour`, which has to be its next one.
// `routes` has a route for each of the load's demands.
pub fn Simulation.after_hour(take self, load: Load, routes: [Route], hour: Size) -> Simulation {
  for arrival in load.arrivals_in(hour) {
    @release_through(arrival.at_ms)
    if @switch.offer(routes[arrival.demand]) is some(group) {
      @held.push(Held { ends_ms: arrival.ends_ms, group }, ends_sooner)
    }
  }

  @release_through((hour + 1) * hour_ms - 1)
  self
}

fn Simulation.release_through(edit self, now_ms: Int) {
  while @held.peek() is some(next) and next.ends_ms <= now_ms {
    @switch.release(next.group)
    @held.pop(ends_sooner)
  }
}

fn ends_sooner(a: Held, b: Held) -> Bool { a.ends_ms < b.ends_ms }
