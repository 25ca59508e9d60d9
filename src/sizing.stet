// A sizing: a planner's question about one group of a seeded run, and the search for its answer.
import json { Json }
import ./errors { invalid }
import ./network { Circuits, Group, Name, max_circuits }
import ./search { Search, Trial }
import ./tally { Tally }
import ./target { Blocking, Target, is_at_most, worst_of }

// A list that's none stands for all of the run's counted hours, or all of its destinations.
pub data Question { group: Name, target: Target, hours: List<Int>?, destinations: List<Name>? }

pub data Sizing { question: Question, search: Search }

// Fails with a 400 that names the field at fault, unless the question fits a run with these groups,
// counted hours and destinations.
pub fn Sizing.new(
  question: Question,
  groups: [Group],
  hours: Size,
  destinations: [Text],
) -> Sizing {
  // Sizes go from the group's reservation up to what the other groups leave of the 100,000.
  claim if succeeds {
    identical(result.question, question)
      and groups.first_where(group => group.name == question.group) is some(sized)
      and result.search.smallest == sized.reserved
      and result.search.largest - sized.circuits + groups.sum(group => Int(group.circuits))
        == 100_000
  }

  sized = groups.first_where(group => group.name == question.group)
    else fail invalid("group", "isn't in the network")
  if question.hours is some(listed) { check_list("hours", listed, hour => 0 <= hour < hours) }
  if question.destinations is some(listed) {
    check_list("destinations", listed, name => destinations.has(name))
  }

  spare = max_circuits - groups.sum(group => Int(group.circuits))
  Sizing { question, search: Search(sized.reserved, sized.circuits + spare) }
}

fn check_list<T: Key + Copy>(field: Str, listed: [T], is_known: fn(T) -> Bool) {
  if listed.is_empty() { fail invalid(field, "can't be empty") }

  var seen = Set<T>()
  for i, item in listed {
    if not is_known(item) { fail invalid("{field}[{i}]", "isn't one of the run's") }
    if seen.has(item) { fail invalid("{field}[{i}]", "is listed twice") }
    seen.add(item)
  }
}

// Returns how the run went with this many circuits. `tallies` has each destination's calls in the
// hours that are judged.
pub fn Question.verdict(self, circuits: Circuits, destinations: [Text], tallies: [Tally]) -> Trial {
  require tallies.size == destinations.size
  claim result.circuits == circuits

  // The size meets the target just if the worst destination does, or there's none.
  claim result.meets_target
    == if result.worst is some(worst) {
      worst.blocked <= @target.allowance(worst.offered)
    } else {
      true
    }

  // That's one of the judged destinations, with its own figures.
  claim if result.worst is some(worst) {
    any i in 0..destinations.size {
      @judges(destinations[i]) and shows(worst, destinations[i], tallies[i])
    }
  }

  // The harm to avoid: a small destination's losses being hidden by the others' calls.
  claim every i, destination in destinations {
    if @judges(destination) and tallies[i].offered() > 0 {
      result.worst is some(worst) and is_at_most(tallies[i].blocked, tallies[i].offered(), worst)
    }
  }

  var judged = List<Blocking>()
  for i, destination in destinations {
    invariant every done in 0..i {
      if @judges(destinations[done]) {
        any it in judged { shows(it, destinations[done], tallies[done]) }
      }
    }

    if @judges(destination) {
      judged.push(Blocking {
        destination,
        offered: tallies[i].offered(),
        blocked: tallies[i].blocked,
      })
    }
  }

  worst = worst_of(judged)
  meets_target = if worst is some(it) { it.blocked <= @target.allowance(it.offered) } else { true }
  Trial { circuits, meets_target, worst }
}

fn Question.judges(self, destination: Str) -> Bool {
  listed = @destinations else return true
  listed.any(name => name == destination)
}

type Status = searching | found | unreachable

// What clients are sent.
pub data SizingView {
  id: Text,
  group: Text,
  target: json.Number,
  hours: List<Int>?,
  destinations: List<Name>?,
  status: Status,
  circuits: Int?,
  worst: Blocking?,
}

pub SizingView is Json { writes_null = true }

pub fn Sizing.view(self, id: Str) -> SizingView {
  // A size is shown just when the search has found it.
  claim result.circuits
    == if @search.next() is :found(trial) { some(Int(trial.circuits)) } else { none }

  (status, circuits, worst): (Status, Int?, Blocking?) = match @search.next() {
    :try_size(_) => (:searching, none, none)
    :found(trial) => (:found, trial.circuits, trial.worst)
    :unreachable(trial) => (:unreachable, none, trial.worst)
  }

  Question { group, target, hours, destinations } = @question
  SizingView {
    id,
    group,
    target: json.Number.of(target.written) else panic("it was sent as a JSON number"),
    hours,
    destinations,
    status,
    circuits,
    worst,
  }
}

// ## The terms of the claims

spec fn shows(blocking: Blocking, destination: Str, tally: Tally) -> Bool {
  blocking.destination == destination
    and blocking.offered == tally.offered()
    and blocking.blocked == tally.blocked
}
