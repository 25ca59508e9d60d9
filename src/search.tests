// Returns how a search ends, and how many sizes it tried.
fn searched(
  smallest: Circuits,
  run_size: Circuits,
  largest: Circuits,
  meets: fn(Int) -> Bool,
) -> (Step, Int) {
  var search = Search(smallest, largest), trials = 0
  while search.next() is :try_size(circuits) {
    search.record(Trial { circuits, meets_target: meets(circuits), worst: none }, run_size)
    trials += 1
  }

  (search.next(), trials)
}

// What earlier releases found, which took no notice of the run's size.
fn found_before(smallest: Int, largest: Int, meets: [Bool]) -> Int? {
  if not meets[largest] { return none }

  var low = smallest, high = largest
  while low < high {
    middle = (low + high) / 2
    if meets[middle] { high = middle } else { low = middle + 1 }
  }

  high
}

test "a search ends just above a miss, however unevenly sizes meet the target" (meets: [Bool; 9]) {
  (smallest, largest) = (each(0, 3), each(3, 4, 8))
  for run_size in smallest..=largest {
    found: Int? = match searched(smallest, run_size, largest, size => meets[size]).0 {
      :found(Trial { circuits, .. }) => {
        expect meets[circuits] and smallest <= circuits <= largest
        expect circuits == smallest or not meets[circuits - 1]
        circuits
      }
      :unreachable(trial) => {
        expect trial.circuits == largest and not meets[largest]
        none
      }
      :try_size(_) => panic("it has ended")
    }

    // It never asks for more than a run that meets the target has. No other answer has changed.
    before = found_before(smallest, largest, meets)
    if meets[run_size] { expect found is some(size) and size <= run_size }
    if not meets[run_size] or (before is some(size) and size <= run_size) { expect found == before }
  }
}

test "the widest search takes at most 18 trials, and one more if the run's size is too small" (
  needed: Circuits,
  run_size: Circuits,
) {
  (end, trials) = searched(0, run_size, 100_000, size => size >= needed)
  expect end is :found(trial) and trial.circuits == needed
  expect trials <= if needed <= run_size { 18 } else { 19 }
}

test "a search that starts again from the run's size takes at most 36 trials" (
  needed: Circuits,
  run_size: Circuits,
  needed_again: Circuits,
) {
  (_, trials) =
    searched(0, run_size, 100_000, size => needed <= size <= run_size or size >= needed_again)
  expect trials <= 36
}
