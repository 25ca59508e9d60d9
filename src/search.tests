// Returns how a search ends, and how many sizes it tried.
fn searched(smallest: Circuits, largest: Circuits, meets: fn(Int) -> Bool) -> (Step, Int) {
  var search = Search(smallest, largest), trials = 0
  while search.next() is :try_size(circuits) {
    search.record(Trial { circuits, meets_target: meets(circuits), worst: none })
    trials += 1
  }

  (search.next(), trials)
}

test "a search ends just above a miss, however unevenly sizes meet the target" (meets: [Bool; 9]) {
  (smallest, largest) = (each(0, 3), each(3, 4, 8))
  match searched(smallest, largest, size => meets[size]).0 {
    :found(Trial { circuits, .. }) => {
      expect meets[largest] and meets[circuits] and smallest <= circuits <= largest
      expect circuits == smallest or not meets[circuits - 1]
    }
    :unreachable(trial) => expect trial.circuits == largest and not meets[largest]
    :try_size(_) => expect false
  }
}

test "the widest search takes at most 18 trials" (needed: Circuits) {
  (end, trials) = searched(0, 100_000, size => size >= needed)
  expect end is :found(trial) and trial.circuits == needed and trials <= 18
}
