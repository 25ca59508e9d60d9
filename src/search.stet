// The search for a group's size. It tries the largest, and then halves the gap between a size that
// misses the target and one that meets it. That ends on two neighbors even where blocking doesn't
// always fall as circuits are added. If it would end above the size that the run has, it tries that
// size too, and if that meets the target, it halves the sizes below it instead.
//
// The same question has to get the same answer, so don't change which sizes are tried.
import server/store
import ./network { Circuits }
import ./target { Blocking }

// How the run went with this many circuits in the group.
pub data Trial { circuits: Circuits, meets_target: Bool, worst: Blocking? }

pub type Search {
  pub readonly smallest: Circuits,
  pub readonly largest: Circuits,

  // The two ends of the gap. `met` is the smallest size that has met the target, and `missed` is
  // the largest below it that has missed. A miss above `met` is forgotten.
  pub readonly missed: Trial? = none,
  pub readonly met: Trial? = none,

  // The run's own size, while that's the next to try.
  pub readonly second_chance: Circuits? = none,
}
  claim @smallest <= @largest
  claim if @met is some(met) { met.meets_target and @smallest <= met.circuits <= @largest }
  claim if @missed is some(missed) {
    not missed.meets_target
      and if @met is some(met) {
        @smallest <= missed.circuits < met.circuits
      } else {
        missed.circuits == @largest
      }
  }
  claim if @second_chance is some(size) {
    @missed is some(missed)
      and @smallest <= size < missed.circuits
      and if @met is some(met) { met.circuits == missed.circuits + 1 }
  }

pub Search is store.Row

pub type Step = try_size(Circuits) | found(Trial) | unreachable(Trial)

pub fn Search.new(smallest: Circuits, largest: Circuits) -> Search {
  require smallest <= largest
  claim result.smallest == smallest and result.largest == largest
  claim result.missed is none and result.met is none and result.second_chance is none

  Search { smallest, largest }
}

pub fn Search.next(self) -> Step {
  claim match result {
    :try_size(circuits) => @smallest <= circuits <= @largest

    // It met the target, and one fewer missed it or is too few.
    :found(trial) => trial == @met
      and trial.meets_target
      and (trial.circuits == @smallest
        or (@missed is some(fewer)
          and fewer.circuits == trial.circuits - 1
          and not fewer.meets_target))
    :unreachable(trial) =>
      trial == @missed and trial.circuits == @largest and not trial.meets_target
  }

  if @second_chance is some(size) { return :try_size(size) }

  met = @met
    else return if @missed is some(largest) { :unreachable(largest) } else { :try_size(@largest) }
  lowest = if @missed is some(missed) { missed.circuits + 1 } else { Int(@smallest) }
  if lowest == met.circuits { :found(met) } else { :try_size((lowest + met.circuits) / 2) }
}

// `run_size` is the group's size in the run that's being sized.
pub fn Search.record(edit self, trial: Trial, run_size: Circuits) {
  require @next() == :try_size(trial.circuits)
  require @smallest <= run_size <= @largest

  // The harm to avoid: asking for more circuits, or giving up, when the run's own would do.
  claim if @ends_above(run_size) {
    (trial.circuits == run_size and not trial.meets_target) or @missed?.circuits == run_size
  }

  // It only knows what its trials have shown.
  claim @smallest == old @smallest and @largest == old @largest
  claim @met == if trial.meets_target { some(trial) } else { old @met }
  claim @missed
    == if old @second_chance is none {
      if trial.meets_target { old @missed } else { some(trial) }
    } else {
      if trial.meets_target { none } else { old @missed }
    }

  // Each trial after the first settles at least half of the sizes that were in doubt, apart from
  // the second chance. That ends the search or leaves it below the run's size, where it gets no
  // other.
  claim if old @met is not none and old @second_chance is none {
    2 * @sizes_in_doubt() <= (old self).sizes_in_doubt()
  }

  claim if @second_chance is some(size) { size == run_size }
  claim if old @second_chance == run_size and not trial.meets_target { @next() is not :try_size(_) }
  claim if @met is some(met) and met.circuits <= run_size { @second_chance is none }

  @narrow(trial)

  // Before it settles for more circuits than the run has, it tries the run's own size, once.
  has_ended = @next() is not :try_size(_)
  skipped_run_size = @missed is some(missed) and missed.circuits > run_size
  if has_ended and skipped_run_size and trial.circuits != run_size { @second_chance = run_size }
}

// Moves the ends of the gap to fit the trial that was due. Only a second chance is below the gap.
fn Search.narrow(edit self, trial: Trial) {
  proved require @next() == :try_size(trial.circuits)

  @second_chance = none
  is_below_gap = @missed is some(missed) and trial.circuits < missed.circuits
  if trial.meets_target {
    if is_below_gap { @missed = none }
    @met = trial
  } else if not is_below_gap {
    @missed = trial
  }
}

// ## The terms of the claims

spec fn Search.ends_above(self, size: Int) -> Bool {
  match @next() {
    :try_size(_) => false
    :found(trial) => trial.circuits > size
    :unreachable(_) => true
  }
}

spec fn Search.sizes_in_doubt(self) -> Int {
  met = @met else return @largest + 1 - @smallest
  met.circuits - if @missed is some(missed) { missed.circuits + 1 } else { @smallest }
}
