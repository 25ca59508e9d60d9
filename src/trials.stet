// Carries out sizings in the background. Each size that's tried is a saved job, so a restart loses
// one trial at most, and a long search takes turns with the others.
import json { Json }
import server/http
import server/jobs
import server/private_rows { Private }
import server/saved_state { Operator, Tx }
import ./access { Viewer }
import ./group_changes { Changes }
import ./network { Group }
import ./playing { Inputs }
import ./search { Search, Trial }
import ./simulation { Simulation }
import ./sizing { Question, Sizing }
import ./state { SizingKey, State, database }
import ./tally { Tally }

pub fn run_in_background(edit router: http.Router<Text>) {
  database.background(edit router, operator => {
    Trials {}.run(
      database,
      :exact,
      job => try_next_size(access.viewer_for_job(operator, job.value.planner), job.value),
      (state, tx, job, trial) => {
        tx.act_for(operator, job.planner)
        if trial is some(made) { record(edit state, edit tx, job, made) }
      },
      playing.job_options(max_concurrent: 3),
    )
  })
}

data NextTrial { planner: Text, run: Text, sizing: Text }
NextTrial is Json { is_saved = true }

fn NextTrial.key(self) -> SizingKey { (@planner, @run, @sizing) }

// This isn't the loads' queue, so that no load waits for a search.
data Trials {}

Trials is jobs.Queue {
  name = "trials"
  Value = NextTrial
}

// Saves a sizing, along with the job for its next trial if it needs one.
pub fn save(edit state: State, edit tx: Tx, run: Str, id: Str, sizing: Sizing) {
  job = NextTrial { planner: tx.user_id, run, sizing: id }
  state.sizings.put(job.key(), Private(job.planner, sizing))
  if sizing.search.next() is :try_size(_) { Trials {}.add(edit tx, job.planner, job) }
}

fn record(edit state: State, edit tx: Tx, job: NextTrial, trial: Trial) {
  // The search is told the size that the group has in this run.
  claim before Search.record(_, _, run_size) {
    access.writer_for(old tx).read((old state).runs.row((old tx.user_id, job.run))) is some(run)
      and access.writer_for(old tx).read((old state).sizings.row(job.key())) is some(sizing)
      and run.switch.groups().first_where(it => it.name == sizing.question.group)?.circuits
        == run_size
  }

  // Its run may have been deleted since the trial ended.
  viewer = access.writer_for(tx)
  var sizing = viewer.read(state.sizings.get(job.key())) else return
  groups = viewer.open(state.runs.get(viewer.key(job.run))).switch.groups()
  sized = groups.first_where(group => group.name == sizing.question.group)
    else panic("a run keeps its groups")
  sizing.search.record(trial, sized.circuits)
  save(edit state, edit tx, job.run, job.sizing, sizing)
}

// Returns none if the run has been deleted.
fn try_next_size(viewer: Viewer, job: NextTrial) -> Trial? {
  // The trial plays the run's own load and routes, on its groups with just this one resized.
  claim before play_trial(played, groups, asked, _) {
    last playing.inputs_of(_, _, job.run) returned some(inputs)
      and last Search.next(_) returned :try_size(circuits)
      and identical(played, inputs)
      and is_resized(inputs.run.switch.groups(), groups, asked.group, circuits)
  }

  // Its verdict is for that size, and on the calls that were played.
  claim before Question.verdict(_, judged_size, _, judged) {
    last Search.next(_) returned :try_size(circuits)
      and last play_trial(_, _, _, _) returned some(tallies)
      and judged_size == circuits
      and judged == tallies
  }

  Sizing { question, search } = try viewer.read(database.state().sizings.get(job.key()))
  inputs = try playing.inputs_of(database.state(), viewer, job.run)
  :try_size(circuits) = search.next() else return none

  resized = Changes { circuits: Map.of_pairs([(copy question.group, Int(circuits))]) }
  groups = resized.applied_to(inputs.run.switch.groups())
  tallies = try play_trial(inputs, groups, question, () => database.state().sizings.has(job.key()))
  question.verdict(circuits, inputs.destinations, tallies)
}

// Plays the run's load on these groups, and returns each destination's calls in the hours that are
// judged. Returns none if it's no longer wanted.
fn play_trial(
  inputs: Inputs,
  groups: [Group],
  question: Question,
  is_wanted: fn() -> Bool,
) -> List<Tally>? {
  claim before Simulation.after_hour(simulation, load, routings, _) {
    load == inputs.load and routings == inputs.routings and simulation.switch.groups() == groups
  }

  Inputs { load, destinations, routings, .. } = inputs
  hours = question.hours else List.filled_by(load.hours(), hour => hour)
  last_hour = hours.max() else panic("a sizing judges at least one hour")

  var simulation = Simulation(groups, destinations.size)
  var judged = List.filled(destinations.size, Tally {})
  for hour in 0..load.warm_up_hours + last_hour + 1 {
    if not is_wanted() { return none }

    earlier = copy simulation.tallies
    simulation = playing.play_hour(simulation, load, routings, hour)
    if hours.has(hour - load.warm_up_hours) {
      for i, tally in simulation.tallies { judged[i].add(tally.since(earlier[i])) }
    }
  }

  judged
}

// ## The terms of the claims

spec fn is_resized(groups: [Group], resized: [Group], name: Str, circuits: Int) -> Bool {
  resized.size == groups.size and every i, group in groups {
    resized[i].name == group.name
      and resized[i].reserved == group.reserved
      and resized[i].circuits == if group.name == name { circuits } else { group.circuits }
  }
}
