// The evenings of one visit to the page, and the runs of each. An evening is a seed, which gives
// its luck. A run is one playing of an evening, and a Festival is how a run stands at some moment.
import ./festival { Festival }
import ./runs { Run, RunId }
import ./setup { Setup }

const runs_kept = 20

// `runs` counts all that have begun, whether or not they finished.
data Evening { seed: Int, runs: Int }

// `run` is the one that's being shown, and `earlier` is the one that it's set beside. `logbook` has
// the last few that finished, newest first.
pub type Visit {
  pub readonly run: RunId,
  pub readonly earlier: Run? = none,
  pub readonly logbook: List<Run> = [],
  evenings: List<Evening>,
  is_run_changed: Bool = false,
  // Every run that has finished, newest first. Only claims can read it.
  finished: ProofOnly<List<Run>> = proof_only([]),
}
  claim @logbook.size == min(@finished.size, 20)
  claim every i, run in @logbook { run == @finished[i] }
  // A finished run never changes.
  claim every method {
    @finished == old @finished or (@finished.size > 0 and @finished[1..] == old @finished)
  }
  // The logbook never forgets a run that "Run it again" would have to compare with.
  claim @is_remembered(@run.evening_number)
  claim every run in @finished { @has_begun(run.id) }
  claim @has_begun(@run)
  // An evening keeps its seed, and so its luck. No number is ever given out twice.
  claim every method {
    every i, evening in old @evenings {
      i < @evenings.size and @evenings[i].seed == evening.seed and @evenings[i].runs >= evening.runs
    }
  }

spec fn Visit.has_begun(self, run: RunId) -> Bool {
  1 <= run.evening_number <= @evenings.size and run.number <= @evenings[run.evening_number - 1].runs
}

spec fn Visit.is_remembered(self, evening_number: Int) -> Bool {
  @logbook.any(run => run.id.evening_number == evening_number)
    or not @finished.any(run => run.id.evening_number == evening_number)
}

// A visit opens on the first run of an evening with this seed.
pub fn Visit.new(seed: Int) -> Visit {
  Visit { run: RunId { evening_number: 1, number: 1 }, evenings: [Evening { seed, runs: 1 }] }
}

pub fn Visit.begin_evening(edit self, seed: Int, setup: Setup) -> Festival {
  claim @run == RunId { evening_number: old @evenings.size + 1, number: 1 }
  claim result == Festival(seed, setup) and @evenings[@run.evening_number - 1].seed == seed
  claim @earlier is none and @finished == old @finished

  @evenings.push(Evening { seed, runs: 0 })
  @run = RunId { evening_number: @evenings.size, number: 0 }
  @begin_run(@run.evening_number, setup)
}

// The evening has to be the current one, or one that's in the logbook.
pub fn Visit.begin_run(edit self, evening_number: Int, setup: Setup) -> Festival {
  require evening_number == @run.evening_number
    or @logbook.any(run => run.id.evening_number == evening_number)
  claim @earlier == @finished.first_where(run => run.id.evening_number == evening_number)
    and @finished == old @finished
  claim @run == RunId { evening_number, number: old @evenings[evening_number - 1].runs + 1 }

  // Nothing of an earlier run goes into this one.
  claim result == Festival(@evenings[evening_number - 1].seed, setup)

  @evenings[evening_number - 1].runs += 1
  @run = RunId { evening_number, number: @evenings[evening_number - 1].runs }
  @earlier = @logbook.first_where(run => run.id.evening_number == evening_number)
  @is_run_changed = false
  @first_moment(setup)
}

// How the current run starts. Every run of a visit comes from here.
pub fn Visit.first_moment(self, setup: Setup) -> Festival {
  Festival(@evenings[@run.evening_number - 1].seed, setup)
}

// The viewer has changed this run on the way.
pub fn Visit.note_change(edit self) { @is_run_changed = true }

// Enters the run in the logbook.
pub fn Visit.finish(edit self, festival: Festival) {
  require festival.has_just_ended()
  claim @finished == [Run(@run, festival, @is_run_changed)] + old @finished

  // A run is never set beside itself.
  claim @earlier == old @earlier and @run == old @run

  run = Run(@run, festival, @is_run_changed)
  @finished = proof_only([run] + @finished)
  @logbook.insert(0, run)
  @logbook.truncate(runs_kept)
}
