// What an event's runs add up to. Its version and its heats aren't saved, so they can't be stale,
// and a meet from before they were counted has them too.
import ./fields { RunNumber }
import ./runs { Run }

// One event's runs, void ones included, in the order that they were armed.
pub type EventRuns = List<(RunNumber, Run)>

// What R18 has counted for a run so far.
pub spec fn changes_to(run: Run?) -> Int {
  armed = run else return 0
  armed.version + if armed.phase is :final | :void { 2 } else { 1 }
}

// R18. A run's version has no limit, so the sum is wider.
pub fn version(event_runs: EventRuns) -> i128 {
  claim result == event_runs.sum(((_, run)) => changes_to(run))

  event_runs.sum(((_, run)) => i128(share_of_version(run)))
}

// One for the run's ARM, one for its FINAL or VOID, of which it can't have both, and its own
// version.
fn share_of_version(run: Run) -> Int { 1 + Int(run.has_ended()) + run.version }

// R19. Returns the latest run of each heat, by ascending heat.
pub fn latest_runs(take event_runs: EventRuns) -> EventRuns {
  claim every j in 0..result.size {
    every i in 0..j { result[i].1.setup.heat < result[j].1.setup.heat }
  }

  claim every item in result {
    any given in old event_runs { identical(item, given) }
  }

  claim every (number, run) in old event_runs {
    any item in result { item.1.setup.heat == run.setup.heat and item.0 >= number }
  }

  var latest = event_runs
  latest.sort_by(((number, run)) => (run.setup.heat, -number))
  latest.dedup_by(((_, run)) => run.setup.heat)
  latest
}
