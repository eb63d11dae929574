// What an event's runs add up to. Its version and its heats aren't saved, so they can't be stale,
// and a meet from before they were counted has them too.
import ./fields { RunNumber }
import ./runs { Run }

// One event's runs, void ones included, in the order that they were armed.
pub type EventRuns = List<(RunNumber, Run)>

// What R18 has counted for a run so far.
pub spec fn changes_to(run: Run?) -> Int {
  armed = run else return 0
  armed.version + if armed.phase is :final | :void { 2 } else { 1 }
}

// R18. A run's version has no limit, so the sum is wider.
pub fn version(event_runs: EventRuns) -> i128 {
  claim result == event_runs.sum(((_, run)) => changes_to(run))

  event_runs.sum(((_, run)) => i128(share_of_version(run)))
}

// One for the run's ARM, one for its FINAL or VOID, of which it can't have both, and its own
// version.
fn share_of_version(run: Run) -> Int { 1 + Int(run.has_ended()) + run.version }

// R19. Returns the latest run of each heat, by ascending heat.
pub fn latest_runs(take event_runs: EventRuns) -> EventRuns {
  claim every j in 0..result.size {
    every i in 0..j { result[i].1.setup.heat < result[j].1.setup.heat }
  }

  claim every item in result {
    any given in old event_runs { identical(item, given) }
  }

  claim every (number, run) in old event_runs {
    any item in result { item.1.setup.heat == run.setup.heat and item.0 >= number }
  }

  var latest = event_runs
  latest.sort_by(((number, run)) => (run.setup.heat, -number))
  latest.dedup_by(((_, run)) => run.setup.heat)
  latest
}

// Whether both lists have the same runs in the same order, as far as HEATS shows them.
pub spec fn are_listed_alike(a: [(RunNumber, Run)], b: [(RunNumber, Run)]) -> Bool {
  a.size == b.size and every i in 0..a.size { is_listed_as(a[i], b[i]) }
}

spec fn is_listed_as(a: (RunNumber, Run), b: (RunNumber, Run)) -> Bool {
  a.0 == b.0 and a.1.setup.heat == b.1.setup.heat and a.1.phase == b.1.phase
}

pub proof fn same_runs_give_same_heats(a: EventRuns, b: EventRuns) {
  require are_listed_alike(a, b)
  require every i in 0..a.size, j in 0..a.size {
    if a[i].0 == a[j].0 { i == j }
  }

  claim are_listed_alike(latest_runs(a), latest_runs(b))

  spec heats_a = latest_runs(a)
  spec heats_b = latest_runs(b)
  prove every x in heats_a {
    any y in heats_b { is_listed_as(x, y) }
  }

  same_heats_come_in_one_order(heats_a, heats_b)
}

proof fn same_heats_come_in_one_order(a: [(RunNumber, Run)], b: [(RunNumber, Run)]) {
  require is_by_heat(a), is_by_heat(b)
  require every x in a {
    any y in b { is_listed_as(x, y) }
  }

  require every y in b {
    any x in a { is_listed_as(x, y) }
  }

  claim are_listed_alike(a, b)

  if a.size > 0 and b.size > 0 {
    same_heats_come_in_one_order(a[..a.size - 1], b[..b.size - 1])
  }
}

spec fn is_by_heat(listed: [(RunNumber, Run)]) -> Bool {
  every j in 0..listed.size {
    every i in 0..j { listed[i].1.setup.heat < listed[j].1.setup.heat }
  }
}
