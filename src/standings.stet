// Ranks an event across its heats (R20). No standings are saved, so none can be stale.
import ./events { EventRuns }
import ./fields { Heat, RunNumber }
import ./readings { Readings }
import ./results { Entry }
import ./runs { Run }

// `entry` is what RESULT shows, so its place is the one within the heat.
pub data Swim { heat: Heat, entry: Entry }

// Returns a swim for each lane of the stopped and final runs, in the order of the standings.
pub fn rank(event_runs: EventRuns, stored: Readings) -> List<Swim> {
  // **P8.** Each swim is there, nothing else is, and they're in order.
  claim every swim: Swim {
    result.has(swim) == any (number, run) in event_runs { is_swim_of(swim, number, run, stored) }
  }

  claim every j in 0..result.size {
    every i in 0..j { not comes_before(result[j], result[i]) }
  }

  // No lane of a heat is there twice.
  claim if swims_each_heat_once(event_runs) {
    result.all_distinct(swim => (swim.heat, swim.entry.lane))
  }

  var swims = event_runs.flat_map(((number, run)) => swims_in(number, run, stored))
  spec unsorted = swims
  proof lanes_are_listed_once(event_runs, stored)
  swims.sort_by(swim => {
    (swim.entry.hundredths is none, swim.entry.hundredths else 0, swim.heat, swim.entry.lane)
  })

  proof permutation_distinct(swims, unsorted, swim => (swim.heat, swim.entry.lane))
  swims
}

pub spec fn is_swim_of(swim: Swim, number: RunNumber, run: Run, stored: Readings) -> Bool {
  run.phase is :stopped | :final
    and swim.heat == run.setup.heat
    and results.entries(number, run, stored).has(swim.entry)
}

pub spec fn comes_before(a: Swim, b: Swim) -> Bool {
  if a.entry.hundredths != b.entry.hundredths {
    a.entry.hundredths is some(mine) and if b.entry.hundredths is some(theirs) { mine < theirs }
  } else {
    a.heat < b.heat or (a.heat == b.heat and a.entry.lane < b.entry.lane)
  }
}

pub spec fn swims_each_heat_once(event_runs: [(RunNumber, Run)]) -> Bool {
  every j in 0..event_runs.size {
    every i in 0..j {
      (a, b) = (event_runs[i].1, event_runs[j].1)
      a.phase is :void or b.phase is :void or a.setup.heat != b.setup.heat
    }
  }
}

fn swims_in(number: RunNumber, run: Run, stored: Readings) -> List<Swim> {
  claim every swim: Swim { result.has(swim) == is_swim_of(swim, number, run, stored) }
  claim every j in 0..result.size {
    every i in 0..j { result[i].entry.lane < result[j].entry.lane }
  }

  if run.phase is not :stopped | :final { return [] }
  results.entries(number, run, stored).map(entry => Swim { heat: run.setup.heat, entry })
}

proof fn lanes_are_listed_once(event_runs: [(RunNumber, Run)], stored: Readings) {
  spec swims = event_runs.flat_map(((number, run)) => swims_in(number, run, stored))
  claim every swim in swims {
    any (_, run) in event_runs { run.phase is not :void and run.setup.heat == swim.heat }
  }

  claim if swims_each_heat_once(event_runs) {
    swims.all_distinct(swim => (swim.heat, swim.entry.lane))
  }

  if event_runs.size > 0 {
    lanes_are_listed_once(event_runs[..event_runs.size - 1], stored)
  }
}

// R11, over all of the event's swims. Each call counts them afresh, so call it only for one page.
pub fn place(swim: Swim, swims: [Swim]) -> Int? {
  claim match swim.entry.hundredths {
    some(mine) =>
      result == 1 + swims.count(other => other.entry.hundredths is some(theirs) and theirs < mine)
    none => result is none
  }

  time = try swim.entry.hundredths
  1 + swims.count(other => other.entry.hundredths is some(rival) and rival < time)
}

// **P8.** Nobody is placed behind a slower swimmer or level with one, and equal times share a
// place.
pub proof fn places_follow_times(swims: [Swim], a: Swim, b: Swim) {
  require swims.has(a), swims.has(b)
  claim if a.entry.hundredths is some(mine) and b.entry.hundredths is some(theirs) {
    place(a, swims) is some(my_place)
      and place(b, swims) is some(their_place)
      and (mine < theirs) == (my_place < their_place)
      and (mine == theirs) == (my_place == their_place)
  }
}

// Whether RESULT shows the same for both runs.
pub spec fn show_alike(
  number: RunNumber,
  run_a: Run,
  a: Readings,
  run_b: Run,
  b: Readings,
) -> Bool {
  run_a.setup == run_b.setup
    and run_a.phase == run_b.phase
    and run_a.version == run_b.version
    and (run_a.phase is :void
      or results.entries(number, run_a, a) == results.entries(number, run_b, b))
}

// The standings depend on the runs and readings only through what RESULT shows.
pub proof fn same_entries_give_same_standings(
  runs_a: EventRuns,
  a: Readings,
  runs_b: EventRuns,
  b: Readings,
) {
  require runs_a.size == runs_b.size
  require every i, (number, run) in runs_a {
    runs_b[i].0 == number and show_alike(number, run, a, runs_b[i].1, b)
  }

  claim rank(runs_a, a) == rank(runs_b, b)

  flat_map_same(
    runs_a,
    ((number, run)) => swims_in(number, run, a),
    runs_b,
    ((number, run)) => swims_in(number, run, b),
  )
}
