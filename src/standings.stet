// Ranks an event across its heats (R20). No standings are saved, so none can be stale.
import ./events { EventRuns }
import ./fields { Heat, RunNumber }
import ./readings { Readings }
import ./results { Entry }
import ./runs { Run }

// `entry` is what RESULT shows, so its place is the one within the heat.
pub data Swim { heat: Heat, entry: Entry }

// Returns a swim for each lane of the stopped and final runs, in the order of the standings.
pub fn rank(event_runs: EventRuns, stored: Readings) -> List<Swim> {
  var swims = event_runs.flat_map(((number, run)) => swims_in(number, run, stored))
  swims.sort_by(swim => {
    (swim.entry.hundredths is none, swim.entry.hundredths else 0, swim.heat, swim.entry.lane)
  })

  swims
}

fn swims_in(number: RunNumber, run: Run, stored: Readings) -> List<Swim> {
  if run.phase is not :stopped | :final { return [] }
  results.entries(number, run, stored).map(entry => Swim { heat: run.setup.heat, entry })
}

// R11, over all of the event's swims. Each call counts them afresh, so call it only for one page.
pub fn place(swim: Swim, swims: [Swim]) -> Int? {
  time = try swim.entry.hundredths
  1 + swims.count(other => other.entry.hundredths is some(rival) and rival < time)
}
