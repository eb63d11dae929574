// Works out a run's result from what's stored for it. No result is saved, so none can be stale.
import ./fields { Lane, RunNumber, Source, Stamp }
import ./readings { Readings }
import ./runs { Run }
import ./timing { Basis, ButtonTimes, Elapsed, Flag, Outcome }

const buttons: List<Source> = [:button_a, :button_b, :button_c]

pub data Entry { lane: Lane, hundredths: Int?, basis: Basis, place: Int?, flag: Flag }

// R11 and R15. Returns an entry for each of the run's lanes.
pub fn entries(number: RunNumber, run: Run, stored: Readings) -> List<Entry> {
  outcomes = run.setup.lanes.map(lane => settle_lane(number, run, lane, stored))
  times = outcomes.map(outcome => outcome.time.map(time => timing.cut_to_hundredths(time)))
  places = timing.places(times)
  List.filled_by(outcomes.size, i => Entry {
    lane: run.setup.lanes[i],
    hundredths: times[i],
    basis: outcomes[i].basis,
    place: places[i],
    flag: outcomes[i].flag,
  })
}

fn settle_lane(number: RunNumber, run: Run, lane: Lane, stored: Readings) -> Outcome {
  if run.phase is :void { return without_time(:no_time) }
  match run.ruling(lane) {
    :time(time) => Outcome { time, basis: :manual, flag: :ok }
    :disqualified => without_time(:disqualified)
    :did_not_start => without_time(:did_not_start)
    :did_not_finish => without_time(:did_not_finish)
    :auto => settle_by_readings(number, run, lane, stored)
  }
}

fn without_time(basis: Basis) -> Outcome { Outcome { time: none, basis, flag: :ok } }

fn settle_by_readings(number: RunNumber, run: Run, lane: Lane, stored: Readings) -> Outcome {
  pad_time = time_from(run, stored.stamps(number, lane, :pad))
  button_times = buttons.filter_map(button => time_from(run, stored.stamps(number, lane, button)))
  timing.settle(pad_time, button_times)
}

// R7. Returns the time that one source's stamps give.
fn time_from(run: Run, stamps: Set<Stamp>) -> Elapsed? {
  stamp = try timing.pick(stamps.keys(), run.start_stamp, run.setup.min_time, run.stop_stamp)
  stamp - try run.start_stamp
}
