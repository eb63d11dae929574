// Works out a run's result from what's stored for it. No result is saved, so none can be stale.
import ./fields { Lane, RunNumber, Source, Stamp }
import ./readings { Readings }
import ./runs { Run }
import ./timing { Basis, ButtonTimes, Elapsed, Flag, Outcome }

const buttons: List<Source> = [:button_a, :button_b, :button_c]

pub data Entry { lane: Lane, hundredths: Size?, basis: Basis, place: Int?, flag: Flag }

// R11 and R15. Returns an entry for each of the run's lanes.
pub fn entries(number: RunNumber, run: Run, stored: Readings) -> List<Entry> {
  // Each entry shows its own lane's outcome, with the time cut down to hundredths.
  claim result.size == run.setup.lanes.size
  claim every i, entry in result {
    entry.lane == run.setup.lanes[i] and shows(entry, settle_lane(number, run, entry.lane, stored))
  }

  // Places go by the times that are shown, whatever their flags.
  claim every entry in result {
    match entry.hundredths {
      some(time) => {
        entry.place == 1 + result.count(other => other.hundredths is some(rival) and rival < time)
      }
      none => entry.place is none
    }
  }

  // Nobody is placed behind a slower swimmer or level with one, and equal times share a place.
  claim every mine in result, theirs in result {
    if mine.hundredths is some(my_time) and theirs.hundredths is some(their_time) {
      mine.place is some(my_place)
        and theirs.place is some(their_place)
        and (my_time < their_time) == (my_place < their_place)
    }
  }

  outcomes = run.setup.lanes.map(lane => settle_lane(number, run, lane, stored))
  times = outcomes.map(outcome => outcome.time.map(time => timing.cut_to_hundredths(time)))
  places = timing.places(times)
  List.filled_by(outcomes.size, i => Entry {
    lane: run.setup.lanes[i],
    hundredths: times[i],
    basis: outcomes[i].basis,
    place: places[i],
    flag: outcomes[i].flag,
  })
}

spec fn shows(entry: Entry, outcome: Outcome) -> Bool {
  entry.basis == outcome.basis and entry.flag == outcome.flag and match outcome.time {
    some(ms) => entry.hundredths is some(cut) and cut * 10 <= ms < cut * 10 + 10
    none => entry.hundredths is none
  }
}

fn settle_lane(number: RunNumber, run: Run, lane: Lane, stored: Readings) -> Outcome {
  // A void run shows nothing (R15). Otherwise the lane's ruling stands, if it has one (R10).
  claim result == match (run.phase, run.ruling(lane)) {
    (:void, _) => Outcome { time: none, basis: :no_time, flag: :ok }
    (_, :time(time)) => Outcome { time, basis: :manual, flag: :ok }
    (_, :disqualified) => Outcome { time: none, basis: :disqualified, flag: :ok }
    (_, :did_not_start) => Outcome { time: none, basis: :did_not_start, flag: :ok }
    (_, :did_not_finish) => Outcome { time: none, basis: :did_not_finish, flag: :ok }
    (_, :auto) => settle_by_readings(number, run, lane, stored)
  }

  if run.phase is :void { return without_time(:no_time) }
  match run.ruling(lane) {
    :time(time) => Outcome { time, basis: :manual, flag: :ok }
    :disqualified => without_time(:disqualified)
    :did_not_start => without_time(:did_not_start)
    :did_not_finish => without_time(:did_not_finish)
    :auto => settle_by_readings(number, run, lane, stored)
  }
}

fn without_time(basis: Basis) -> Outcome { Outcome { time: none, basis, flag: :ok } }

fn settle_by_readings(number: RunNumber, run: Run, lane: Lane, stored: Readings) -> Outcome {
  // R9's table is given this lane's pad, and each of its three buttons once.
  claim result == timing.settle(
    device_time(number, run, lane, :pad, stored),
    listed(device_time(number, run, lane, :button_a, stored))
      + listed(device_time(number, run, lane, :button_b, stored))
      + listed(device_time(number, run, lane, :button_c, stored)),
  )

  // The time is never that of a start or a turn, or of a touch after the race was stopped.
  claim if result.time is some(time) {
    run.start_stamp is some(start)
      and time >= run.setup.min_time
      and if run.stop_stamp is some(stop) { start + time <= stop }
  }

  pad_time = device_time(number, run, lane, :pad, stored)
  button_times = buttons.filter_map(button => device_time(number, run, lane, button, stored))
  timing.settle(pad_time, button_times)
}

spec fn listed(time: Elapsed?) -> [Elapsed] {
  if time is some(ms) { [ms] } else { [] }
}

// R7. Returns the time that one of the lane's sources gives.
fn device_time(
  number: RunNumber,
  run: Run,
  lane: Lane,
  source: Source,
  stored: Readings,
) -> Elapsed? {
  // The time is that of a reading that counts, from this device in this run.
  claim if result is some(time) {
    run.start_stamp is some(start)
      and stored.stamps(number, lane, source).has(start + time)
      and timing.counts(start + time, start, run.setup.min_time, run.stop_stamp)
  }

  // If any of its readings counts, there's a time, and it's no later than that reading.
  claim every stamp in stored.stamps(number, lane, source) {
    if timing.counts(stamp, run.start_stamp, run.setup.min_time, run.stop_stamp) {
      result is some(time) and run.start_stamp is some(start) and start + time <= stamp
    }
  }

  stamps = stored.stamps(number, lane, source).keys()
  stamp = try timing.pick(stamps, run.start_stamp, run.setup.min_time, run.stop_stamp)
  stamp - try run.start_stamp
}

// ## What a result depends on

// Whether `a` and `b` hold the same readings for this lane of this run, in whatever order.
pub spec fn agree_on_lane(a: Readings, b: Readings, number: RunNumber, lane: Lane) -> Bool {
  every source: Source, stamp: Stamp {
    a.stamps(number, lane, source).has(stamp) == b.stamps(number, lane, source).has(stamp)
  }
}

// Whether two runs differ in nothing that a result is worked out from.
pub spec fn are_timed_alike(a: Run, b: Run) -> Bool {
  a.setup == b.setup
    and a.start_stamp == b.start_stamp
    and a.stop_stamp == b.stop_stamp
    and (a.phase is :void) == (b.phase is :void)
    and every lane: Lane { a.ruling(lane) == b.ruling(lane) }
}

// No reading from another lane or another run can change a lane's time, basis or flag. Nor can the
// order in which its own were stored.
pub proof fn lane_depends_only_on_its_readings(
  number: RunNumber,
  lane: Lane,
  run_a: Run,
  a: Readings,
  run_b: Run,
  b: Readings,
) {
  require are_timed_alike(run_a, run_b), agree_on_lane(a, b, number, lane)
  claim settle_lane(number, run_a, lane, a) == settle_lane(number, run_b, lane, b)

  prove every source: Source {
    device_time(number, run_a, lane, source, a) == device_time(number, run_b, lane, source, b)
  }
}

// The same goes for a whole result, with its places.
pub proof fn result_depends_only_on_its_readings(
  number: RunNumber,
  run_a: Run,
  a: Readings,
  run_b: Run,
  b: Readings,
) {
  require are_timed_alike(run_a, run_b), every lane: Lane { agree_on_lane(a, b, number, lane) }
  claim entries(number, run_a, a) == entries(number, run_b, b)

  prove every lane in run_a.setup.lanes {
    settle_lane(number, run_a, lane, a) == settle_lane(number, run_b, lane, b)
  } by {
    lane_depends_only_on_its_readings(number, lane, run_a, a, run_b, b)
  }
}
