// What's true of every meet. This is only for claims.
part of meet

// A new meet is valid, and `rules` has every change keep it so.
pub spec fn Meet.is_valid(self) -> Bool {
  @runs_are_numbered_in_order()
    and @only_latest_run_is_active()
    and @heats_are_swum_once()
    and @races_are_swum_in_order()
    and @readings.is_valid()
    and @readings_have_their_lanes()
    and @closed_events_have_ended()
}

pub proof fn new_meet_is_valid() { claim Meet().is_valid() }

// R3, and the limit on runs.
spec fn Meet.runs_are_numbered_in_order(self) -> Bool {
  @runs.size() <= 5_000
    and every number: RunNumber { (@runs.row(number) is not none) == (number <= @runs.size()) }
}

// R2
spec fn Meet.only_latest_run_is_active(self) -> Bool {
  every number: RunNumber {
    if @is_active(number) { number == @runs.size() }
  }
}

pub spec fn Meet.is_active(self, number: RunNumber) -> Bool {
  @runs.row(number) is some(run) and run.phase is :armed | :running
}

// R3. A heat has only one run that isn't void.
spec fn Meet.heats_are_swum_once(self) -> Bool {
  every a: RunNumber, b: RunNumber {
    if @runs.row(a) is some(run) and run.phase is not :void and @holds_heat(b, run.setup) { a == b }
  }
}

// Whether the run is for the event and heat in `setup`, and isn't void.
spec fn Meet.holds_heat(self, number: RunNumber, setup: Setup) -> Bool {
  @runs.row(number) is some(run)
    and run.phase is not :void
    and run.setup.event == setup.event
    and run.setup.heat == setup.heat
}

// R4 and R23. Of two runs that aren't void, the later one starts after the earlier one has stopped.
spec fn Meet.races_are_swum_in_order(self) -> Bool {
  every a: RunNumber, b: RunNumber {
    if a < b
        and @runs.row(a) is some(earlier)
        and earlier.phase is not :void
        and @runs.row(b) is some(later)
        and later.phase is not :void
        and later.start_stamp is some(start) {
      earlier.stop_stamp is some(stop) and stop < start
    }
  }
}

// R6. So a run that's armed later begins with no readings.
spec fn Meet.readings_have_their_lanes(self) -> Bool {
  every number: RunNumber, reading: Reading {
    if @readings.has(number, reading) {
      @runs.row(number) is some(run) and run.setup.lanes.has(reading.lane)
    }
  }
}

// R22
spec fn Meet.closed_events_have_ended(self) -> Bool {
  every number: RunNumber {
    if @runs.row(number) is some(run) and @closing(run.setup.event) is not none {
      run.phase is :final | :void
    }
  }
}
