// Whether the spec has each command taken for a repeat (R16), refused or accepted, with the checks
// in its order. This is only for claims.
part of meet

pub spec type Verdict = repeat | refused(Refusal) | accepted

// R3
pub spec fn Meet.verdict_on_arm(self, number: RunNumber, setup: Setup) -> Verdict {
  match @find(number) {
    some(run) if run.setup == setup => :repeat
    some(_) => :refused(:conflict)
    none if number != @next_number() => :refused(:sequence)
    none if any other: RunNumber { @is_active(other) } => :refused(:busy)
    none if @closing(setup.event) is not none => :refused(:closed)
    none if any other: RunNumber { @holds_heat(other, setup) } => :refused(:duplicate)
    none if number > 5_000 => :refused(:full)
    none => :accepted
  }
}

// R4
pub spec fn Meet.verdict_on_start(self, number: RunNumber, stamp: Stamp) -> Verdict {
  match @find(number) {
    none => :refused(:no_run)
    some(run) if run.start_stamp == stamp => :repeat
    some(run) if run.phase is not :armed => :refused(:state)
    some(_) if not @all_stopped_before(stamp) => :refused(:clock)
    some(_) => :accepted
  }
}

spec fn Meet.all_stopped_before(self, stamp: Stamp) -> Bool {
  every number: RunNumber {
    if @runs.row(number) is some(run) and run.phase is :stopped | :final {
      run.stop_stamp is some(stop) and stop < stamp
    }
  }
}

// R6
pub spec fn Meet.verdict_on_hit(self, number: RunNumber, given: [Reading]) -> Verdict {
  claim (result is :repeat)
    == (@find(number) is not none and every reading in given { @readings.has(number, reading) })

  new_ones = @readings.new_ones(number, given)
  match @find(number) {
    none => :refused(:no_run)
    some(_) if new_ones.is_empty() => :repeat
    some(run) if run.phase is :final | :void => :refused(:state)
    some(run) if new_ones.any(reading => not run.setup.lanes.has(reading.lane)) => :refused(:lane)
    some(_) if @readings.would_overflow(number, new_ones) => :refused(:full)
    some(_) => :accepted
  }
}

// R5, R23 and R25
pub spec fn Meet.verdict_on_stop(self, number: RunNumber, stamp: Stamp) -> Verdict {
  match @find(number) {
    none => :refused(:no_run)
    some(run) if run.stop_stamp == stamp => :repeat
    some(run)
      if run.phase is :final
        and run.cut_at(stamp) is some(cut)
        and not run.replaced_stops.has(stamp)
        and run.replaced_stops.size < 10
        and results.entries(number, cut, @readings) == results.entries(number, run, @readings) =>
          :accepted
    some(run) if run.phase is not :running | :stopped => :refused(:state)
    some(run) if run.start_stamp is some(start) and not (1 <= stamp - start <= 7_200_000) =>
      :refused(:clock)
    some(run) if run.phase is :running => :accepted
    some(_) if any later: RunNumber { later > number and @had_started_by(later, stamp) } =>
      :refused(:clock)
    some(run) if run.replaced_stops.size >= 10 => :refused(:full)
    some(run) if run.replaced_stops.has(stamp) => :refused(:stale)
    some(_) => :accepted
  }
}

spec fn Meet.had_started_by(self, number: RunNumber, stamp: Stamp) -> Bool {
  @find(number) is some(run)
    and run.phase is :running | :stopped | :final
    and run.start_stamp is some(start)
    and start <= stamp
}

// R10
pub spec fn Meet.verdict_on_rule(
  self,
  number: RunNumber,
  version: Version,
  lane: Lane,
  ruling: Ruling,
) -> Verdict {
  match @find(number) {
    none => :refused(:no_run)
    some(run) if run.last_rule(lane) == (version, ruling) => :repeat
    some(run) if run.phase is not :stopped => :refused(:state)
    some(run) if not run.setup.lanes.has(lane) => :refused(:lane)
    some(run) if version != run.version => :refused(:stale)
    some(_) => :accepted
  }
}

// R13
pub spec fn Meet.verdict_on_final(self, number: RunNumber, version: Version) -> Verdict {
  match @find(number) {
    none => :refused(:no_run)
    some(run) if run.phase is :final and version == run.version => :repeat
    some(run) if run.phase is not :stopped => :refused(:state)
    some(run) if version != run.version => :refused(:stale)
    some(run) if results.entries(number, run, @readings).any(entry => entry.flag is :check) =>
      :refused(:review)
    some(_) => :accepted
  }
}

// R14
pub spec fn Meet.verdict_on_void(self, number: RunNumber) -> Verdict {
  match @find(number) {
    none => :refused(:no_run)
    some(run) if run.phase is :void => :repeat
    some(run) if run.phase is :final => :refused(:state)
    some(_) => :accepted
  }
}

// R22
pub spec fn Meet.verdict_on_close(self, event: Event, closing: Closing) -> Verdict {
  match @closing(event) {
    _ if not @has_event(event) => :refused(:no_event)
    some(earlier) if earlier == closing => :repeat
    some(_) => :refused(:state)
    none if not @all_runs_have_ended(event) => :refused(:state)
    none if closing.version != @event_version(event) => :refused(:stale)
    none if closing.count != @final_runs(event) => :refused(:review)
    none => :accepted
  }
}
