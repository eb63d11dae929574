// What every change to the meet has to keep to, whichever request makes it.
part of meet

pub Meet is saved_state.Stored {
  // This runs after every change, and nothing is saved if a rule is broken. A result depends only
  // on its run's row and readings, so together they keep an official one as it is (P7).
  fn rules(before: Meet, after: Meet, edit tx: saved_state.Tx) {
    final_runs_stand = after.runs.all_changes(before.runs, (number, old_run, new_run) => {
      was = old_run else return true
      was.phase is not :final
        or (new_run is some(now)
          and only_shortens(was, now)
          and results.entries(number, now, after.readings)
            == results.entries(number, was, before.readings))
    })

    kept_final_runs = tx.keeps_rule("a final run's result never changes", final_runs_stand)
    proved require kept_final_runs

    // This is what lets FINAL tell that a reading came in after the referee looked (R13).
    readings_move_version = after.readings.all_changed_runs(before.readings, number => {
      before.runs.get(number) is some(was)
        and after.runs.get(number) is some(now)
        and now.version > was.version
    })

    kept_versions =
      tx.keeps_rule("a run's readings change only with its version", readings_move_version)
    proved require kept_versions

    runs_go_forward = after.runs.all_changes(before.runs, (_, was, now) => goes_forward(was, now))
    kept_steps = tx.keeps_rule("a run only goes forward", runs_go_forward)
    proved require kept_steps

    edits_move_version =
      after.runs.all_changes(before.runs, (_, was, now) => moves_version(was, now))
    kept_edits =
      tx.keeps_rule("a run's stamps and rulings change only with its version", edits_move_version)
    proved require kept_edits

    finals_were_ready = after.runs.all_changes(before.runs, (number, was, now) => {
      run = now else return true
      run.phase is not :final
        or was?.phase == :final
        or before.is_ready_to_sign(number, run.version)
    })

    kept_review =
      tx.keeps_rule("a run becomes final only once it's ready to sign", finals_were_ready)
    proved require kept_review

    // Together, these keep a closed event's standings as they are (P9).
    closings_stand = after.closings.all_old_rows(before.closings, _ => false)
    kept_closings = tx.keeps_rule("a closed event stays closed", closings_stand)
    proved require kept_closings

    closed_runs_stand = after.runs.all_changes(before.runs, (_, old_run, new_run) => {
      now = new_run else return true
      not after.is_closed(now.setup.event) or (old_run is some(was) and only_shortens(was, now))
    })

    tx.guard_rule("a closed event's results never change", closed_runs_stand)

    // The rest is proved for every change, and doesn't run.
    if not tx.skips_proof {
      proof same_inputs_give_same_results(before, after)
      proved require after.keeps_results_of(before)
      proved require if before.is_valid() { after.is_valid() }
      proved require if before.is_valid() { closed_runs_stand and after.keeps_events_of(before) }
    }
  }
}

// A run begins armed, skips no phase unless it's voided, and is never removed. Its setup stays, and
// so does each stamp once it has one, unless its stop stamp is corrected.
fn goes_forward(old_run: Run?, new_run: Run?) -> Bool {
  now = new_run else return false
  was = old_run else return now.phase is :armed and now.version == 0
  is_phase_in_order = match (was.phase, now.phase) {
    (:armed, :running) | (:running, :stopped) | (:stopped, :final) | (_, :void) => true
    else => now.phase == was.phase
  }

  is_phase_in_order
    and now.setup == was.setup
    and (was.start_stamp is none or now.start_stamp == was.start_stamp)
    and (keeps_stop(was, now) or corrects_stop(was, now))
}

fn keeps_stop(was: Run, now: Run) -> Bool {
  (was.stop_stamp is none or now.stop_stamp == was.stop_stamp)
    and now.replaced_stops == was.replaced_stops
}

// R23 and R25. A stopped or final run gets a stop stamp that it has never had, and remembers the
// old one.
fn corrects_stop(was: Run, now: Run) -> Bool {
  was.phase is :stopped | :final
    and now.phase == was.phase
    and was.stop_stamp is some(replaced)
    and now.replaced_stops == was.replaced_stops + [replaced]
    and now.stop_stamp is some(stop)
    and not now.replaced_stops.has(stop)
}

// R25. A final run gets an earlier stop stamp, and keeps all that its result is otherwise made
// from.
fn only_shortens(was: Run, now: Run) -> Bool {
  was.phase is :final
    and now.phase is :final
    and now.setup == was.setup
    and now.version == was.version
    and now.has_rules_of(was)
    and now.start_stamp == was.start_stamp
    and was.stop_stamp is some(replaced)
    and now.stop_stamp is some(stop)
    and stop < replaced
}

// R12. The version never falls, and it rises if a stamp or a ruling changes, except under R25.
fn moves_version(old_run: Run?, new_run: Run?) -> Bool {
  was = old_run else return true
  now = new_run else return true
  now.version > was.version
    or (now.version == was.version and now.has_stamps_of(was) and now.has_rules_of(was))
    or only_shortens(was, now)
}

// Both of those, for every run.
pub spec fn Meet.runs_follow(self, before: Meet) -> Bool {
  every number: RunNumber {
    was = before.find(number)
    now = @find(number)
    (was is none and now is none) or (goes_forward(was, now) and moves_version(was, now))
  }
}

// R13
pub fn Meet.is_ready_to_sign(self, number: RunNumber, version: Size) -> Bool {
  run = @runs.get(number) else return false
  run.phase is :stopped
    and run.version == version
    and results.entries(number, run, @readings).all(entry => entry.flag is :ok)
}

// ## What's true of every meet

// A new meet is valid, and `rules` has every change keep it so.
pub spec fn Meet.is_valid(self) -> Bool {
  @runs_are_numbered_in_order()
    and @only_latest_run_is_active()
    and @heats_are_swum_once()
    and @races_are_swum_in_order()
    and @readings.is_valid()
    and @readings_have_their_lanes()
    and @closed_events_have_ended()
}

pub proof fn new_meet_is_valid() { claim Meet().is_valid() }

// R3, and the limit on runs.
spec fn Meet.runs_are_numbered_in_order(self) -> Bool {
  @runs.size() <= 5_000
    and every number: RunNumber { (@runs.row(number) is not none) == (number <= @runs.size()) }
}

// R2
spec fn Meet.only_latest_run_is_active(self) -> Bool {
  every number: RunNumber {
    if @is_active(number) { number == @runs.size() }
  }
}

pub spec fn Meet.is_active(self, number: RunNumber) -> Bool {
  @runs.row(number) is some(run) and run.phase is :armed | :running
}

// R3. A heat has only one run that isn't void.
spec fn Meet.heats_are_swum_once(self) -> Bool {
  every a: RunNumber, b: RunNumber {
    if @runs.row(a) is some(run) and run.phase is not :void and @holds_heat(b, run.setup) { a == b }
  }
}

// Whether the run is for the event and heat in `setup`, and isn't void.
spec fn Meet.holds_heat(self, number: RunNumber, setup: Setup) -> Bool {
  @runs.row(number) is some(run)
    and run.phase is not :void
    and run.setup.event == setup.event
    and run.setup.heat == setup.heat
}

// R4 and R23. Of two runs that aren't void, the later one starts after the earlier one has stopped.
spec fn Meet.races_are_swum_in_order(self) -> Bool {
  every a: RunNumber, b: RunNumber {
    if a < b
        and @runs.row(a) is some(earlier)
        and earlier.phase is not :void
        and @runs.row(b) is some(later)
        and later.phase is not :void
        and later.start_stamp is some(start) {
      earlier.stop_stamp is some(stop) and stop < start
    }
  }
}

// **P11.** At no moment on the pool clock are two races in the water.
pub proof fn races_never_overlap(state: Meet, a: RunNumber, b: RunNumber, moment: Stamp) {
  require state.is_valid()
  claim if state.is_racing_at(a, moment) and state.is_racing_at(b, moment) { a == b }
}

// A race takes in both of its stamps, and one that nobody has stopped goes on for ever.
spec fn Meet.is_racing_at(self, number: RunNumber, moment: Stamp) -> Bool {
  @runs.row(number) is some(run)
    and run.phase is not :void
    and run.start_stamp is some(start)
    and start <= moment
    and if run.stop_stamp is some(stop) { moment <= stop }
}

// R6. So a run that's armed later begins with no readings.
spec fn Meet.readings_have_their_lanes(self) -> Bool {
  every number: RunNumber, reading: Reading {
    if @readings.has(number, reading) {
      @runs.row(number) is some(run) and run.setup.lanes.has(reading.lane)
    }
  }
}

// R22
spec fn Meet.closed_events_have_ended(self) -> Bool {
  every number: RunNumber {
    if @runs.row(number) is some(run) and @closing(run.setup.event) is not none {
      run.phase is :final | :void
    }
  }
}

// ## What the referee relies on

// Whether each result that could be read in `before` still stands, unless its version has risen or
// its run was voided. A final one stands whatever happens (P7).
spec fn Meet.keeps_results_of(self, before: Meet) -> Bool {
  every number: RunNumber {
    if before.runs.row(number) is some(was) {
      @runs.row(number) is some(now)
        and now.setup == was.setup
        and now.version >= was.version
        and (if was.phase is :final | :void {
          now.phase == was.phase and now.version == was.version
        })
        and if now.version == was.version and now.phase is not :void {
          results.entries(number, now, @readings) == results.entries(number, was, before.readings)
        }
    }
  }
}

// What holds across one change holds across any number of them.
pub proof fn results_are_kept_across_changes(first: Meet, second: Meet, third: Meet) {
  require second.keeps_results_of(first), third.keeps_results_of(second)
  claim third.keeps_results_of(first)
}

// **P10.** A run that was stopped at `wrong` and then corrected to `right` shows just what it would
// if it had been stopped at `right`, whatever readings it holds by then. The run may already have
// been corrected, so this covers any number of corrections. It holds because a result depends on
// no stop stamp but the current one (`results.are_timed_alike`).
pub proof fn correction_leaves_no_trace(
  state: Meet,
  number: RunNumber,
  wrong: Stamp,
  right: Stamp,
  stored: Readings,
) {
  claim if state.after_stop(number, wrong) is some(mistaken)
      and mistaken.after_stop(number, right)?.find(number) is some(corrected)
      and state.after_stop(number, right)?.find(number) is some(direct) {
    results.entries(number, corrected, stored) == results.entries(number, direct, stored)
  }
}

// Returns the meet that this STOP leaves, unless it's refused.
spec fn Meet.after_stop(self, number: RunNumber, stamp: Stamp) -> Meet? {
  var after = copy self
  after.stop(number, stamp) catch _ { return none }
  after
}

proof fn same_inputs_give_same_results(before: Meet, after: Meet) {
  claim every number: RunNumber {
    if before.runs.row(number) is some(was)
        and after.runs.row(number) is some(now)
        and results.are_timed_alike(now, was)
        and every lane: Lane {
          results.agree_on_lane(after.readings, before.readings, number, lane)
        } {
      results.entries(number, now, after.readings) == results.entries(number, was, before.readings)
    }
  } by {
    if before.runs.row(number) is some(was)
        and after.runs.row(number) is some(now)
        and results.are_timed_alike(now, was)
        and every lane: Lane {
          results.agree_on_lane(after.readings, before.readings, number, lane)
        } {
      results.result_depends_only_on_its_readings(number, now, after.readings, was, before.readings)
    }
  }
}
