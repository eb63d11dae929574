// What the referee relies on for each run, and the proofs of it. This is only for claims.
part of meet

// ## A result stands until its version rises

// Whether each result that could be read in `before` still stands, unless its version has risen or
// its run was voided. A final one stands whatever happens (P7).
spec fn Meet.keeps_results_of(self, before: Meet) -> Bool {
  every number: RunNumber {
    if before.runs.row(number) is some(was) {
      @runs.row(number) is some(now)
        and now.setup == was.setup
        and now.version >= was.version
        and (if was.phase is :final | :void {
          now.phase == was.phase and now.version == was.version
        })
        and if now.version == was.version and now.phase is not :void {
          results.entries(number, now, @readings) == results.entries(number, was, before.readings)
        }
    }
  }
}

// What holds across one change holds across any number of them.
pub proof fn results_are_kept_across_changes(first: Meet, second: Meet, third: Meet) {
  require second.keeps_results_of(first), third.keeps_results_of(second)
  claim third.keeps_results_of(first)
}

proof fn same_inputs_give_same_results(before: Meet, after: Meet) {
  claim every number: RunNumber {
    if before.runs.row(number) is some(was)
        and after.runs.row(number) is some(now)
        and results.are_timed_alike(now, was)
        and every lane: Lane {
          results.agree_on_lane(after.readings, before.readings, number, lane)
        } {
      results.entries(number, now, after.readings) == results.entries(number, was, before.readings)
    }
  } by {
    if before.runs.row(number) is some(was)
        and after.runs.row(number) is some(now)
        and results.are_timed_alike(now, was)
        and every lane: Lane {
          results.agree_on_lane(after.readings, before.readings, number, lane)
        } {
      results.result_depends_only_on_its_readings(number, now, after.readings, was, before.readings)
    }
  }
}

// ## Stop stamps

// **P10.** A run that was stopped at `wrong` and then corrected to `right` shows just what it would
// if it had been stopped at `right`, whatever readings it holds by then. The run may already have
// been corrected, so this covers any number of corrections. It holds because a result depends on
// no stop stamp but the current one (`results.are_timed_alike`).
pub proof fn correction_leaves_no_trace(
  state: Meet,
  number: RunNumber,
  wrong: Stamp,
  right: Stamp,
  stored: Readings,
) {
  claim if state.after_stop(number, wrong) is some(mistaken)
      and mistaken.after_stop(number, right)?.find(number) is some(corrected)
      and state.after_stop(number, right)?.find(number) is some(direct) {
    results.entries(number, corrected, stored) == results.entries(number, direct, stored)
  }
}

// Returns the meet that this STOP leaves, unless it's refused.
spec fn Meet.after_stop(self, number: RunNumber, stamp: Stamp) -> Meet? {
  var after = copy self
  after.stop(number, stamp) catch _ { return none }
  after
}

// **P11.** At no moment on the pool clock are two races in the water.
pub proof fn races_never_overlap(state: Meet, a: RunNumber, b: RunNumber, moment: Stamp) {
  require state.is_valid()
  claim if state.is_racing_at(a, moment) and state.is_racing_at(b, moment) { a == b }
}

// A race takes in both of its stamps, and one that nobody has stopped goes on for ever.
spec fn Meet.is_racing_at(self, number: RunNumber, moment: Stamp) -> Bool {
  @runs.row(number) is some(run)
    and run.phase is not :void
    and run.start_stamp is some(start)
    and start <= moment
    and if run.stop_stamp is some(stop) { moment <= stop }
}
