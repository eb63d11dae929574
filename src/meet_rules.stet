// What every change to the meet has to keep to, whichever request makes it.
//
// Here `was` and `now` are always a run before and after a change. Where it may not exist, as when
// it's added or removed, it's called `old_run` or `new_run`.
part of meet

pub Meet is saved_state.Stored {
  // This runs after every change, and nothing is saved if a rule is broken.
  fn rules(before: Meet, after: Meet, edit tx: saved_state.Tx) {
    kept_final_runs =
      tx.keeps_rule("a final run's result never changes", final_runs_stand(before, after))
    proved require kept_final_runs

    kept_versions = tx.keeps_rule(
      "a run's readings change only with its version",
      readings_move_version(before, after),
    )
    proved require kept_versions

    kept_steps = tx.keeps_rule("a run only goes forward", runs_go_forward(before, after))
    proved require kept_steps

    kept_edits = tx.keeps_rule(
      "a run's stamps and rulings change only with its version",
      edits_move_version(before, after),
    )
    proved require kept_edits

    kept_review = tx.keeps_rule(
      "a run becomes final only once it's ready to sign",
      finals_were_ready(before, after),
    )
    proved require kept_review

    kept_closings = tx.keeps_rule("a closed event stays closed", closings_stand(before, after))
    proved require kept_closings

    // `keeps_rule` would need this proved of any meet, but it holds only of a valid one, where a
    // closed event's runs have all ended. So it's guarded here, and proved below for a valid meet.
    tx.guard_rule("a closed event's results never change", closed_runs_stand(before, after))

    // The rest is proved for every change, and doesn't run.
    if not tx.skips_proof {
      proof same_inputs_give_same_results(before, after)
      proved require after.keeps_results_of(before)
      proved require if before.is_valid() { after.is_valid() }
      proved require if before.is_valid() {
        closed_runs_stand(before, after) and after.keeps_events_of(before)
      }
    }
  }
}

// ## The rules
// Each is `inline`, because the proofs in `rules` aren't found otherwise.

// A result depends only on its run's row and readings. So this rule, with `readings_move_version`,
// keeps an official one as it is (P7).
inline fn final_runs_stand(before: Meet, after: Meet) -> Bool {
  after.runs.all_changes(before.runs, (number, old_run, new_run) => {
    was = old_run else return true
    if was.phase is not :final { return true }
    now = new_run else return false
    only_shortens(was, now)
      and results.entries(number, now, after.readings)
        == results.entries(number, was, before.readings)
  })
}

// This is what lets FINAL tell that a reading came in after the referee looked (R13).
inline fn readings_move_version(before: Meet, after: Meet) -> Bool {
  after.readings.all_changed_runs(before.readings, number => {
    before.runs.get(number) is some(was)
      and after.runs.get(number) is some(now)
      and now.version > was.version
  })
}

inline fn runs_go_forward(before: Meet, after: Meet) -> Bool {
  after.runs.all_changes(before.runs, (_, old_run, new_run) => goes_forward(old_run, new_run))
}

inline fn edits_move_version(before: Meet, after: Meet) -> Bool {
  after.runs.all_changes(before.runs, (_, old_run, new_run) => moves_version(old_run, new_run))
}

// R13
inline fn finals_were_ready(before: Meet, after: Meet) -> Bool {
  after.runs.all_changes(before.runs, (number, old_run, new_run) => {
    now = new_run else return true
    now.phase is not :final
      or old_run?.phase == :final
      or before.is_ready_to_sign(number, now.version)
  })
}

// This rule, with `closed_runs_stand`, keeps a closed event's standings as they are (P9).
inline fn closings_stand(before: Meet, after: Meet) -> Bool {
  after.closings.all_old_rows(before.closings, _ => false)
}

inline fn closed_runs_stand(before: Meet, after: Meet) -> Bool {
  after.runs.all_changes(before.runs, (_, old_run, new_run) => {
    now = new_run else return true
    not after.is_closed(now.setup.event) or (old_run is some(was) and only_shortens(was, now))
  })
}

// ## How one run may change

// A run begins armed, skips no phase unless it's voided, and is never removed. Its setup stays, and
// so does each stamp once it has one, unless its stop stamp is corrected.
fn goes_forward(old_run: Run?, new_run: Run?) -> Bool {
  now = new_run else return false
  was = old_run else return now.phase is :armed and now.version == 0
  is_phase_in_order = match (was.phase, now.phase) {
    (:armed, :running) | (:running, :stopped) | (:stopped, :final) | (_, :void) => true
    else => now.phase == was.phase
  }

  is_phase_in_order
    and now.setup == was.setup
    and (was.start_stamp is none or now.start_stamp == was.start_stamp)
    and (keeps_stop(was, now) or corrects_stop(was, now))
}

fn keeps_stop(was: Run, now: Run) -> Bool {
  (was.stop_stamp is none or now.stop_stamp == was.stop_stamp)
    and now.replaced_stops == was.replaced_stops
}

// R23 and R25. A stopped or final run gets a stop stamp that it has never had, and remembers the
// old one.
fn corrects_stop(was: Run, now: Run) -> Bool {
  was.phase is :stopped | :final
    and now.phase == was.phase
    and was.stop_stamp is some(replaced)
    and now.replaced_stops == was.replaced_stops + [replaced]
    and now.stop_stamp is some(stop)
    and not now.replaced_stops.has(stop)
}

// R25. A final run gets an earlier stop stamp, and keeps all that its result is otherwise made
// from.
fn only_shortens(was: Run, now: Run) -> Bool {
  was.phase is :final
    and now.phase is :final
    and now.setup == was.setup
    and now.version == was.version
    and now.has_rules_of(was)
    and now.start_stamp == was.start_stamp
    and was.stop_stamp is some(replaced)
    and now.stop_stamp is some(stop)
    and stop < replaced
}

// R12. The version never falls, and it rises if a stamp or a ruling changes, except under R25.
fn moves_version(old_run: Run?, new_run: Run?) -> Bool {
  was = old_run else return true
  now = new_run else return true
  now.version > was.version
    or (now.version == was.version and now.has_stamps_of(was) and now.has_rules_of(was))
    or only_shortens(was, now)
}

// Whether every run keeps to `goes_forward` and `moves_version`. `run_command` claims this, and the
// proofs of the rules start from there.
pub spec fn Meet.runs_follow(self, before: Meet) -> Bool {
  every number: RunNumber {
    old_run = before.find(number)
    new_run = @find(number)
    (old_run is none and new_run is none)
      or (goes_forward(old_run, new_run) and moves_version(old_run, new_run))
  }
}

// R13
pub fn Meet.is_ready_to_sign(self, number: RunNumber, version: Size) -> Bool {
  run = @runs.get(number) else return false
  run.phase is :stopped
    and run.version == version
    and results.entries(number, run, @readings).all(entry => entry.flag is :ok)
}
