// Carries out a command on the meet, and returns the reply that follows the tag.
import ./events
import ./fields { Event, Lane, Reading, RunNumber }
import ./meet { Meet, Verdict }
import ./protocol { Command }
import ./refusal { Refusal }

pub fn run_command(edit state: Meet, command: Command) -> Text fails Refusal {
  // R1. A refusal changes nothing, and no command changes a run that it doesn't name.
  claim if fails { identical(state, old state) }
  claim state.differs_only_in(old state, named_run(command))

  // The proofs of the store's rules start from these.
  claim state.runs_follow(old state)
  claim if (old state).is_valid() { state.is_valid() }

  // A command is taken for a repeat, refused or accepted just as the spec says. Once it has been
  // accepted, a copy of it is a repeat.
  claim if (old state).is_valid() {
    match verdict(old state, command) {
      :repeat => succeeds and identical(state, old state)
      :refused(reason) => fails refusal and refusal == reason
      :accepted => succeeds
        and moves_as_asked(old state, state, command)
        and verdict(state, command) is :repeat
    }
  }

  // An OK means that the meet now holds what was asked for.
  claim if succeeds { is_carried_out(state, command) }
  claim if succeeds {
    result
      == if command is :hit(number, given) {
        "OK " + signed_decimal((old state).readings.new_ones(number, given).size)
      } else {
        "OK"
      }
  }

  // A command takes effect once at most, however late a copy of it arrives. One that changes the
  // meet is spent from then on, and a spent one changes nothing.
  claim identical(state, old state) or is_spent(state, command)
  claim every other: Command {
    if is_spent(old state, other) { is_spent(state, other) }
  }

  claim if is_spent(old state, command) { identical(state, old state) }

  // R13. A run becomes final only by a FINAL that gives its version, when it's ready to sign.
  claim every number: RunNumber {
    if state.find(number)?.phase == :final and (old state).find(number)?.phase != :final {
      command is :final(named, version)
        and named == number
        and (old state).is_ready_to_sign(number, version)
    }
  }

  // No reading is lost or made up, and only a RULE for a lane changes its ruling.
  claim every number: RunNumber, reading: Reading {
    state.readings.has(number, reading)
      == ((old state).readings.has(number, reading)
        or (succeeds and command is :hit(named, given) and named == number and given.has(reading)))
  }

  claim every number: RunNumber, lane: Lane {
    (command is :rule(named, _, ruled, _) and named == number and ruled == lane)
      or (state.find(number)?.ruling(lane) else :auto)
        == ((old state).find(number)?.ruling(lane) else :auto)
  }

  // R18. Each change to a run counts towards its event's version, unless the run was final (R25).
  // Nothing else does.
  claim if (old state).is_valid() {
    every number: RunNumber {
      (was, now) = ((old state).find(number), state.find(number))
      rise = events.changes_to(now) - events.changes_to(was)
      if named_run(command) != number or verdict(old state, command) is not :accepted {
        identical(now, was)
      } else if was?.phase == :final {
        command is :stop(_, _) and rise == 0
      } else {
        rise > 0
          and rise
            == Int(command is :arm(_, _) | :final(_, _) | :void(_))
              + (now?.version else 0)
              - (was?.version else 0)
      }
    }
  }

  // R22. An event is closed only by a CLOSE that gives its version and its number of final runs,
  // when none of its results can change any more. Nothing opens it again.
  claim if (old state).is_valid() {
    every event: Event {
      state.closing(event) == (old state).closing(event)
        or (command is :close(named, closing)
          and named == event
          and (old state).closing(event) is none
          and (old state).all_runs_have_ended(event)
          and closing.version == (old state).event_version(event)
          and closing.count == (old state).final_runs(event))
    }
  }

  match command {
    :arm(number, setup) => state.arm(number, setup)
    :start(number, stamp) => state.start(number, stamp)
    :hit(number, readings) => return "OK {state.hit(number, readings)}"
    :stop(number, stamp) => state.stop(number, stamp)
    :rule(number, version, lane, ruling) => state.rule(number, version, lane, ruling)
    :final(number, version) => state.finalize(number, version)
    :void(number) => state.void(number)
    :close(event, closing) => state.close(event, closing)
  }

  "OK"
}

// Answers a command that has nothing to save, which is a repeat or one that's refused. Returns none
// for any other.
pub fn reply_without_change(state: Meet, command: Command) -> Text? fails Refusal {
  claim if state.is_valid() {
    match verdict(state, command) {
      :repeat => succeeds and result == if command is :hit(_, _) { "OK 0" } else { "OK" }
      :refused(reason) => fails refusal and refusal == reason
      :accepted => succeeds and result is none
    }
  }

  // There's never an OK for something that the meet doesn't hold yet.
  claim if state.is_valid() and succeeds and result is not none { is_carried_out(state, command) }

  var draft = copy state

  // allow(lost-edit): this is a dry run.
  reply = run_command(edit draft, command)

  // Any change shows in the named run or event, since even a new reading raises its run's version.
  is_repeat = match command {
    :arm(number, _)
      | :start(number, _)
      | :hit(number, _)
      | :stop(number, _)
      | :rule(number, _, _, _)
      | :final(number, _)
      | :void(number) => draft.get(number) == state.get(number)
    :close(event, _) => draft.is_closed(event) == state.is_closed(event)
  }

  if is_repeat { reply } else { none }
}

spec fn named_run(command: Command) -> RunNumber? {
  match command {
    :arm(number, _) | :start(number, _) | :hit(number, _) | :stop(number, _) => number
    :rule(number, _, _, _) | :final(number, _) | :void(number) => number
    :close(_, _) => none
  }
}

spec fn verdict(state: Meet, command: Command) -> Verdict {
  match command {
    :arm(number, setup) => state.verdict_on_arm(number, setup)
    :start(number, stamp) => state.verdict_on_start(number, stamp)
    :hit(number, given) => state.verdict_on_hit(number, given)
    :stop(number, stamp) => state.verdict_on_stop(number, stamp)
    :rule(number, version, lane, ruling) => state.verdict_on_rule(number, version, lane, ruling)
    :final(number, version) => state.verdict_on_final(number, version)
    :void(number) => state.verdict_on_void(number)
    :close(event, closing) => state.verdict_on_close(event, closing)
  }
}

// The phase and the version that an accepted command leaves its run with (R12).
spec fn moves_as_asked(before: Meet, after: Meet, command: Command) -> Bool {
  named = named_run(command) else return true
  now = after.find(named) else return false
  was = before.find(named) else return now.phase is :armed and now.version == 0
  rise = now.version - was.version
  match command {
    :arm(_, _) | :close(_, _) => false
    :start(_, _) => now.phase is :running and rise == 1
    :hit(number, given) =>
      now.phase == was.phase and rise == before.readings.new_ones(number, given).size
    :stop(_, _) if was.phase is :final => now.phase is :final and rise == 0
    :stop(_, _) | :rule(_, _, _, _) => now.phase is :stopped and rise == 1
    :final(_, _) => now.phase is :final and rise == 0
    :void(_) => now.phase is :void and rise == 0
  }
}

spec fn is_carried_out(state: Meet, command: Command) -> Bool {
  if command is :close(event, closing) { return state.closing(event) == closing }
  named_run(command) is some(named) and state.find(named) is some(run) and match command {
    :arm(_, setup) => run.setup == setup
    :start(_, stamp) => run.start_stamp == stamp
    :hit(number, given) => every reading in given { state.readings.has(number, reading) }
    :stop(_, stamp) => run.stop_stamp == stamp
    :rule(_, _, lane, ruling) => run.ruling(lane) == ruling
    :final(_, version) => run.phase is :final and run.version == version
    :void(_) => run.phase is :void
    :close(_, _) => false
  }
}

// A later ruling can replace a RULE's, but by then the run is past that RULE's version. A
// correction can replace a STOP's stamp, but the run remembers it.
spec fn is_spent(state: Meet, command: Command) -> Bool {
  match command {
    :rule(number, version, _, _) => state.find(number) is some(run) and run.version > version
    :stop(number, stamp) =>
      state.find(number) is some(run) and (run.stop_stamp == stamp or run.replaced_stops.has(stamp))
    else => is_carried_out(state, command)
  }
}
