// R24. Saves changes to the meet in such a way that a STOP's OK can be trusted on a failing disk.
//
// A change that fails can stay in the store's log, where a restart finds it, though the meet in
// memory doesn't show it. A run that may have such a STOP is *in doubt*, and a repeat of its
// earlier STOP mustn't get OK. The store takes the failed change out before it saves another, so
// any save that works settles every doubt.
import error
import server/rules
import ./fields { RunNumber, Stamp }
import ./meet { Meet, database }
import ./protocol { Command }
import ./refusal { Refusal }

// Call this before answering a command. If it's a repeated STOP whose run is in doubt, this fails
// until the disk works again.
pub fn settle_before(command: Command) {
  if command is :stop(number, stamp) and is_doubtful_repeat(number, stamp) {
    save(command, state => state.save_again(number))
  }
}

// Whether the run holds this stop stamp, but a restart might replace it.
fn is_doubtful_repeat(number: RunNumber, stamp: Stamp) -> Bool {
  Doubts.has(number) and database.state().get(number)?.stop_stamp == stamp
}

// Makes an edit on a command's behalf, and returns its result once it's on disk.
pub fn save<T: Copy + Owned>(command: Command, make_edit: fn(edit Meet) -> T fails Refusal) -> T {
  // The doubt is noted first, so that it stands even if a panic or a limit ends this request.
  new_doubt: RunNumber? = if command is :stop(number, _) and Doubts.add(number) {
    number
  } else {
    none
  }

  outcome = database.change(
    rules.no_caller(),
    (state, _) => make_edit(edit state),
  ) catch error.Error(failure) {
    if new_doubt is some(number) and failure.had_no_effect() { Doubts.remove(number) }
    fail failure
  }

  Doubts.clear()
  outcome
}

// These are kept only in memory, since after a restart the meet shows all that its log holds.
pub shared port Doubts = DoubtfulRuns { has, add, remove, clear }

pub type DoubtfulRuns { numbers: Set<RunNumber> = Set() }

pub fn DoubtfulRuns.new() -> DoubtfulRuns { DoubtfulRuns {} }

fn DoubtfulRuns.has(self, number: RunNumber) -> Bool { @numbers.has(number) }

// Returns false if the run was in doubt already.
fn DoubtfulRuns.add(edit self, number: RunNumber) -> Bool { @numbers.add(number) }

fn DoubtfulRuns.remove(edit self, number: RunNumber) { @numbers.swap_remove(number) }

fn DoubtfulRuns.clear(edit self) { @numbers.clear() }
