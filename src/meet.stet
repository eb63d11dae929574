// The meet's stored state, and the requests that change it.
part meet_events, meet_promises, meet_rules, meet_validity, meet_verdicts

import server/saved_state
import server/store
import ./events { EventRuns }
import ./fields { Closing, Event, Heat, Lane, Reading, Ruling, RunNumber, Setup, Stamp, Version }
import ./readings { Readings }
import ./refusal { Refusal }
import ./results
import ./runs { Run }
import ./standings

const max_runs = 5_000

// A void run is in neither index, so it holds up no other run.
data RunIndexes { heat: store.Index<(Event, Heat)>, stop: store.Index<Stamp> }

RunIndexes is store.Indexes<RunNumber, Run> {
  fn add_keys(edit self, _number: RunNumber, run: Run) {
    if run.phase is :void { return }
    @heat.add_unique((run.setup.event, run.setup.heat))
    if run.stop_stamp is some(stamp) { @stop.add(stamp) }
  }
}

pub type Meet {
  // Runs are numbered from 1 with no gaps, and are never removed.
  runs: store.Table<RunNumber, Run, store.InMemory, RunIndexes> = store.Table(),
  pub readonly readings: Readings = Readings(),
  // The CLOSE that closed each event. Every other event is open.
  closings: store.Table<Event, Closing> = store.Table(),
}

pub Meet is store.Tables

pub const database = saved_state.Database<Meet>.new()

pub fn Meet.new() -> Meet { Meet {} }

pub fn Meet.run(self, number: RunNumber) -> Run fails Refusal {
  @runs.get(number) else fail :no_run
}

pub fn Meet.get(self, number: RunNumber) -> Run? { @runs.get(number) }

// R17
pub fn Meet.runs_of(self, event: Event) -> EventRuns fails Refusal {
  claim if @event_runs(event).is_empty() {
    fails :no_event
  } else {
    succeeds and identical(result, @event_runs(event))
  }

  claim if @is_valid() { succeeds == @has_event(event) }

  // They're all of its runs, each once, and just one for each heat isn't void.
  claim if @is_valid() and succeeds {
    standings.swims_each_heat_once(result) and every number: RunNumber {
      if @run_in(event, number) is some(run) {
        any item in result { identical(item, (number, run)) }
      }
    }
  }

  var found: EventRuns = []
  for number in 1..max_runs + 1 {
    invariant identical(found, @runs_below(event, number))

    if @runs.get(number) is some(run) and run.setup.event == event { found.push((number, run)) }
  }

  if found.is_empty() { fail :no_event }
  found
}

pub fn Meet.is_closed(self, event: Event) -> Bool { @closings.has(event) }

pub spec fn Meet.find(self, number: RunNumber) -> Run? { @runs.row(number) }

// Whether every other run, and all of its readings, are just as they were in `before`.
pub spec fn Meet.differs_only_in(self, before: Meet, number: RunNumber?) -> Bool {
  @readings.differs_only_in(before.readings, number) and every other: RunNumber {
    number == other or identical(@find(other), before.find(other))
  }
}

pub fn Meet.next_number(self) -> Int {
  // It's one more than the highest so far, so no number is used twice (R3).
  claim if @is_valid() {
    1 <= result <= 5_001
      and every number: RunNumber { (@runs.row(number) is none) == (number >= result) }
  }

  @runs.size() + 1
}

pub fn Meet.active_run(self) -> RunNumber? {
  // R2. This looks only at the latest run, but no other is active.
  claim if @is_valid() {
    every number: RunNumber { @is_active(number) == (result == number) }
  }

  latest = try RunNumber.of(@runs.size())
  if (try @runs.get(latest)).phase.is_active { latest } else { none }
}

// R3
pub fn Meet.arm(edit self, number: RunNumber, setup: Setup) fails Refusal {
  claim if fails { identical(self, old self) }
  claim if (old self).is_valid() {
    match (old self).verdict_on_arm(number, setup) {
      :repeat => succeeds and identical(self, old self)
      :refused(reason) => fails refusal and refusal == reason
      :accepted => succeeds
        and @runs.differs_only_at(old @runs, number)
        and identical(@readings, old @readings)
        and @runs.row(number) is some(now)
        and now.setup == setup
        and now.phase is :armed
        and now.version == 0
        and every lane: Lane { now.last_rule(lane) is none }
    }
  }

  if @runs.get(number) is some(run) {
    if run.setup == setup { return }
    fail :conflict
  }

  if number != @next_number() { fail :sequence }
  if @active_run() is not none { fail :busy }
  if @is_closed(setup.event) { fail :closed }
  if @is_heat_taken(setup) { fail :duplicate }
  if @runs.size() >= max_runs { fail :full }
  @runs.insert(number, Run(setup))
}

fn Meet.is_heat_taken(self, setup: Setup) -> Bool {
  claim result == any number: RunNumber { @holds_heat(number, setup) }

  // The index lists just those runs, and if it isn't empty, its first key is one of them.
  spec holders = @runs.rows_with(it => it.heat, (setup.event, setup.heat))
  prove if holders.size() > 0 { holders.has(holders.keys()[0]) }
  @runs.count_by(it => it.heat, (setup.event, setup.heat)) > 0
}

// R4
pub fn Meet.start(edit self, number: RunNumber, stamp: Stamp) fails Refusal {
  claim if fails { identical(self, old self) }
  claim match (old self).verdict_on_start(number, stamp) {
    :repeat => succeeds and identical(self, old self)
    :refused(reason) => fails refusal and refusal == reason
    :accepted => succeeds
      and (old @runs).row(number) is some(was)
      and @only_edited_run(old self, number) is some(now)
      and now.phase is :running
      and now.start_stamp == stamp
      and now.version == was.version + 1
      and now.has_rules_of(was)
  }

  last_to_stop = @runs.all_by(it => it.stop).reversed().limit(1).values()
  latest_stop = last_to_stop.first()?.stop_stamp
  @edit_run(number, run => run.start(stamp, latest_stop))
}

// R6. Returns how many of the readings were new.
pub fn Meet.hit(edit self, number: RunNumber, given: [Reading]) -> Size fails Refusal {
  // **P4.** A refusal changes nothing.
  claim if fails { identical(self, old self) }

  // Otherwise the named run holds its old readings and those given, and no other run is changed.
  // Stamps are kept in sets, so each is held once.
  claim if succeeds { @readings.is_extension_of(old @readings, number, given) }
  claim @runs.differs_only_at(old @runs, number)
  claim @readings.differs_only_in(old @readings, number)

  // The version rises by the number in the reply, and the rest of the run stays as it was. A repeat
  // changes nothing (R12 and R16).
  claim if succeeds {
    (old @runs).row(number) is some(was)
      and @runs.row(number) is some(now)
      and now.version == was.version + result
      and now.phase == was.phase
      and now.setup == was.setup
      and now.has_stamps_of(was)
      and now.has_rules_of(was)
  }

  claim if succeeds and result == 0 { identical(self, old self) }
  claim if every reading in given { (old @readings).has(number, reading) } {
    identical(self, old self)
  }

  // A run that still takes readings refuses those of its own lanes only for lack of room.
  claim if (old @runs).row(number) is some(named)
      and named.phase is not :final | :void
      and given.all(reading => named.setup.lanes.has(reading.lane)) {
    succeeds or fails :full
  }

  // The checks come in R6's order, and the answer is the number of new readings.
  claim match (old self).verdict_on_hit(number, given) {
    :repeat => succeeds and result == 0
    :refused(reason) => fails refusal and refusal == reason
    :accepted => succeeds and result == (old @readings).new_ones(number, given).size
  }

  // The total stays right, and both limits on readings are kept.
  claim if (old @readings).is_valid() { @readings.is_valid() }

  var run = @run(number)
  fresh = @readings.new_among(number, given)
  if fresh.is_empty() { return 0 }
  if not run.takes_readings() { fail :state }
  if not fresh.all(reading => run.setup.lanes.has(reading.lane)) { fail :lane }
  if not @readings.has_room(number, fresh) { fail :full }

  @readings.add(number, fresh)
  run.count_new_readings(fresh.size)
  @runs.put(number, run)
  fresh.size
}

// R5, R23 and R25
pub fn Meet.stop(edit self, number: RunNumber, stamp: Stamp) fails Refusal {
  claim if fails { identical(self, old self) }
  claim match (old self).verdict_on_stop(number, stamp) {
    :repeat => succeeds and identical(self, old self)
    :refused(reason) => fails refusal and refusal == reason
    :accepted => succeeds
      and (old @runs).row(number) is some(was)
      and @only_edited_run(old self, number) is some(now)
      and now.phase == (if was.phase is :final { :final } else { :stopped })
      and now.start_stamp == was.start_stamp
      and now.stop_stamp == stamp
      and now.replaced_stops
        == if was.stop_stamp is some(replaced) {
          was.replaced_stops + [replaced]
        } else {
          was.replaced_stops
        }
      and now.version == was.version + Int(was.phase is not :final)
      and now.has_rules_of(was)
  }

  // A signed result stays as it is.
  claim if (old @runs).row(number) is some(signed) and signed.phase is :final {
    @runs.row(number) is some(kept)
      and results.entries(number, kept, @readings) == results.entries(number, signed, @readings)
  }

  was = @run(number)
  if was.stop_stamp == stamp { return }

  var now = copy was
  match was.phase {
    :armed | :void => fail :state
    :running => now.stop(stamp)
    :stopped => now.correct_stop(stamp, @has_later_start_by(number, stamp))
    :final => {
      now.shorten(stamp)
      if results.entries(number, now, @readings) != results.entries(number, was, @readings) {
        fail :state
      }
    }
  }

  @runs.put(number, now)
}

// Whether a run with a higher number, which isn't void, started at or before `stamp`.
fn Meet.has_later_start_by(self, number: RunNumber, stamp: Stamp) -> Bool {
  claim result == any later: RunNumber { later > number and @had_started_by(later, stamp) }

  @runs.all().after(number).values().any(run => {
    run.phase is not :void and run.start_stamp is some(start) and start <= stamp
  })
}

// R10
pub fn Meet.rule(edit self, number: RunNumber, version: Version, lane: Lane, ruling: Ruling)
    fails Refusal {
  claim if fails { identical(self, old self) }
  claim match (old self).verdict_on_rule(number, version, lane, ruling) {
    :repeat => succeeds and identical(self, old self)
    :refused(reason) => fails refusal and refusal == reason
    :accepted => succeeds
      and (old @runs).row(number) is some(was)
      and @only_edited_run(old self, number) is some(now)
      and now.phase is :stopped
      and now.has_stamps_of(was)
      and now.version == was.version + 1
      and now.last_rule(lane) == (version, ruling)
      and every other: Lane {
        other == lane or now.last_rule(other) == was.last_rule(other)
      }
  }

  @edit_run(number, run => run.rule(version, lane, ruling))
}

// R13
pub fn Meet.finalize(edit self, number: RunNumber, version: Version) fails Refusal {
  claim if fails { identical(self, old self) }
  claim match (old self).verdict_on_final(number, version) {
    :repeat => succeeds and identical(self, old self)
    :refused(reason) => fails refusal and refusal == reason
    :accepted => succeeds
      and (old @runs).row(number) is some(was)
      and @only_edited_run(old self, number) is some(now)
      and now.phase is :final
      and now.has_stamps_of(was)
      and now.version == version
      and now.has_rules_of(was)
  }

  entries = results.entries(number, @run(number), @readings)
  needs_review = entries.any(entry => entry.flag is :check)
  @edit_run(number, run => run.finalize(version, needs_review))
}

// R14
pub fn Meet.void(edit self, number: RunNumber) fails Refusal {
  claim if fails { identical(self, old self) }
  claim match (old self).verdict_on_void(number) {
    :repeat => succeeds and identical(self, old self)
    :refused(reason) => fails refusal and refusal == reason
    :accepted => succeeds
      and (old @runs).row(number) is some(was)
      and @only_edited_run(old self, number) is some(now)
      and now.phase is :void
      and now.has_stamps_of(was)
      and now.version == was.version
      and now.has_rules_of(was)
  }

  @edit_run(number, run => run.void())
}

// R22
pub fn Meet.close(edit self, event: Event, closing: Closing) fails Refusal {
  claim if fails { identical(self, old self) }
  claim identical(@runs, old @runs) and identical(@readings, old @readings)
  claim @closings.differs_only_at(old @closings, event)
  claim if succeeds { @closing(event) == closing }
  claim if (old self).closing(event) is not none { identical(self, old self) }
  claim if (old self).is_valid() {
    match (old self).verdict_on_close(event, closing) {
      :repeat | :accepted => succeeds
      :refused(reason) => fails refusal and refusal == reason
    }
  }

  event_runs = @runs_of(event)
  if @closings.get(event) == closing { return }
  if @is_closed(event) or not event_runs.all(((_, run)) => run.has_ended()) { fail :state }
  if closing.version != events.version(event_runs) { fail :stale }
  if event_runs.count(((_, run)) => run.phase is :final) != closing.count { fail :review }
  @closings.insert(event, closing)
}

// R24. Changes nothing, but has the store write the run's row.
pub fn Meet.save_again(edit self, number: RunNumber) fails Refusal {
  claim every any_run: RunNumber { identical(@find(any_run), (old self).find(any_run)) }
  claim identical(@readings, old @readings) and identical(@closings, old @closings)

  @runs.put(number, @run(number))
}

// A repeat leaves the run as it was, and then nothing is written to the disk.
fn Meet.edit_run(edit self, number: RunNumber, make_edit: fn(edit Run) fails Refusal)
    fails Refusal {
  before = @run(number)
  var after = copy before
  make_edit(edit after)
  if after != before { @runs.put(number, after) }
}

// Returns the named run, provided that its setup, every other run and all of the readings are just
// as they were in `before`.
spec fn Meet.only_edited_run(self, before: Meet, number: RunNumber) -> Run? {
  was = try before.runs.row(number)
  now = try @runs.row(number)
  is_rest_alone = now.setup == was.setup
    and @runs.differs_only_at(before.runs, number)
    and identical(@readings, before.readings)
  if is_rest_alone { now } else { none }
}
