// One attempt to swim a heat, and the rules that need no other run.
import server/store
import ./fields { Lane, Ruling, Setup, Stamp, Version }
import ./refusal { Refusal }

const max_corrections = 10

pub table Phase | word: Str | is_active: Bool {
  armed         | "ARMED"   | true
  running       | "RUNNING" | true
  stopped       | "STOPPED" | false
  final         | "FINAL"   | false
  void          | "VOID"    | false
}

// A RULE that was accepted. It's kept even for AUTO, so that its repeat is recognised.
data AcceptedRule { version: Version, ruling: Ruling }

pub type Run {
  pub readonly setup: Setup,
  pub readonly phase: Phase = :armed,
  pub readonly start_stamp: Stamp? = none,
  pub readonly stop_stamp: Stamp? = none,
  pub readonly version: Size = 0,
  last_rules: Map<Lane, AcceptedRule> = Map(),
  // The stop stamp that each correction replaced, oldest first.
  pub readonly replaced_stops: List<Stamp> = [],
}
  // A run has the stamps that its phase needs, and no others. A void one keeps any that it had.
  claim match @phase {
    :armed => @start_stamp is none and @stop_stamp is none
    :running => @start_stamp is not none and @stop_stamp is none
    :stopped | :final => @stop_stamp is not none
    :void => true
  }

  // R5
  claim if @stop_stamp is some(stop) {
    @start_stamp is some(start) and 1 <= stop - start <= 7_200_000
  }

  // R23. Only a run that has been stopped can have been corrected.
  claim @stop_stamp is not none or @replaced_stops.is_empty()

pub Run is store.Row, Equal

pub fn Run.new(setup: Setup) -> Run { Run { setup } }

pub fn Run.has_stamps_of(self, other: Run) -> Bool {
  @start_stamp == other.start_stamp
    and @stop_stamp == other.stop_stamp
    and @replaced_stops == other.replaced_stops
}

pub fn Run.has_rules_of(self, other: Run) -> Bool {
  claim result == every lane: Lane { @last_rule(lane) == other.last_rule(lane) }

  @last_rules == other.last_rules
}

// The version and value of the lane's last accepted RULE.
pub spec fn Run.last_rule(self, lane: Lane) -> (Version, Ruling)? {
  rule = try @last_rules.get(lane)
  (rule.version, rule.ruling)
}

// R4. `latest_stop` is the last stop stamp of any run that's stopped or final.
pub fn Run.start(edit self, stamp: Stamp, latest_stop: Stamp?) fails Refusal {
  if @start_stamp == stamp { return }
  if @phase is not :armed { fail :state }
  if latest_stop is some(stop) and stamp <= stop { fail :clock }
  @phase = :running
  @start_stamp = stamp
  @version += 1
}

// R5. This is the run's first STOP.
pub fn Run.stop(edit self, stamp: Stamp) fails Refusal {
  require @phase is :running

  if not @can_last_until(stamp) { fail :clock }
  @phase = :stopped
  @stop_stamp = stamp
  @version += 1
}

// R23. `overlaps_later_race` says whether a later run that isn't void had started by `stamp`.
pub fn Run.correct_stop(edit self, stamp: Stamp, overlaps_later_race: Bool) fails Refusal {
  require @phase is :stopped, @stop_stamp != stamp

  if not @can_last_until(stamp) or overlaps_later_race { fail :clock }
  @replace_stop(stamp)
  @version += 1
}

// R25. Gives a final run an earlier stop stamp, and refuses only with STATE. The caller checks that
// its entries stay the same.
pub fn Run.shorten(edit self, stamp: Stamp) fails Refusal {
  require @phase is :final

  stop = @stop_stamp else panic("a final run has a stop stamp")
  if not @can_last_until(stamp) or stamp >= stop { fail :state }
  @replace_stop(stamp) catch _ { fail :state }
}

// What both kinds of correction share: a run has ten at most, and never goes back to an old stamp.
fn Run.replace_stop(edit self, stamp: Stamp) fails Refusal {
  require @can_last_until(stamp)

  if @replaced_stops.size >= max_corrections { fail :full }

  // This may be a late copy of an earlier STOP, which mustn't undo the correction.
  if @replaced_stops.has(stamp) { fail :stale }
  @replaced_stops.push(@stop_stamp else panic("a run that's corrected has a stop stamp"))
  @stop_stamp = stamp
}

// Returns the run as it would be with this stop stamp, if that's between its two stamps.
pub spec fn Run.cut_at(self, stamp: Stamp) -> Run? {
  if (try @start_stamp) < stamp < (try @stop_stamp) {
    Run { ..self, stop_stamp: stamp }
  } else {
    none
  }
}

fn Run.can_last_until(self, stamp: Stamp) -> Bool {
  start = @start_stamp else panic("a run that has started has a start stamp")
  1 <= stamp - start <= fields.max_race_ms
}

pub fn Run.takes_readings(self) -> Bool { @phase is :armed | :running | :stopped }

pub fn Run.has_ended(self) -> Bool { @phase is :final | :void }

// R12
pub fn Run.count_new_readings(edit self, count: Size) { @version += count }

// R10
pub fn Run.rule(edit self, version: Version, lane: Lane, ruling: Ruling) fails Refusal {
  accepted = AcceptedRule { version, ruling }
  if @last_rules.get(lane) == accepted { return }
  if @phase is not :stopped { fail :state }
  if not @setup.lanes.has(lane) { fail :lane }
  if version != @version { fail :stale }
  @last_rules[lane] = accepted
  @version += 1
}

pub fn Run.ruling(self, lane: Lane) -> Ruling {
  claim result == if @last_rule(lane) is some((_, value)) { value } else { :auto }

  @last_rules.get(lane)?.ruling else :auto
}

// R13. `needs_review` says whether any lane is flagged CHECK.
pub fn Run.finalize(edit self, version: Version, needs_review: Bool) fails Refusal {
  if @phase is :final and version == @version { return }
  if @phase is not :stopped { fail :state }
  if version != @version { fail :stale }
  if needs_review { fail :review }
  @phase = :final
}

// R14. The run keeps what it held, so that repeats are still recognised.
pub fn Run.void(edit self) fails Refusal {
  if @phase is :final { fail :state }
  @phase = :void
}
