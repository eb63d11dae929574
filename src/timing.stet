// How stamps become times and places (R7 to R11). These functions know nothing about runs.
must not panic

import ./fields { RaceTime, Stamp }

const max_agreeing_gap_ms = 300

// Milliseconds since the start. It isn't a RaceTime, since a race that nobody has stopped can go on
// for longer than those allow.
pub type Elapsed = Int where 0 <= it <= fields.max_stamp

pub type ButtonTimes = List<Elapsed> where it.size <= 3

pub table Basis  | word: Str {
  pad            | "PAD"
  median         | "MEDIAN"
  mean           | "MEAN"
  single         | "SINGLE"
  no_time        | "NONE"
  manual         | "MANUAL"
  disqualified   | "DQ"
  did_not_start  | "DNS"
  did_not_finish | "DNF"
}

pub table Flag | word: Str {
  ok           | "OK"
  check        | "CHECK"
}

pub data Outcome { time: Elapsed?, basis: Basis, flag: Flag }

// ## Picking

pub spec fn counts(stamp: Int, start: Stamp?, min_time: Int, stop: Stamp?) -> Bool {
  start is some(started) and stamp >= started + min_time and if stop is some(end) { stamp <= end }
}

// R7. Returns the stamp to use, out of those from one source.
pub fn pick(stamps: [Stamp], start: Stamp?, min_time: RaceTime, stop: Stamp?) -> Stamp? {
  // **P1.** It's the least stamp that counts, and there's none only if none counts.
  claim (result is none) == every stamp in stamps { not counts(stamp, start, min_time, stop) }
  claim if result is some(picked) {
    stamps.has(picked) and counts(picked, start, min_time, stop) and every stamp in stamps {
      if counts(stamp, start, min_time, stop) { picked <= stamp }
    }
  }

  earliest = (try start) + min_time
  least = try stamps.filter(stamp => stamp >= earliest).min()
  if stop is some(end) and least > end { none } else { least }
}

// ## Settling

// R8, worked out without sorting.
spec fn backup_time(buttons: [Elapsed]) -> Int {
  match buttons {
    [a] => a
    [a, b] => (a + b) / 2
    [a, b, c] => max(min(a, b), min(max(a, b), c))
    else => 0
  }
}

spec fn backup_basis(buttons: [Elapsed]) -> Basis {
  match buttons.size {
    0 => :no_time
    1 => :single
    2 => :mean
    else => :median
  }
}

spec fn are_close(a: Int, b: Int) -> Bool { -300 <= a - b <= 300 }

// R9. Settles a lane that has no ruling.
pub fn settle(pad: Elapsed?, buttons: ButtonTimes) -> Outcome {
  // **P2.** Any time at all gives a time, which lies between the least and the greatest given.
  claim (result.time is none) == (pad is none and buttons.is_empty())
  claim if result.time is some(time) {
    ((pad is some(low) and low <= time) or buttons.any(button => button <= time))
      and ((pad is some(high) and time <= high) or buttons.any(button => time <= button))
  }

  // Only two or three buttons can overrule the pad, and only by disagreeing with it.
  claim (result.basis is :pad)
    == (pad is some(touch) and (buttons.size < 2 or are_close(touch, backup_time(buttons))))
  claim if result.time is some(time) {
    if result.basis is :pad { pad == time } else { time == backup_time(buttons) }
  }

  // Any other basis says how many buttons there were (R8).
  claim result.basis is :pad or result.basis == backup_basis(buttons)

  // A pad and a backup that disagree are never passed without the referee.
  claim if pad is some(touch) and not buttons.is_empty() {
    (result.flag is :ok) == are_close(touch, backup_time(buttons))
  }

  // A pad by itself is trusted. With no pad, it takes three buttons, or two that agree.
  claim if pad is not none and buttons.is_empty() { result.flag is :ok }
  claim if pad is none {
    (result.flag is :ok) == (buttons.size == 3 or (buttons is [a, b] and are_close(a, b)))
  }

  // The referee is always asked about a lane with no time, or one that a single button timed.
  claim if result.flag is :ok {
    result.time is not none and (pad is not none or buttons.size >= 2)
  }

  backup = settle_by_buttons(buttons)
  pad_time = pad else return backup
  by_pad = Outcome { time: pad_time, basis: :pad, flag: :ok }
  if backup.time is some(time) and not agree(pad_time, time) {
    return Outcome { ..if buttons.size == 1 { by_pad } else { backup }, flag: :check }
  }

  by_pad
}

fn settle_by_buttons(buttons: ButtonTimes) -> Outcome {
  match buttons.sorted() {
    [] => Outcome { time: none, basis: :no_time, flag: :check }
    [only] => Outcome { time: only, basis: :single, flag: :check }
    [a, b] => Outcome {
      time: (a + b) / 2,
      basis: :mean,
      flag: if agree(a, b) { :ok } else { :check },
    }
    [_, middle, ..] => Outcome { time: middle, basis: :median, flag: :ok }
  }
}

fn agree(a: Elapsed, b: Elapsed) -> Bool { (a - b).abs() <= max_agreeing_gap_ms }

// ## Placing

// R11
pub fn cut_to_hundredths(time: Elapsed) -> Int {
  claim result * 10 <= time < result * 10 + 10

  time / 10
}

// R11. The times are in hundredths.
pub fn places(times: [Int?]) -> List<Int?> {
  // **P3.** Just the items that have a time have a place: one plus the count of smaller times.
  claim result.size == times.size
  claim every i, item in times {
    match item {
      some(time) => result[i] == 1 + times.count(other => other is some(rival) and rival < time)
      none => result[i] is none
    }
  }

  times.map(
    item => item.map(time => 1 + times.count(other => other is some(rival) and rival < time))
  )
}

// Nobody is placed behind a slower swimmer or level with one, and equal times share a place.
pub proof fn places_follow_times(times: [Int?], i: Size, j: Size) {
  require i < times.size, j < times.size
  claim if times[i] is some(mine) and times[j] is some(theirs) {
    places(times)[i] is some(my_place)
      and places(times)[j] is some(their_place)
      and (mine < theirs) == (my_place < their_place)
      and (mine == theirs) == (my_place == their_place)
  }
}
