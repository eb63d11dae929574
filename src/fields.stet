// The values that requests carry. Each one's range is part of its type, so it's checked once, where
// it's read from a request or from the disk.

pub const max_race_ms = 7_200_000
pub const max_stamp = 999_999_999_999_999

pub type RunNumber = Int where 1 <= it <= 999_999
pub type Event = Int where 1 <= it <= 999
pub type Heat = Int where 1 <= it <= 999
pub type HeatCount = Int where 0 <= it <= 999
pub type Lane = Int where 0 <= it <= 9
pub type Lanes = List<Lane> where it.size > 0 and every i in 1..it.size { it[i - 1] < it[i] }
pub type RaceTime = Int where 1 <= it <= max_race_ms
pub type Stamp = Int where 0 <= it <= max_stamp  // Milliseconds on the pool clock.
pub type Version = Int where 0 <= it <= 999_999_999
pub type ItemNumber = Int where 1 <= it <= 9_999  // Where a page begins.

// What ARM says about a run. `min_time` is the shortest believable race time.
pub data Setup { event: Event, heat: Heat, lanes: Lanes, min_time: RaceTime }

// What CLOSE says about an event. `count` is how many heats the referee expects.
pub data Closing { version: Version, count: HeatCount }

pub table Source | letter: u8 {
  pad            | 'P'
  button_a       | 'A'
  button_b       | 'B'
  button_c       | 'C'
}

pub data Reading { lane: Lane, source: Source, stamp: Stamp }

// What the referee says of a lane. `auto` leaves it to the readings.
pub type Ruling = time(RaceTime) | disqualified | did_not_start | did_not_finish | auto
