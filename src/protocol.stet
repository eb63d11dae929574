// Reads a datagram as a request. The checks are in the order of the spec's list of failures.
must not panic

import ./fields {
  Closing, Event, Heat, HeatCount, ItemNumber, Lane, Lanes, RaceTime, Reading, Ruling, RunNumber,
  Setup, Source, Stamp, Version,
}
import ./refusal { Refusal }

const max_request_size = 1_200
const max_tag_size = 16

// A command may change the meet, and a query only reads it.
pub type Request = command(Command) | query(Query)

pub type Command =
  | arm(RunNumber, Setup)
  | start(RunNumber, Stamp)
  | hit(RunNumber, List<Reading>)
  | stop(RunNumber, Stamp)
  | rule(RunNumber, Version, Lane, Ruling)
  | final(RunNumber, Version)
  | void(RunNumber)
  | close(Event, Closing)

pub type Query =
  | status
  | result(RunNumber)
  | heats(Event, ItemNumber)
  | standings(Event, ItemNumber)

// Returns the tag for the reply, whatever else is wrong with the datagram.
pub fn reply_tag(datagram: [u8]) -> Text {
  (first_word, _) = without_final_lf(datagram).cut(' ')
  if is_tag(first_word) { first_word.utf8_lossy() } else { "*" }
}

pub fn parse(datagram: [u8]) -> Request fails Refusal {
  if datagram.size > max_request_size { fail :too_long }
  line = without_final_lf(datagram)
  if line.is_empty() { fail :missing }
  if not line.all(byte => byte is ' '..='~') { fail :malformed }

  words = line.split(' ').list()
  if words.any(word => word.is_empty()) or not (words is [tag, ..] and is_tag(tag)) {
    fail :malformed
  }

  [_, verb, ..] = words else fail :missing
  parse_request(verb, words[2..])
}

fn without_final_lf(datagram: [u8]) -> [u8] { datagram.strip_suffix("\n") else datagram }

fn is_tag(word: [u8]) -> Bool {
  1 <= word.size <= max_tag_size and word.all(byte => byte is 'a'..='z' | 'A'..='Z' | '0'..='9')
}

table Verb  | word: Str   | min_fields: Int {
  arm       | "ARM"       | 5
  start     | "START"     | 2
  hit       | "HIT"       | 2
  stop      | "STOP"      | 2
  rule      | "RULE"      | 4
  final     | "FINAL"     | 2
  void      | "VOID"      | 1
  status    | "STATUS"    | 0
  result    | "RESULT"    | 1
  heats     | "HEATS"     | 2
  standings | "STANDINGS" | 2
  close     | "CLOSE"     | 3
}

fn parse_request(word: [u8], values: [[u8]]) -> Request fails Refusal {
  verb = Verb.all.first_where(each => each.word.bytes == word) else fail :unknown
  if values.size < verb.min_fields { fail :missing }
  parse_fields(verb, values) else fail :malformed
}

fn parse_fields(verb: Verb, values: [[u8]]) -> Request? {
  match (verb, values) {
    (:status, []) => :query(:status)
    (:result, [run]) => :query(:result(try parse_run(run)))
    (:heats, [event, from]) => :query(:heats(try parse_event(event), try parse_item_number(from)))
    (:standings, [event, from]) =>
      :query(:standings(try parse_event(event), try parse_item_number(from)))
    else => :command(try parse_command(verb, values))
  }
}

fn parse_command(verb: Verb, values: [[u8]]) -> Command? {
  match (verb, values) {
    (:arm, [run, event, heat, lanes, min_time]) => :arm(try parse_run(run), Setup {
      event: try parse_event(event),
      heat: try Heat.of(try parse_number(heat)),
      lanes: try parse_lanes(lanes),
      min_time: try parse_race_time(min_time),
    })
    (:start, [run, stamp]) => :start(try parse_run(run), try parse_stamp(stamp))
    (:hit, [run, ..]) => :hit(try parse_run(run), try parse_readings(values[1..]))
    (:stop, [run, stamp]) => :stop(try parse_run(run), try parse_stamp(stamp))
    (:rule, [run, version, lane, value]) => :rule(
      try parse_run(run),
      try parse_version(version),
      try parse_lane(lane),
      try parse_ruling(value),
    )
    (:final, [run, version]) => :final(try parse_run(run), try parse_version(version))
    (:void, [run]) => :void(try parse_run(run))
    (:close, [event, version, count]) => :close(try parse_event(event), Closing {
      version: try parse_version(version),
      count: try HeatCount.of(try parse_number(count)),
    })
    else => none
  }
}

fn parse_number(word: [u8]) -> Int? {
  if word.size > 1 and word[0] == '0' { return none }
  word.parse_digits(10)
}

fn parse_run(word: [u8]) -> RunNumber? { RunNumber.of(try parse_number(word)) }

fn parse_event(word: [u8]) -> Event? { Event.of(try parse_number(word)) }

fn parse_item_number(word: [u8]) -> ItemNumber? { ItemNumber.of(try parse_number(word)) }

fn parse_lane(word: [u8]) -> Lane? { Lane.of(try parse_number(word)) }

fn parse_stamp(word: [u8]) -> Stamp? { Stamp.of(try parse_number(word)) }

fn parse_version(word: [u8]) -> Version? { Version.of(try parse_number(word)) }

fn parse_race_time(word: [u8]) -> RaceTime? { RaceTime.of(try parse_number(word)) }

fn parse_ruling(word: [u8]) -> Ruling? {
  match word {
    "DQ" => :disqualified
    "DNS" => :did_not_start
    "DNF" => :did_not_finish
    "AUTO" => :auto
    else => :time(try parse_race_time(word))
  }
}

fn parse_lanes(word: [u8]) -> Lanes? {
  var lanes = List<Lane>()
  for item in word.split(',') { lanes.push(try parse_lane(item)) }
  Lanes.of(lanes)
}

fn parse_readings(words: [[u8]]) -> List<Reading>? {
  var readings = List<Reading>()
  for word in words { readings.push(try parse_reading(word)) }
  readings
}

fn parse_reading(word: [u8]) -> Reading? {
  [lane, [letter], stamp] = word.split(':').list() else return none
  Reading {
    lane: try parse_lane(lane),
    source: try Source.all.first_where(source => source.letter == letter),
    stamp: try parse_stamp(stamp),
  }
}
