// A slow, plain account of the wire format, written from the spec's words. It shares only the types
// of a request with the parser.
import ./fields { Reading, Ruling }
import ./protocol { Request }

// Returns the one way to write the request, without its tag.
pub fn spell(request: Request) -> Text {
  match request {
    :query(:status) => "STATUS"
    :query(:result(run)) => "RESULT {run}"
    :query(:heats(event, from)) => "HEATS {event} {from}"
    :query(:standings(event, from)) => "STANDINGS {event} {from}"
    :command(:arm(run, setup)) => {
      lanes = setup.lanes.map(lane => "{lane}").join(",")
      "ARM {run} {setup.event} {setup.heat} {lanes} {setup.min_time}"
    }
    :command(:start(run, stamp)) => "START {run} {stamp}"
    :command(:hit(run, readings)) => {
      (["HIT {run}"] + readings.map(reading => spell_reading(reading))).join(" ")
    }
    :command(:stop(run, stamp)) => "STOP {run} {stamp}"
    :command(:rule(run, version, lane, value)) => "RULE {run} {version} {lane} {spell_value(value)}"
    :command(:final(run, version)) => "FINAL {run} {version}"
    :command(:void(run)) => "VOID {run}"
    :command(:close(event, closing)) => "CLOSE {event} {closing.version} {closing.count}"
  }
}

fn spell_reading(reading: Reading) -> Text {
  match reading.source {
    :pad => "{reading.lane}:P:{reading.stamp}"
    :button_a => "{reading.lane}:A:{reading.stamp}"
    :button_b => "{reading.lane}:B:{reading.stamp}"
    :button_c => "{reading.lane}:C:{reading.stamp}"
  }
}

fn spell_value(value: Ruling) -> Text {
  match value {
    :time(ms) => "{ms}"
    :disqualified => "DQ"
    :did_not_start => "DNS"
    :did_not_finish => "DNF"
    :auto => "AUTO"
  }
}

// Returns the reply's tag, and then the first of failures 1 to 7 that applies or else "OK".
pub fn expected_verdict(datagram: [u8]) -> Text {
  line = if datagram.last() == '\n' { datagram[..datagram.size - 1] } else { datagram }
  words = line.split(' ').map(word => word.utf8_lossy())
  has_tag = 1 <= words[0].size <= 16 and words[0].bytes.all(c => c.is_letter() or c.is_digit())
  tag = if has_tag { words[0][..] } else { "*" }
  if datagram.size > 1_200 { return "{tag} TOOLONG" }
  if line.is_empty() { return "{tag} MISSING" }
  if not has_tag or words.has("") or line.any(c => c < 32 or c > 126) { return "{tag} MALFORMED" }
  if words.size == 1 { return "{tag} MISSING" }

  names = field_names(words[1]) else return "{tag} UNKNOWN"
  values = words[2..]
  if values.size < names.size { return "{tag} MISSING" }
  if values.size > names.size and words[1] != "HIT" { return "{tag} MALFORMED" }
  for i, value in values {
    if not is_field(names.get(i) else "reading", value) { return "{tag} MALFORMED" }
  }

  "{tag} OK"
}

fn field_names(verb: Str) -> List<Text>? {
  match verb {
    "ARM" => ["run", "event", "heat", "lanes", "min"]
    "START" | "STOP" => ["run", "stamp"]
    "HIT" => ["run", "reading"]
    "RULE" => ["run", "version", "lane", "value"]
    "FINAL" => ["run", "version"]
    "VOID" | "RESULT" => ["run"]
    "HEATS" | "STANDINGS" => ["event", "from"]
    "CLOSE" => ["event", "version", "count"]
    "STATUS" => []
    else => none
  }
}

fn is_field(name: Str, text: Str) -> Bool {
  match name {
    "run" => is_number(text, 1, 999_999)
    "event" | "heat" => is_number(text, 1, 999)
    "count" => is_number(text, 0, 999)
    "from" => is_number(text, 1, 9_999)
    "lane" => is_number(text, 0, 9)
    "lanes" => {
      lanes = text.split(',').list()
      lanes.all(lane => is_field("lane", lane))
        and every i in 1..lanes.size { lanes[i - 1] < lanes[i] }
    }
    "min" => is_number(text, 1, 7_200_000)
    "stamp" => is_number(text, 0, 999_999_999_999_999)
    "reading" => text.split(':').list() is [lane, "P" | "A" | "B" | "C", stamp]
      and is_field("lane", lane)
      and is_field("stamp", stamp)
    "version" => is_number(text, 0, 999_999_999)
    "value" => text is "DQ" | "DNS" | "DNF" | "AUTO" or is_number(text, 1, 7_200_000)
    else => panic("the spec has no such field")
  }
}

fn is_number(text: Str, low: Int, high: Int) -> Bool {
  text.to_int() is some(number) and "{number}" == text and low <= number <= high
}
