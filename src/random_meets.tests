// Draws well-formed requests, with no tag, that take a meet through every state and refusal.
import random
import ./model { Model }

fn one_of(edit rng: random.Rng, choices: [Str]) -> Text { choices[rng.below(choices.size)] }

// Run n starts at about n seconds. The offsets fall on the edges of the rules: the minimum of 100,
// a stop at 1,000, the same hundredth, and gaps of 300 and 301.
fn random_stamp(edit rng: random.Rng, run: Int, offsets: [Int]) -> Int {
  run * 1_000 + offsets[rng.below(offsets.size)]
}

pub fn random_hit(edit rng: random.Rng, run: Int) -> Text {
  var request = "HIT {run}"
  for _ in 0..=rng.below(4) {
    lane = if rng.below(30) == 0 { 3 } else { rng.below(3) }
    source = one_of(edit rng, ["P", "A", "B", "C"])
    stamp = random_stamp(edit rng, run, [-1, 99, 100, 109, 110, 400, 401, 701, 1_000, 1_001])
    request.add(" {lane}:{source}:{stamp}")
  }

  request
}

// Returns the requests that swim a new run of the event, in which ties are common. The run is left
// stopped, voided or signed.
pub fn random_heat(edit rng: random.Rng, run: Int, event: Int) -> List<Text> {
  var requests: List<Text> = [
    "ARM {run} {event} {1 + rng.below(12)} 0,1,2,3,4,5,6,7,8,9 100",
    "START {run} {run * 1_000}",
    "STOP {run} {run * 1_000 + 999}",
  ]

  for lane in 0..10 {
    requests.push(
      if rng.below(5) == 0 {
        "RULE {run} {2 + lane} {lane} {one_of(edit rng, ["105", "DQ"])}"
      } else {
        "HIT {run} {lane}:P:{run * 1_000 + 100 + rng.below(80)}"
      }
    )
  }

  match rng.below(20) {
    0 => {}
    1..=4 => requests.push("VOID {run}")
    else => requests.push("FINAL {run} 12")
  }

  requests
}

// Most of these have the event's current version and count.
pub fn random_close(edit rng: random.Rng, model: Model) -> Text {
  event = 1 + rng.below(2)
  version = max(model.event_version(event) - rng.below(4) / 3, 0)
  count = max(model.final_runs(event) + [-1, 0, 0, 0, 1][rng.below(5)], 0)
  "CLOSE {event} {version} {count}"
}

// Most requests are for the latest run and its current version, so that runs get to every state.
pub fn random_request(edit rng: random.Rng, model: Model) -> Text {
  latest = max(model.run_count(), 1)
  run = if rng.below(5) == 0 { 1 + rng.below(latest + 1) } else { latest }
  version = max(model.version(run) - rng.below(4) / 3, 0)
  match rng.below(26) {
    0 | 1 => {
      lanes = one_of(edit rng, ["0,1,2", "0,1,2", "1"])
      "ARM {run + rng.below(2)} {1 + rng.below(2)} {1 + rng.below(3)} {lanes} 100"
    }
    2..=5 => "START {run} {random_stamp(edit rng, run, [-1, 0, 0, 1])}"
    6..=8 => "STOP {run} {random_stamp(edit rng, run, [0, 400, 700, 999, 1_000, 7_200_002])}"
    9..=15 => random_hit(edit rng, run)
    16..=19 => {
      value = one_of(edit rng, ["105", "400", "DQ", "DNS", "DNF", "AUTO"])
      "RULE {run} {version} {rng.below(4)} {value}"
    }
    20..=22 => "FINAL {run} {version}"
    23 | 24 => random_close(edit rng, model)
    else => "VOID {run}"
  }
}
