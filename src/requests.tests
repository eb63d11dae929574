import random
import ./helpers { ask }
import ./model { Model }

fn one_of(edit rng: random.Rng, choices: [Str]) -> Text { choices[rng.below(choices.size)] }

// Run n starts at about n seconds. The offsets fall on the edges of the rules: the minimum of 100,
// a stop at 1,000, the same hundredth, and gaps of 300 and 301.
fn random_stamp(edit rng: random.Rng, run: Int, offsets: [Int]) -> Int {
  run * 1_000 + offsets[rng.below(offsets.size)]
}

fn random_hit(edit rng: random.Rng, run: Int) -> Text {
  var request = "HIT {run}"
  for _ in 0..=rng.below(4) {
    lane = if rng.below(30) == 0 { 3 } else { rng.below(3) }
    source = one_of(edit rng, ["P", "A", "B", "C"])
    stamp = random_stamp(edit rng, run, [-1, 99, 100, 109, 110, 400, 401, 701, 1_000, 1_001])
    request.add(" {lane}:{source}:{stamp}")
  }

  request
}

// Most requests are for the latest run and its current version, so that runs get to every state.
fn random_request(edit rng: random.Rng, model: Model) -> Text {
  latest = max(model.run_count(), 1)
  run = if rng.below(5) == 0 { 1 + rng.below(latest + 1) } else { latest }
  version = max(model.version(run) - rng.below(4) / 3, 0)
  match rng.below(24) {
    0 | 1 => {
      lanes = one_of(edit rng, ["0,1,2", "0,1,2", "1"])
      "ARM {run + rng.below(2)} {1 + rng.below(2)} {1 + rng.below(3)} {lanes} 100"
    }
    2..=5 => "START {run} {random_stamp(edit rng, run, [-1, 0, 0, 1])}"
    6..=8 => "STOP {run} {random_stamp(edit rng, run, [0, 700, 1_000, 7_200_002])}"
    9..=15 => random_hit(edit rng, run)
    16..=19 => {
      value = one_of(edit rng, ["105", "400", "DQ", "DNS", "DNF", "AUTO"])
      "RULE {run} {version} {rng.below(4)} {value}"
    }
    20..=22 => "FINAL {run} {version}"
    else => "VOID {run}"
  }
}

test "every reply and result agrees with the model" (seed: u64) {
  var rng = random.new(seed), state = Meet(), model = Model(), sent = List<Text>()
  for _ in 0..80 {
    is_repeat = not sent.is_empty() and rng.below(6) == 0
    request = if is_repeat { sent[rng.below(sent.size)] } else { random_request(edit rng, model) }
    sent.push(request)

    named_run = request.words().get(1) else panic("each of these requests names a run")
    for each in [request, "RESULT {named_run}", "STATUS"] {
      expect "{each} => {ask(edit state, each)}" == "{each} => {model.ask(each)}"
    }
  }

  for run in 1..=model.run_count() {
    expect ask(edit state, "RESULT {run}") == model.ask("RESULT {run}")
  }
}

const two_races: List<Text> = [
  "START 1 1000",
  "STOP 1 2000",
  "ARM 2 7 2 0,1,2,3 100",
  "START 2 2001",
]

// Delivers the HITs in their order, at random points among `two_races`. Returns both results.
fn results_after(edit rng: random.Rng, hits: [Text]) -> List<Text> {
  var state = Meet(), requests = copy hits, earliest = 0
  for request in two_races {
    at = earliest + rng.below(requests.size - earliest + 1)
    requests.insert(at, request)
    earliest = at + 1
  }

  expect ask(edit state, "ARM 1 7 1 0,1,2,3 100") == "OK"
  for request in requests { expect ask(edit state, request).starts_with("OK") }
  [ask(edit state, "RESULT 1"), ask(edit state, "RESULT 2")]
}

test "P5: any order and repetition of the same HITs gives the same results" (seed: u64) {
  var rng = random.new(seed)
  hits = List.filled_by(1 + rng.below(12), _ => random_hit(edit rng, 1))
  var delivered = hits + hits.filter(_ => rng.below(2) == 0)
  rng.shuffle(edit delivered)
  expect results_after(edit rng, delivered) == results_after(edit rng, hits)
}
