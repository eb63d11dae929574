// Whole conversations of commands and queries, drawn at random.
import random
import ./helpers { ask }
import ./meet { Meet }
import ./model { Model }
import ./random_meets { random_close, random_heat, random_hit, random_request }

test "every reply and result agrees with the model" (seed: u64) {
  var rng = random.new(seed), state = Meet(), model = Model(), sent = List<Text>()
  for _ in 0..80 {
    is_repeat = not sent.is_empty() and rng.below(6) == 0
    request = if is_repeat { sent[rng.below(sent.size)] } else { random_request(edit rng, model) }
    sent.push(request)

    named_run = request.words().get(1) else panic("each of these requests names a run or an event")
    page = "{1 + rng.below(2)} {1 + rng.below(3)}"
    for each in [request, "RESULT {named_run}", "STATUS", "HEATS {page}", "STANDINGS {page}"] {
      expect "{each} => {ask(edit state, each)}" == "{each} => {model.ask(each)}"
    }
  }

  for run in 1..=model.run_count() {
    expect ask(edit state, "RESULT {run}") == model.ask("RESULT {run}")
  }
}

test "events of several pages agree with the model, before and after they're closed" (seed: u64) {
  set_time_limit(120s)
  var rng = random.new(seed), state = Meet(), model = Model()
  for round in 0..10 {
    event = if rng.below(4) == 0 { 2 } else { 1 }
    var requests = random_heat(edit rng, model.run_count() + 1, event)
    requests.push("STANDINGS {event} {1 + rng.below(10 * round + 12)}")
    requests.push("HEATS {event} {1 + rng.below(3)}")
    for each in requests {
      expect "{each} => {ask(edit state, each)}" == "{each} => {model.ask(each)}"
    }

    if round >= 5 {
      close = random_close(edit rng, model)
      expect "{close} => {ask(edit state, close)}" == "{close} => {model.ask(close)}"
    }
  }
}

test "however a meet went, each event can be closed once its runs have ended" (seed: u64) {
  var rng = random.new(seed), state = Meet(), model = Model()
  for _ in 0..rng.below(80) {
    request = random_request(edit rng, model)
    expect ask(edit state, request) == model.ask(request)
  }

  // The final runs refuse this, and have ended already.
  for run in 1..=model.run_count() {
    expect ask(edit state, "VOID {run}") == model.ask("VOID {run}")
  }

  for event in [1, 2] {
    version = model.event_version(event)
    expect ask(edit state, "CLOSE {event} {version} {model.final_runs(event)}")
      == if version == 0 { "ERR NOEVENT" } else { "OK" }
  }
}

const two_races: List<Text> = [
  "START 1 1000",
  "STOP 1 2000",
  "ARM 2 7 2 0,1,2,3 100",
  "START 2 2001",
]

// Delivers the HITs in their order, at random points among `two_races`. Returns both results.
fn results_after(edit rng: random.Rng, hits: [Text]) -> List<Text> {
  var state = Meet(), requests = copy hits, earliest = 0
  for request in two_races {
    at = earliest + rng.below(requests.size - earliest + 1)
    requests.insert(at, request)
    earliest = at + 1
  }

  expect ask(edit state, "ARM 1 7 1 0,1,2,3 100") == "OK"
  for request in requests { expect ask(edit state, request).starts_with("OK") }
  [ask(edit state, "RESULT 1"), ask(edit state, "RESULT 2")]
}

test "P5: any order and repetition of the same HITs gives the same results" (seed: u64) {
  var rng = random.new(seed)
  hits = List.filled_by(1 + rng.below(12), _ => random_hit(edit rng, 1))
  var delivered = hits + hits.filter(_ => rng.below(2) == 0)
  rng.shuffle(edit delivered)
  expect results_after(edit rng, delivered) == results_after(edit rng, hits)
}

// Delivers the HITs at random points among run 1's STOPs. Returns its result and the standings,
// without their versions.
fn shown_after(edit rng: random.Rng, hits: [Text], stops: [Int]) -> List<Text> {
  var state = Meet(), requests = stops.map(stop => "STOP 1 {stop}")
  for hit in hits { requests.insert(rng.below(requests.size + 1), hit) }
  for request in ["ARM 1 7 1 0,1,2,3 100", "START 1 1000"] {
    expect ask(edit state, request) == "OK"
  }

  for request in requests { expect ask(edit state, request).starts_with("OK") }
  replies = [ask(edit state, "RESULT 1"), ask(edit state, "STANDINGS 7 1")]
  replies.flat_map(reply => reply.words().filter(word => word.has(':')).map(word => "{word}"))
}

test "P10: a corrected run shows what it would have if it had been stopped there" (seed: u64) {
  var rng = random.new(seed)
  hits = List.filled_by(1 + rng.below(12), _ => random_hit(edit rng, 1))
  var stops: List<Int> = [
    1_001, 1_099, 1_100, 1_109, 1_110, 1_400, 1_401, 1_700, 1_701, 2_000, 2_001,
  ]
  rng.shuffle(edit stops)
  last = 1 + rng.below(10)
  expect shown_after(edit rng, hits, stops[..last + 1])
    == shown_after(edit rng, hits, [stops[last]])
}

test "a signed run takes just the STOPs that the model does, and nothing that it shows moves" (
  seed: u64,
) {
  var rng = random.new(seed), state = Meet(), model = Model()
  var requests: List<Text> = ["ARM 1 7 1 0,1,2 100", "START 1 1000"]
  for _ in 0..rng.below(10) { requests.push(random_hit(edit rng, 1)) }
  stamps: List<Int> = [
    999, 1_000, 1_001, 1_100, 1_109, 1_110, 1_400, 1_401, 1_700, 1_701, 2_000, 2_001,
  ] + List.filled_by(8, i => 3_000 + i)
  for _ in 0..rng.below(16) { requests.push("STOP 1 {stamps[rng.below(stamps.size)]}") }
  requests.push("STOP 1 9000")
  for request in requests { expect ask(edit state, request) == model.ask(request) }

  for lane, entry in model.ask("RESULT 1").words().list()[6..] {
    if entry.ends_with("CHECK") {
      request = "RULE 1 {model.version(1)} {lane} 500"
      expect ask(edit state, request) == model.ask(request)
    }
  }

  final = "FINAL 1 {model.version(1)}"
  expect ask(edit state, final) == "OK" and model.ask(final) == "OK"
  if rng.below(2) == 0 {
    expect ask(edit state, "CLOSE 7 {model.event_version(7)} 1") == "OK"
  }

  queries = ["RESULT 1", "HEATS 7 1", "STANDINGS 7 1"]
  signed = queries.map(query => ask(edit state, query))
  for _ in 0..30 {
    stop = "STOP 1 {stamps[rng.below(stamps.size)]}"
    expect "{stop} => {ask(edit state, stop)}" == "{stop} => {model.ask(stop)}"
    expect queries.map(query => ask(edit state, query)) == signed
  }

  // The next race can start just after the stamp that stands.
  for request in ["ARM 2 8 1 1 100"] + stamps.map(stamp => "START 2 {stamp}") {
    expect "{request} => {ask(edit state, request)}" == "{request} => {model.ask(request)}"
  }
}
