// Whole conversations of commands and queries, drawn at random.
import random
import ./helpers { ask }
import ./meet { Meet }
import ./model { Model }
import ./random_meets { random_close, random_heat, random_hit, random_request }

// ## Against the model

// The server's meet and the model, which are sent the same requests.
data SideBySide { state: Meet = Meet(), model: Model = Model() }

// Expects the same reply from both, and returns it.
fn SideBySide.ask(edit self, request: Str) -> Text {
  reply = ask(edit @state, request)
  expect "{request} => {reply}" == "{request} => {@model.ask(request)}"
  reply
}

fn SideBySide.compare(edit self, requests: [Text]) {
  for request in requests { _ = @ask(request) }
}

test "every reply and result agrees with the model" (seed: u64) {
  var rng = random.new(seed), both = SideBySide {}, sent = List<Text>()
  for _ in 0..80 {
    is_repeat = not sent.is_empty() and rng.below(6) == 0
    request = if is_repeat {
      sent[rng.below(sent.size)]
    } else {
      random_request(edit rng, both.model)
    }

    sent.push(request)

    named_run = request.words().get(1) else panic("each of these requests names a run or an event")
    page = "{1 + rng.below(2)} {1 + rng.below(3)}"
    both.compare([request, "RESULT {named_run}", "STATUS", "HEATS {page}", "STANDINGS {page}"])
  }

  for run in 1..=both.model.run_count() { both.compare(["RESULT {run}"]) }
}

test "events of several pages agree with the model, before and after they're closed" (seed: u64) {
  set_time_limit(120s)
  var rng = random.new(seed), both = SideBySide {}
  for round in 0..10 {
    event = if rng.below(4) == 0 { 2 } else { 1 }
    both.compare(random_heat(edit rng, both.model.run_count() + 1, event))
    both.compare(["STANDINGS {event} {1 + rng.below(10 * round + 12)}"])
    both.compare(["HEATS {event} {1 + rng.below(3)}"])
    if round >= 5 { both.compare([random_close(edit rng, both.model)]) }
  }
}

test "however a meet went, each event can be closed once its runs have ended" (seed: u64) {
  var rng = random.new(seed), both = SideBySide {}
  for _ in 0..rng.below(80) { both.compare([random_request(edit rng, both.model)]) }

  // The final runs refuse this, and have ended already.
  for run in 1..=both.model.run_count() { both.compare(["VOID {run}"]) }

  for event in [1, 2] {
    version = both.model.event_version(event)
    expect both.ask("CLOSE {event} {version} {both.model.final_runs(event)}")
      == if version == 0 { "ERR NOEVENT" } else { "OK" }
  }
}

test "a signed run takes just the STOPs that the model does, and nothing that it shows moves" (
  seed: u64,
) {
  var rng = random.new(seed), both = SideBySide {}
  var requests: List<Text> = ["ARM 1 7 1 0,1,2 100", "START 1 1000"]
  for _ in 0..rng.below(10) { requests.push(random_hit(edit rng, 1)) }
  stamps: List<Int> = [
    999, 1_000, 1_001, 1_100, 1_109, 1_110, 1_400, 1_401, 1_700, 1_701, 2_000, 2_001,
  ] + List.filled_by(8, i => 3_000 + i)
  for _ in 0..rng.below(16) { requests.push("STOP 1 {stamps[rng.below(stamps.size)]}") }
  requests.push("STOP 1 9000")
  both.compare(requests)

  for lane, entry in both.ask("RESULT 1").words().list()[6..] {
    if entry.ends_with("CHECK") { both.compare(["RULE 1 {both.model.version(1)} {lane} 500"]) }
  }

  expect both.ask("FINAL 1 {both.model.version(1)}") == "OK"
  if rng.below(2) == 0 {
    expect both.ask("CLOSE 7 {both.model.event_version(7)} 1") == "OK"
  }

  queries = ["RESULT 1", "HEATS 7 1", "STANDINGS 7 1"]
  signed = queries.map(query => both.ask(query))
  for _ in 0..30 {
    both.compare(["STOP 1 {stamps[rng.below(stamps.size)]}"])
    expect queries.map(query => both.ask(query)) == signed
  }

  // The next race can start just after the stamp that stands.
  both.compare(["ARM 2 8 1 1 100"] + stamps.map(stamp => "START 2 {stamp}"))
}

// ## The order of requests

const two_races: List<Text> = [
  "START 1 1000",
  "STOP 1 2000",
  "ARM 2 7 2 0,1,2,3 100",
  "START 2 2001",
]

// Delivers the HITs in their order, at random points among `two_races`. Returns both results.
fn results_after(edit rng: random.Rng, hits: [Text]) -> List<Text> {
  var state = Meet(), requests = copy hits, earliest = 0
  for request in two_races {
    at = earliest + rng.below(requests.size - earliest + 1)
    requests.insert(at, request)
    earliest = at + 1
  }

  expect ask(edit state, "ARM 1 7 1 0,1,2,3 100") == "OK"
  for request in requests { expect ask(edit state, request).starts_with("OK") }
  [ask(edit state, "RESULT 1"), ask(edit state, "RESULT 2")]
}

test "P5: any order and repetition of the same HITs gives the same results" (seed: u64) {
  var rng = random.new(seed)
  hits = List.filled_by(1 + rng.below(12), _ => random_hit(edit rng, 1))
  var delivered = hits + hits.filter(_ => rng.below(2) == 0)
  rng.shuffle(edit delivered)
  expect results_after(edit rng, delivered) == results_after(edit rng, hits)
}

// Delivers the HITs at random points among run 1's STOPs. Returns its result and the standings,
// without their versions.
fn shown_after(edit rng: random.Rng, hits: [Text], stops: [Int]) -> List<Text> {
  var state = Meet(), requests = stops.map(stop => "STOP 1 {stop}")
  for hit in hits { requests.insert(rng.below(requests.size + 1), hit) }
  for request in ["ARM 1 7 1 0,1,2,3 100", "START 1 1000"] {
    expect ask(edit state, request) == "OK"
  }

  for request in requests { expect ask(edit state, request).starts_with("OK") }
  replies = [ask(edit state, "RESULT 1"), ask(edit state, "STANDINGS 7 1")]
  replies.flat_map(reply => reply.words().filter(word => word.has(':')).map(word => "{word}"))
}

test "P10: a corrected run shows what it would have if it had been stopped there" (seed: u64) {
  var rng = random.new(seed)
  hits = List.filled_by(1 + rng.below(12), _ => random_hit(edit rng, 1))
  var stops: List<Int> = [
    1_001, 1_099, 1_100, 1_109, 1_110, 1_400, 1_401, 1_700, 1_701, 2_000, 2_001,
  ]
  rng.shuffle(edit stops)
  last = 1 + rng.below(10)
  expect shown_after(edit rng, hits, stops[..last + 1])
    == shown_after(edit rng, hits, [stops[last]])
}
