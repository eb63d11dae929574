// A slow, plain meet, written from the spec's words. It uses none of the server's code, and takes
// only well-formed requests, with no tag. It leaves out the limits on runs and readings, which have
// tests of their own.

data ModelRun {
  // The fields of its ARM: run, event, heat, lanes and min.
  arm: List<Text>,
  state: Text = "ARMED",
  start: Int? = none,
  stop: Int? = none,
  // The stamp of each accepted STOP.
  stops: List<Int> = [],
  // How many of those came once it was final.
  signed_stops: Int = 0,
  readings: List<Text> = [],
  // The fields of each accepted RULE: run, version, lane and value.
  rules: List<List<Text>> = [],
}

data Settled { ms: Int?, basis: Text, flag: Text }

pub type Model {
  runs: List<ModelRun> = [],
  // These are counted as requests come. Each event that exists has one.
  event_versions: Map<Text, Int> = Map(),
  // The fields of each accepted CLOSE: event, version and count.
  closes: List<List<Text>> = [],
}

pub Model is Equal

pub fn Model.new() -> Model { Model {} }

pub fn Model.run_count(self) -> Int { @runs.size }

pub fn Model.version(self, number: Int) -> Int { @runs.get(number - 1)?.version() else 0 }

pub fn Model.event_version(self, event: Int) -> Int { @event_versions.get("{event}") else 0 }

pub fn Model.final_runs(self, event: Int) -> Int {
  @runs.count(run => run.arm[1] == "{event}" and run.state == "FINAL")
}

fn Model.is_closed(self, event: Str) -> Bool { @closes.any(close => close[0] == event) }

fn int(word: Str) -> Int { word.to_int() else panic("the request is well formed") }

pub fn Model.ask(edit self, request: Str) -> Text {
  words = request.words().map(word => "{word}")
  verb = words[0]
  values = copy words[1..]
  if verb is "HEATS" | "STANDINGS" { return @ask_about_event(verb, values) }
  if verb == "CLOSE" { return @ask_close(values) }

  at = (values.first()?.to_int() else 0) - 1
  before = copy @runs.get(at)
  reply = @ask_about_runs(verb, values)
  if @runs.get(at) is some(after) and before != after {
    rise = Int(verb is "ARM" | "FINAL" | "VOID") + after.version() - (before?.version() else 0)
    @event_versions.get_or_insert(after.arm[1], 0) += rise
  }

  reply
}

fn Model.ask_about_event(self, verb: Str, values: [Text]) -> Text {
  event = values[0]
  version = @event_versions.get(event) else return "ERR NOEVENT"
  runs = @runs.filter(run => run.arm[1] == event)
  items = if verb == "HEATS" { heat_items(runs) } else { standings_items(runs) }
  from = int(values[1])
  var reply =
    "OK {event} {if @is_closed(event) { "CLOSED" } else { "OPEN" }} {version} {items.size}"
  for i, item in items {
    if from <= i + 1 < from + 25 { reply.add(" {item}") }
  }

  reply
}

fn Model.ask_close(edit self, values: List<Text>) -> Text {
  event = copy values[0]
  version = @event_versions.get(event) else return "ERR NOEVENT"
  if @closes.has(values) { return "OK" }
  if @is_closed(event) { return "ERR STATE" }
  if @runs.any(run => run.arm[1] == event and run.state != "FINAL" and run.state != "VOID") {
    return "ERR STATE"
  }

  if int(values[1]) != version { return "ERR STALE" }
  if int(values[2]) != @final_runs(int(event)) { return "ERR REVIEW" }
  @closes.push(values)
  "OK"
}

fn heat_items(runs: [ModelRun]) -> List<Text> {
  var latest = Map<Int, Text>()
  for run in runs {
    latest[int(run.arm[2])] = "{run.arm[2]}:{run.arm[0]}:{run.state}"
  }

  latest.keys().sorted().filter_map(heat => latest.get(heat))
}

// Works from the text of RESULT's entries.
fn standings_items(runs: [ModelRun]) -> List<Text> {
  entries = runs.filter(run => run.state is "STOPPED" | "FINAL").flat_map(run => {
    run.entries().map(entry => "{run.arm[2]}:{entry}".split(':').map(part => "{part}"))
  })

  times = entries.map(parts => parts[2].replace(".", "").to_int())
  in_order = times.filter_map(time => time).sorted()
  var items = List<(Int, Int, Int, Text)>()
  for i, parts in entries {
    place = times[i].map(time => 1 + (in_order.find(time) else panic("each time was listed")))
    shown = if place is some(n) { "{n}" } else { "-" }
    item = "{parts[..4].join(":")}:{shown}:{parts[5]}"
    items.push((place else Int.max_value(), int(parts[0]), int(parts[1]), item))
  }

  items.sorted().map(item => item.3)
}

fn Model.ask_about_runs(edit self, verb: Str, values: List<Text>) -> Text {
  active = @runs.find_where(run => run.state == "ARMED" or run.state == "RUNNING")
  if verb == "STATUS" {
    return "OK {@runs.size + 1} {if active is some(at) { "{at + 1}" } else { "-" }}"
  }

  number = int(values[0])
  if verb == "ARM" {
    if number <= @runs.size {
      return if @runs[number - 1].arm == values { "OK" } else { "ERR CONFLICT" }
    }

    if number != @runs.size + 1 { return "ERR SEQUENCE" }
    if active is not none { return "ERR BUSY" }
    if @is_closed(values[1]) { return "ERR CLOSED" }
    if @runs.any(run => run.state != "VOID" and run.arm[1..3] == values[1..3]) {
      return "ERR DUPLICATE"
    }

    @runs.push(ModelRun { arm: values })
    return "OK"
  }

  if number > @runs.size { return "ERR NORUN" }
  ended = @runs.filter(run => run.state == "STOPPED" or run.state == "FINAL")
  later = @runs[number..].filter(run => run.state is "RUNNING" | "STOPPED" | "FINAL")
  edit run = @runs[number - 1]
  match verb {
    "START" => run.ask_start(int(values[1]), ended.filter_map(other => other.stop))
    "STOP" => run.ask_stop(int(values[1]), later.filter_map(other => other.start))
    "HIT" => run.ask_hit(values[1..])
    "RULE" => run.ask_rule(values)
    "FINAL" => run.ask_final(int(values[1]))
    "VOID" => run.ask_void()
    else => "OK {run.arm[..3].join(" ")} {run.state} {run.version()} {run.entries().join(" ")}"
  }
}

fn ModelRun.ask_start(edit self, stamp: Int, stops: [Int]) -> Text {
  if @start == stamp { return "OK" }
  if @state != "ARMED" { return "ERR STATE" }
  if not stops.all(stop => stamp > stop) { return "ERR CLOCK" }
  @start = stamp
  @state = "RUNNING"
  "OK"
}

fn ModelRun.ask_stop(edit self, stamp: Int, later_starts: [Int]) -> Text {
  if @stop == stamp { return "OK" }
  if @state == "FINAL" { return @ask_stop_when_final(stamp) }
  if @state != "RUNNING" and @state != "STOPPED" { return "ERR STATE" }
  if not (@start is some(start) and start < stamp <= start + 7_200_000) { return "ERR CLOCK" }
  if @state == "STOPPED" {
    if later_starts.any(start => start <= stamp) { return "ERR CLOCK" }
    if @stops.size == 1 + 10 { return "ERR FULL" }
    if @stops.has(stamp) { return "ERR STALE" }
  }

  @stops.push(stamp)
  @stop = stamp
  @state = "STOPPED"
  "OK"
}

fn ModelRun.ask_stop_when_final(edit self, stamp: Int) -> Text {
  is_inside = @start is some(start) and @stop is some(stop) and start < stamp < stop
  if not is_inside or @stops.has(stamp) or @stops.size == 1 + 10 { return "ERR STATE" }
  if ModelRun { ..self, stop: stamp }.entries() != @entries() { return "ERR STATE" }
  @stops.push(stamp)
  @stop = stamp
  @signed_stops += 1
  "OK"
}

fn ModelRun.ask_hit(edit self, readings: [Text]) -> Text {
  if readings.all(reading => @readings.has(reading)) { return "OK 0" }
  if @state == "FINAL" or @state == "VOID" { return "ERR STATE" }
  if not readings.all(reading => @lanes().has(reading[..1])) { return "ERR LANE" }
  count_before = @readings.size
  for reading in readings { @readings.push_unique(reading) }
  "OK {@readings.size - count_before}"
}

fn ModelRun.ask_rule(edit self, values: List<Text>) -> Text {
  if @rules.last_where(rule => rule[2] == values[2]) == values { return "OK" }
  if @state != "STOPPED" { return "ERR STATE" }
  if not @lanes().has(values[2]) { return "ERR LANE" }
  if int(values[1]) != @version() { return "ERR STALE" }
  @rules.push(values)
  "OK"
}

fn ModelRun.ask_final(edit self, version: Int) -> Text {
  if @state == "FINAL" and version == @version() { return "OK" }
  if @state != "STOPPED" { return "ERR STATE" }
  if version != @version() { return "ERR STALE" }
  if @entries().any(entry => entry.ends_with("CHECK")) { return "ERR REVIEW" }
  @state = "FINAL"
  "OK"
}

fn ModelRun.ask_void(edit self) -> Text {
  if @state == "FINAL" { return "ERR STATE" }
  @state = "VOID"
  "OK"
}

fn ModelRun.lanes(self) -> List<Text> { @arm[3].split(',').map(lane => "{lane}") }

fn ModelRun.version(self) -> Int {
  Int(@start is not none) + @stops.size - @signed_stops + @readings.size + @rules.size
}

fn ModelRun.time(self, lane: Str, source: Str) -> Int? {
  start = try @start
  stamps = @readings.filter_map(reading => reading.strip_prefix("{lane}:{source}:")?.to_int())
  counting = stamps.filter(stamp => stamp >= start + int(@arm[4]) and stamp <= (@stop else stamp))
  (try counting.min()) - start
}

fn ModelRun.settle(self, lane: Str) -> Settled {
  if @state == "VOID" { return Settled { ms: none, basis: "NONE", flag: "OK" } }
  if @rules.last_where(rule => rule[2] == lane) is some(rule) and rule[3] != "AUTO" {
    ms = rule[3].to_int()
    return Settled { ms, basis: if ms is none { rule[3] } else { "MANUAL" }, flag: "OK" }
  }

  buttons = ["A", "B", "C"].filter_map(source => @time(lane, source)).sorted()
  backup: Int? = match buttons.size {
    0 => none
    3 => buttons[1]
    else => buttons.sum() / buttons.size
  }

  basis = ["NONE", "SINGLE", "MEAN", "MEDIAN"][buttons.size]
  pad = @time(lane, "P") else {
    is_sure = buttons.size == 3 or (buttons.size == 2 and buttons[1] - buttons[0] <= 300)
    return Settled { ms: backup, basis, flag: if is_sure { "OK" } else { "CHECK" } }
  }

  if (pad - (backup else pad)).abs() <= 300 { return Settled { ms: pad, basis: "PAD", flag: "OK" } }
  if buttons.size == 1 { return Settled { ms: pad, basis: "PAD", flag: "CHECK" } }
  Settled { ms: backup, basis, flag: "CHECK" }
}

fn ModelRun.entries(self) -> List<Text> {
  cut_times = @lanes().filter_map(lane => @settle(lane).ms.map(ms => ms / 10)).sorted()
  @lanes().map(lane => {
    Settled { ms, basis, flag } = @settle(lane)
    time = ms else return "{lane}:-:{basis}:-:{flag}"
    place = 1 + (cut_times.find(time / 10) else panic("each time was listed"))
    "{lane}:{time / 1000}.{time / 100 % 10}{time / 10 % 10}:{basis}:{place}:{flag}"
  })
}
