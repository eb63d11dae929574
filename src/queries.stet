// Answers a query about the meet, and words the reply that follows the tag.
import ./events
import ./fields { Event, ItemNumber, RunNumber }
import ./meet { Meet }
import ./protocol { Query }
import ./refusal { Refusal }
import ./results { Entry }
import ./runs { Run }
import ./standings { Swim }

const page_size = 25

pub fn run_query(state: Meet, query: Query) -> Text fails Refusal {
  // Whatever is stored, a query gets its answer.
  claim never panics
  claim match query {
    :status => succeeds
      and result == "OK " + signed_decimal(state.next_number()) + " " + shown(state.active_run())
    :result(number) => match state.find(number) {
      none => fails :no_run
      some(_) => succeeds and result == "OK " + format_result(state, number)
    }
    :heats(event, _) | :standings(event, _) if state.event_runs(event).is_empty() => fails :no_event
    :heats(event, from) => succeeds and result == "OK " + format_heats(state, event, from)
    :standings(event, from) => succeeds and result == "OK " + format_standings(state, event, from)
  }

  match query {
    :status => "OK {state.next_number()} {number_or_dash(state.active_run())}"
    :result(number) => "OK {format_result(state, number)}"
    :heats(event, from) => "OK {format_heats(state, event, from)}"
    :standings(event, from) => "OK {format_standings(state, event, from)}"
  }
}

fn format_result(state: Meet, number: RunNumber) -> Text fails Refusal {
  // The version that the referee reads is that of the run whose entries follow it.
  claim match state.find(number) {
    none => fails :no_run
    some(run) => succeeds
      and result
        == [
          signed_decimal(number),
          signed_decimal(run.setup.event),
          signed_decimal(run.setup.heat),
          run.phase.word,
          signed_decimal(run.version),
        ].join(" ")
          + " "
          + results.entries(number, run, state.readings).map(entry => format_entry(entry)).join(" ")
  }

  run = state.run(number)
  entries = results.entries(number, run, state.readings).map(entry => format_entry(entry))
  "{number} {run.setup.event} {run.setup.heat} {run.phase.word} {run.version} {entries.join(" ")}"
}

fn format_heats(state: Meet, event: Event, from: ItemNumber) -> Text fails Refusal {
  claim if state.is_valid() {
    if state.has_event(event) { succeeds } else { fails :no_event }
  }

  claim if succeeds {
    heats = events.latest_runs(state.runs_of(event))
    items = page(heats, from).map(((number, run)) => format_heat(number, run))
    is_page(result, state, event, heats.size, items)
  }

  event_runs = state.runs_of(event)
  version = events.version(event_runs)
  heats = events.latest_runs(event_runs)
  items = page(heats, from).map(((number, run)) => format_heat(number, run))
  format_page(state, event, version, heats.size, items)
}

fn format_heat(number: RunNumber, run: Run) -> Text {
  claim result
    == signed_decimal(run.setup.heat) + ":" + signed_decimal(number) + ":" + run.phase.word

  "{run.setup.heat}:{number}:{run.phase.word}"
}

fn format_standings(state: Meet, event: Event, from: ItemNumber) -> Text fails Refusal {
  claim if state.is_valid() {
    if state.has_event(event) { succeeds } else { fails :no_event }
  }

  // A page is cut from the whole event's standings, and its places are counted over all of them.
  claim if succeeds {
    swims = standings.rank(state.runs_of(event), state.readings)
    items = page(swims, from).map(swim => format_swim(swim, standings.place(swim, swims)))
    is_page(result, state, event, swims.size, items)
  }

  event_runs = state.runs_of(event)
  swims = standings.rank(event_runs, state.readings)
  items = page(swims, from).map(swim => format_swim(swim, standings.place(swim, swims)))
  format_page(state, event, events.version(event_runs), swims.size, items)
}

fn format_swim(swim: Swim, place: Int?) -> Text {
  claim result == signed_decimal(swim.heat) + ":" + format_entry(Entry { ..swim.entry, place })

  "{swim.heat}:{format_entry(Entry { ..swim.entry, place })}"
}

// The version that the referee reads is that of the event whose items follow it.
spec fn is_page(reply: [u8], state: Meet, event: Event, total: Int, items: [Text]) -> Bool {
  word = if state.closing(event) is none { "OPEN" } else { "CLOSED" }
  head = [
    signed_decimal(event),
    word,
    signed_decimal(state.event_version(event)),
    signed_decimal(total),
  ].join(" ")
  reply == if items.is_empty() { head } else { head + " " + items.join(" ") }
}

// R21
fn page<T>(items: [T], from: ItemNumber) -> [T] {
  claim result.size == (items.size - from + 1).clamp(0, 25)
  claim every i, item in result { identical(item, items[from - 1 + i]) }

  if from > items.size { items[..0] } else { items[from - 1..].first_items(page_size) }
}

fn format_page(state: Meet, event: Event, version: i128, total: Size, items: [Text]) -> Text {
  word = if state.is_closed(event) { "CLOSED" } else { "OPEN" }
  head = "{event} {word} {version} {total}"
  if items.is_empty() { head } else { "{head} {items.join(" ")}" }
}

fn format_entry(entry: Entry) -> Text {
  claim result
    == signed_decimal(entry.lane)
      + ":"
      + shown_time(entry.hundredths)
      + ":"
      + entry.basis.word
      + ":"
      + shown(entry.place)
      + ":"
      + entry.flag.word

  time = if entry.hundredths is some(n) { "{n / 100}.{(n % 100).zero_pad(2)}" } else { "-" }
  "{entry.lane}:{time}:{entry.basis.word}:{number_or_dash(entry.place)}:{entry.flag.word}"
}

fn number_or_dash(number: Int?) -> Text {
  if number is some(n) { "{n}" } else { "-" }
}

spec fn shown(number: Int?) -> [u8] {
  if number is some(n) { signed_decimal(n) } else { "-" }
}

// Whole seconds, a point, the tenths and the hundredths.
spec fn shown_time(hundredths: Size?) -> [u8] {
  n = hundredths else return "-"
  signed_decimal(n / 100) + "." + signed_decimal(n / 10 % 10) + signed_decimal(n % 10)
}
