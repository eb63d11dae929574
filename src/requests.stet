// Carries out a request on the meet, and words the reply that follows the tag.
import ./fields { RunNumber }
import ./meet { Meet }
import ./protocol { Command, Query }
import ./refusal { Refusal }
import ./results { Entry }

pub fn run_command(edit state: Meet, command: Command) -> Text fails Refusal {
  match command {
    :arm(number, setup) => state.arm(number, setup)
    :start(number, stamp) => state.start(number, stamp)
    :hit(number, readings) => return "OK {state.hit(number, readings)}"
    :stop(number, stamp) => state.stop(number, stamp)
    :rule(number, version, lane, ruling) => state.rule(number, version, lane, ruling)
    :final(number, version) => state.finalize(number, version)
    :void(number) => state.void(number)
  }

  "OK"
}

pub fn run_query(state: Meet, query: Query) -> Text fails Refusal {
  match query {
    :status => "OK {state.next_number()} {number_or_dash(state.active_run())}"
    :result(number) => "OK {format_result(state, number)}"
  }
}

fn format_result(state: Meet, number: RunNumber) -> Text fails Refusal {
  run = state.run(number)
  entries = results.entries(number, run, state.readings).map(entry => format_entry(entry))
  "{number} {run.setup.event} {run.setup.heat} {run.phase.word} {run.version} {entries.join(" ")}"
}

fn format_entry(entry: Entry) -> Text {
  time = if entry.hundredths is some(n) { "{n / 100}.{(n % 100).zero_pad(2)}" } else { "-" }
  "{entry.lane}:{time}:{entry.basis.word}:{number_or_dash(entry.place)}:{entry.flag.word}"
}

fn number_or_dash(number: Int?) -> Text {
  if number is some(n) { "{n}" } else { "-" }
}
