// Carries out a request on the meet, and words the reply that follows the tag.
import ./meet { Meet }
import ./protocol { Command, Query }
import ./refusal { Refusal }

pub fn run_command(edit state: Meet, command: Command) -> Text fails Refusal {
  match command {
    :arm(number, setup) => state.arm(number, setup)
    :start(number, stamp) => state.start(number, stamp)
    :hit(number, readings) => return "OK {state.hit(number, readings)}"
    :stop(number, stamp) => state.stop(number, stamp)
    :void(number) => state.void(number)
  }

  "OK"
}

pub fn run_query(state: Meet, query: Query) -> Text {
  match query {
    :status => "OK {state.next_number()} {number_or_dash(state.active_run())}"
  }
}

fn number_or_dash(number: Int?) -> Text {
  if number is some(n) { "{n}" } else { "-" }
}
