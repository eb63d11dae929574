// Carries out a request on the meet, and words the reply that follows the tag.
import ./meet { Meet }
import ./protocol { Command }
import ./refusal { Refusal }

pub fn run_command(edit state: Meet, command: Command) -> Text fails Refusal {
  match command {
    :arm(number, setup) => state.arm(number, setup)
  }

  "OK"
}
