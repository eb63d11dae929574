// Lets a test send requests straight to a Meet, with no network or disk.
import ./commands
import ./meet { Meet }
import ./protocol
import ./queries

// The request and its reply have no tag.
pub fn ask(edit state: Meet, request: Str) -> Text {
  {
    match protocol.parse("t {request}") {
      :query(query) => queries.run_query(state, query)
      :command(command) => commands.run_command(edit state, command)
    }
  } catch refusal {
    "ERR {refusal.word}"
  }
}

// Each line of the script is `request => reply`.
pub fn play(edit state: Meet, script: Str) {
  for line in script.lines() {
    (request, _) = line.cut_text(" => ")
    expect "{request} => {ask(edit state, request)}" == line
  }
}

pub fn play_new_meet(script: Str) {
  var state = Meet()
  play(edit state, script)
}
