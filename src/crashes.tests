// What's kept through a kill, a power failure or a fault at any step of a save (P6).
import net
import server/scenarios { power_loss, set_disk_fault, start, write_bytes }
import ./main
import ./scenes { receive, send, send_from, sign_a_heat, swim_a_heat }

with scenarios

test "an armed run survives a power failure" {
  scenarios.run(main.main, () => {
    expect send("a ARM 1 7 1 1,2 20000\n") == "a OK\n"
    power_loss()
    start([])
    expect send("b ARM 1 7 2 1,2 20000") == "b ERR CONFLICT\n"
    expect send("c ARM 1 7 1 1,2 20000") == "c OK\n"
  })
}

test "P6: a repeat isn't answered while the first copy is still on its way to the disk" {
  scenarios.run(main.main, () => {
    swim_a_heat()
    set_disk_fault(:slow(15s))
    expect write_bytes("console", "h HIT 1 1:P:4000", 1s).bytes().is_empty()
    reply = send_from("pad", "h HIT 1 1:P:4000")
    power_loss()
    expect reply == "h OK 0\n"
    expect receive("console") == "h OK 1\n"

    set_disk_fault(:ok)
    start([])
    expect send("r RESULT 1") == "r OK 1 7 1 STOPPED 4 1:4.00:PAD:1:OK\n"
  })
}

// A command, with its replies, and a query that shows whether it took effect. None has a tag.
data Change {
  command: Text,
  reply: Text = "OK",
  reply_to_repeat: Text = "OK",
  query: Text,
  before: Text,
  after: Text,
}

// Checks that the change is made whole or not at all, and is kept once it has got OK. It has been
// made by the time this returns.
//
// Each run has a different fault inside `simulate`: a kill, a power loss, a full disk or a failed
// sync, at each write and sync in turn.
fn make_despite_faults(change: Change) {
  (accepted, repeated) = ("c {change.reply}\n", "c {change.reply_to_repeat}\n")
  reply = simulate(() => send("c {change.command}"))

  // If the network repeats the command and loses the first reply, the client hears the second.
  was_accepted = Udp.reply.calls.any(call => call.args.bytes == accepted.bytes)
  expect reply == accepted or reply == "" or (reply == repeated and was_accepted)

  found = send("r {change.query}")
  is_made = found == "r {change.after}\n"
  expect is_made or (found == "r {change.before}\n" and reply == "")

  // The OK for a repeat has to be as good as the first would have been.
  second_reply = if is_made { change.reply_to_repeat } else { change.reply }
  expect send("again {change.command}") == "again {second_reply}\n"
  power_loss()
  start([])
  expect send("r {change.query}") == "r {change.after}\n"
}

test "P6: whatever fails, a HIT is stored whole or not at all, and one that got OK is kept" {
  scenarios.run(main.main, () => {
    swim_a_heat()
    make_despite_faults(Change {
      command: "HIT 1 1:P:4000 1:A:3000 1:B:3100",
      reply: "OK 3",
      reply_to_repeat: "OK 0",
      query: "RESULT 1",
      before: "OK 1 7 1 STOPPED 3 1:5.00:PAD:1:OK",
      after: "OK 1 7 1 STOPPED 6 1:3.05:MEAN:1:CHECK",
    })
  })
}

test "whatever fails, an event whose CLOSE got OK stays closed" {
  scenarios.run(main.main, () => {
    sign_a_heat()
    make_despite_faults(Change {
      command: "CLOSE 7 5 1",
      query: "STANDINGS 7 1",
      before: "OK 7 OPEN 5 1 1:1:5.00:PAD:1:OK",
      after: "OK 7 CLOSED 5 1 1:1:5.00:PAD:1:OK",
    })

    expect send("a ARM 2 7 2 1 1000") == "a ERR CLOSED\n"
  })
}

test "whatever fails, a correction that got OK is kept, and the first STOP can't undo it" {
  scenarios.run(main.main, () => {
    swim_a_heat()
    corrected = "OK 1 7 1 STOPPED 4 1:-:NONE:-:CHECK"
    make_despite_faults(Change {
      command: "STOP 1 4999",
      query: "RESULT 1",
      before: "OK 1 7 1 STOPPED 3 1:5.00:PAD:1:OK",
      after: corrected,
    })

    expect send("late STOP 1 9000") == "late ERR STALE\n"
    expect send("r RESULT 1") == "r {corrected}\n"
    expect send("a ARM 2 7 2 1 1000") == "a OK\n"
    expect send("b START 2 4999") == "b ERR CLOCK\n"
    expect send("d START 2 5000") == "d OK\n"
  })
}

test "whatever fails, a signed run's correction that got OK is kept, and its event shows the same" {
  scenarios.run(main.main, () => {
    sign_a_heat()
    expect send("c CLOSE 7 5 1") == "c OK\n"
    expect send("a ARM 2 8 1 1 1000") == "a OK\n"
    reply = simulate(() => send("s STOP 1 6000"))
    expect reply == "s OK\n" or reply == ""
    if reply == "" { expect send("again STOP 1 6000") == "again OK\n" }

    power_loss()
    start([])
    expect send("late STOP 1 9000") == "late ERR STATE\n"
    expect send("r STANDINGS 7 1") == "r OK 7 CLOSED 5 1 1:1:5.00:PAD:1:OK\n"
    expect send("b START 2 6000") == "b ERR CLOCK\n"
    expect send("d START 2 6001") == "d OK\n"
  })
}

// Sends the requests in turn until one gets no reply. Returns how many got OK.
fn send_in_turn(requests: [Str]) -> Size {
  for i, request in requests {
    (tag, _) = request.cut(' ')
    reply = send(request)
    if reply.is_empty() { return i }
    expect reply == "{tag} OK\n"
  }

  requests.size
}

test "P6: whatever fails, a client that repeats its requests gets each done once" {
  scenarios.run(main.main, () => {
    swim_a_heat()
    requests = [
      "a RULE 1 3 1 4990", "b FINAL 1 4", "c ARM 2 7 2 1 1000", "d START 2 9001", "e VOID 2",
    ]
    answered = simulate(() => send_in_turn(requests))

    // The server is running again, and the client carries on from the request that got no reply.
    expect answered + send_in_turn(requests[answered..]) == requests.size

    power_loss()
    start([])
    expect send("r RESULT 1") == "r OK 1 7 1 FINAL 4 1:4.99:MANUAL:1:OK\n"
    expect send("q RESULT 2") == "q OK 2 7 2 VOID 1 1:-:NONE:-:OK\n"
  })
}
