// These tests run the real main on a simulated network, disk and clock.
import net
import random
import server/scenarios { checkpoint, kill, power_loss, send_sigterm, set_disk_fault, start }
import server/scenarios { udp_connect_to, wait, write_bytes }
import ./model { Model }
import ./random_meets { random_request }

with scenarios

// Sends a datagram from the named client. Returns the reply, which is empty if there wasn't one.
// The network may repeat a datagram, so like a real client this skips replies to other tags.
fn send_from(client: Str, datagram: Str) -> Text {
  udp_connect_to(client, 8090)
  (tag, _) = datagram.cut(' ')
  var reply = write_bytes(client, datagram, 20s).bytes().utf8_lossy()
  while not reply.is_empty() and not reply.starts_with("{tag} ") { reply = receive(client) }
  reply
}

fn receive(client: Str) -> Text { write_bytes(client, "", 20s).bytes().utf8_lossy() }

fn send(datagram: Str) -> Text { send_from("console", datagram) }

test "the owner's example" {
  scenarios.run(main, () => {
    expect send("a1 ARM 1 7 1 1,2,3,4 20000\n") == "a1 OK\n"
    expect send("a2 START 1 100000\n") == "a2 OK\n"
    expect send(
      "a3 HIT 1 1:P:110000 1:P:130129 1:A:130200 2:A:130100 2:B:130151 3:P:132000 3:A:131000 3:B:131100 3:C:131900\n"
    ) == "a3 OK 9\n"
    expect send("a4 STOP 1 140000\n") == "a4 OK\n"
    expect send("a5 ARM 2 7 2 1,4 20000\n") == "a5 OK\n"
    expect send("a6 START 2 140000\n") == "a6 ERR CLOCK\n"

    kill()
    start([])
    expect send("a7 HIT 1 4:P:133456 1:P:130129\n") == "a7 OK 1\n"
    expect send("a8 HIT 1 4:P:133000 1:X:130000\n") == "a8 ERR MALFORMED\n"
    expect send("a9 RESULT 1\n")
      == "a9 OK 1 7 1 STOPPED 12 1:30.12:PAD:1:OK 2:30.12:MEAN:1:OK 3:31.10:MEDIAN:3:CHECK 4:33.45:PAD:4:OK\n"
    expect send("b1 RESULT 2\n") == "b1 OK 2 7 2 ARMED 0 1:-:NONE:-:CHECK 4:-:NONE:-:CHECK\n"
    expect send("b2 FINAL 1 12\n") == "b2 ERR REVIEW\n"

    expect send("h HEATS 7 1\n") == "h OK 7 OPEN 14 2 1:1:STOPPED 2:2:ARMED\n"
    expect send("c1 START 2 150000\n") == "c1 OK\n"
    expect send("c2 HIT 2 1:P:180120 4:P:181059\n") == "c2 OK 2\n"
    expect send("c3 STOP 2 190000\n") == "c3 OK\n"
    expect send("c4 STANDINGS 7 2\n")
      == "c4 OK 7 OPEN 18 6 1:2:30.12:MEAN:1:OK 2:1:30.12:PAD:1:OK 2:4:31.05:PAD:4:OK 1:3:31.10:MEDIAN:5:CHECK 1:4:33.45:PAD:6:OK\n"
    expect send("c5 VOID 1\n") == "c5 OK\n"
    expect send("c6 FINAL 2 4\n") == "c6 OK\n"
    expect send("c7 CLOSE 7 20 1\n") == "c7 OK\n"
    expect send("c8 ARM 3 7 1 1,2,3,4 20000\n") == "c8 ERR CLOSED\n"
  })
}

test "the owner's example of corrections, and of the heat that follows them" {
  scenarios.run(main, () => {
    // This is where the first example leaves the pool.
    for request in [
      "ARM 1 7 1 1 20000", "VOID 1", "ARM 2 7 2 1 20000", "START 2 150000", "STOP 2 190000",
    ] {
      expect send("s {request}") == "s OK\n"
    }

    expect send("d1 ARM 3 8 1 3,4 20000\n") == "d1 OK\n"
    expect send("d2 START 3 200000\n") == "d2 OK\n"
    expect send("d3 HIT 3 3:P:230500 4:P:241230\n") == "d3 OK 2\n"
    expect send("d4 STOP 3 235000\n") == "d4 OK\n"
    expect send("d5 STOP 3 241230\n") == "d5 OK\n"
    expect send("d6 RESULT 3\n") == "d6 OK 3 8 1 STOPPED 5 3:30.50:PAD:1:OK 4:41.23:PAD:2:OK\n"
    expect send("d7 STOP 3 241229\n") == "d7 OK\n"
    expect send("d8 STANDINGS 8 1\n") == "d8 OK 8 OPEN 7 2 1:3:30.50:PAD:1:OK 1:4:-:NONE:-:CHECK\n"

    expect send("e1 STOP 3 3400000\n") == "e1 OK\n"
    expect send("e2 FINAL 3 7\n") == "e2 OK\n"
    expect send("e3 STOP 3 241000\n") == "e3 ERR STATE\n"
    expect send("e4 STOP 3 340000\n") == "e4 OK\n"
    expect send("e5 ARM 4 9 1 1 20000\n") == "e5 OK\n"
    expect send("e6 START 4 340001\n") == "e6 OK\n"
    expect send("e7 VOID 4\n") == "e7 OK\n"
    expect send("e8 CLOSE 9 3 0\n") == "e8 OK\n"

    expect send("f1 ARM 5 8 2 1,2 20000\n") == "f1 OK\n"
    expect send("f2 STATUS\n") == "f2 OK 6 5\n"
    expect send("f3 START 5 400000\n") == "f3 OK\n"
    expect send("f4 STOP 5 440000\n") == "f4 OK\n"
    expect send("f5 RULE 5 2 1 30509\n") == "f5 OK\n"
    expect send("f6 RULE 5 2 2 DQ\n") == "f6 ERR STALE\n"
    expect send("f7 HEATS 8 1\n") == "f7 OK 8 OPEN 13 2 1:3:FINAL 2:5:STOPPED\n"
    expect send("f8 STANDINGS 8 1\n")
      == "f8 OK 8 OPEN 13 4 1:3:30.50:PAD:1:OK 2:1:30.50:MANUAL:1:OK 1:4:41.23:PAD:3:OK 2:2:-:NONE:-:CHECK\n"
  })
}

test "an armed run survives a power failure" {
  scenarios.run(main, () => {
    expect send("a ARM 1 7 1 1,2 20000\n") == "a OK\n"
    power_loss()
    start([])
    expect send("b ARM 1 7 2 1,2 20000") == "b ERR CONFLICT\n"
    expect send("c ARM 1 7 1 1,2 20000") == "c OK\n"
  })
}

test "no variable but PORT, DATA and DATA_THERE can keep the server from starting" {
  stray = each("BACKUP_SENT=maybe", "BACKUP_MAX_LAG=weekly")
  scenarios.run(main, settings: [stray], () => { expect send("a ARM 1 7 1 1,2 20000") == "a OK\n" })
}

test "the machine's date plays no part, and nothing expires" {
  scenarios.run(main, () => {
    swim_a_heat()
    scenarios.move_clock(scenarios.day * each(-3_650, 3_650))
    wait(1m)
    expect send("a HIT 1 1:P:4000") == "a OK 1\n"

    power_loss()
    start([])
    expect send("r RESULT 1") == "r OK 1 7 1 STOPPED 4 1:4.00:PAD:1:OK\n"
  })
}

test "a datagram that's far too long is refused under its own tag" {
  scenarios.run(main, () => {
    expect send("big {"x".repeat(60_000)}") == "big ERR TOOLONG\n"
  })
}

test "a change that can't be saved gets no reply, and works when it's sent again" {
  scenarios.run(main, () => {
    set_disk_fault(:full)
    expect send("a ARM 1 7 1 1,2 20000") == ""
    set_disk_fault(:ok)
    expect send("b ARM 1 7 2 1,2 20000") == "b OK\n"
  })
}

test "a repeat and a refusal are answered even while nothing can be saved" {
  scenarios.run(main, () => {
    swim_a_heat()
    set_disk_fault(:error)
    expect send("a HIT 1 1:P:4000") == ""
    expect send("b HIT 1 1:P:5000") == "b OK 0\n"
    expect send("c VOID 7") == "c ERR NORUN\n"
  })
}

test "on a bad disk, just the changes and the STOPs in doubt go unanswered" (seed: u64) {
  set_time_limit(120s)
  scenarios.run(main, () => {
    var rng = random.new(seed), model = Model(), in_doubt = Set<Text>()
    for round in 0..6 {
      is_disk_bad = round % 2 == 1
      fault: scenarios.DiskFault = if rng.below(2) == 0 { :error } else { :full }
      set_disk_fault(if is_disk_bad { fault } else { :ok }, optional: true)

      // Only a change whose own sync fails can stay in the log. The store refuses those after it.
      var can_reach_log = fault is :error
      for _ in 0..12 {
        request = if rng.below(8) == 0 { "RESULT 1" } else { random_request(edit rng, model) }
        var next = copy model
        reply = next.ask(request)
        stopped_run: Text? = if request.words().list() is ["STOP", run, _] { run } else { none }
        needs_disk =
          next != model or (reply == "OK" and stopped_run is some(run) and in_doubt.has(run))
        is_answered = not is_disk_bad or not needs_disk
        expect send("t {request}") == if is_answered { "t {reply}\n" } else { "" }
        if is_answered {
          model = next
          if needs_disk { in_doubt.clear() }
        } else {
          if can_reach_log and stopped_run is some(run) { in_doubt.add(run) }
          can_reach_log = false
        }
      }
    }
  })
}

test "a shutdown waits for a change that has begun" {
  scenarios.run(main, () => {
    since = checkpoint()
    set_disk_fault(:slow(1s))
    (reply, _) = tasks.all(
      () => send("a ARM 1 7 1 1,2 20000"),
      () => {
        wait(100ms)
        send_sigterm()
      },
    )
    expect reply == "a OK\n"
    expect since.exit_codes() == [0]
  })
}

test "requests that pile up behind a slow disk are answered in the order that they came" {
  scenarios.run(main, () => {
    set_disk_fault(:slow(5s))
    udp_connect_to("console", 8090)
    for request in ["a ARM 1 7 1 1 50", "b STATUS", "c X", "d VOID 1", "e STATUS"] {
      expect write_bytes("console", request, 100ms).bytes().is_empty()
    }

    var replies = ""
    for _ in 0..5 { replies.add(receive("console")) }
    expect replies == "a OK\nb OK 2 1\nc ERR UNKNOWN\nd OK\ne OK 2 -\n"
  })
}

// Leaves run 1 stopped at version 3, with a pad time in its one lane.
fn swim_a_heat() {
  expect send("s ARM 1 7 1 1 1000") == "s OK\n"
  expect send("s START 1 0") == "s OK\n"
  expect send("s HIT 1 1:P:5000") == "s OK 1\n"
  expect send("s STOP 1 9000") == "s OK\n"
}

// Each run has a different fault inside `simulate`: a kill, a power loss, a full disk or a failed
// sync, at each write and sync in turn.
test "P6: whatever fails, a HIT is stored whole or not at all, and one that got OK is kept" {
  scenarios.run(main, () => {
    swim_a_heat()
    hit = "HIT 1 1:P:4000 1:A:3000 1:B:3100"
    reply = simulate(() => send("h {hit}"))

    // If the network repeats the HIT and loses the first reply, the client hears the second.
    was_counted = Udp.reply.calls.any(call => call.args.bytes == "h OK 3\n".bytes)
    expect reply == "h OK 3\n" or reply == "" or (reply == "h OK 0\n" and was_counted)

    with_all = "r OK 1 7 1 STOPPED 6 1:3.05:MEAN:1:CHECK\n"
    with_none = "r OK 1 7 1 STOPPED 3 1:5.00:PAD:1:OK\n"
    found = send("r RESULT 1")
    expect found == with_all or (found == with_none and reply == "")

    // The OK for a repeat has to be as good as the first would have been.
    expect send("again {hit}") == if found == with_all { "again OK 0\n" } else { "again OK 3\n" }
    power_loss()
    start([])
    expect send("r RESULT 1") == with_all
  })
}

test "a HIT that the network repeats counts once, even if its first reply is lost" {
  scenarios.run(main, () => {
    swim_a_heat()
    reply =
      simulate(replay: "repeated(datagram, 1), lost(datagram, 2)", () => send("h HIT 1 1:P:4000"))
    expect reply == "h OK 0\n"
    expect Udp.reply.calls.any(call => call.args.bytes == "h OK 1\n".bytes)
    expect send("r RESULT 1") == "r OK 1 7 1 STOPPED 4 1:4.00:PAD:1:OK\n"
  })
}

test "P6: a repeat isn't answered while the first copy is still on its way to the disk" {
  scenarios.run(main, () => {
    swim_a_heat()
    set_disk_fault(:slow(15s))
    expect write_bytes("console", "h HIT 1 1:P:4000", 1s).bytes().is_empty()
    reply = send_from("pad", "h HIT 1 1:P:4000")
    power_loss()
    expect reply == "h OK 0\n"
    expect receive("console") == "h OK 1\n"

    set_disk_fault(:ok)
    start([])
    expect send("r RESULT 1") == "r OK 1 7 1 STOPPED 4 1:4.00:PAD:1:OK\n"
  })
}

// Sends the requests in turn until one gets no reply. Returns how many got OK.
fn send_in_turn(requests: [Str]) -> Size {
  for i, request in requests {
    (tag, _) = request.cut(' ')
    reply = send(request)
    if reply.is_empty() { return i }
    expect reply == "{tag} OK\n"
  }

  requests.size
}

test "P6: whatever fails, a client that repeats its requests gets each done once" {
  scenarios.run(main, () => {
    swim_a_heat()
    requests = [
      "a RULE 1 3 1 4990", "b FINAL 1 4", "c ARM 2 7 2 1 1000", "d START 2 9001", "e VOID 2",
    ]
    answered = simulate(() => send_in_turn(requests))

    // The server is running again, and the client carries on from the request that got no reply.
    expect answered + send_in_turn(requests[answered..]) == requests.size

    power_loss()
    start([])
    expect send("r RESULT 1") == "r OK 1 7 1 FINAL 4 1:4.99:MANUAL:1:OK\n"
    expect send("q RESULT 2") == "q OK 2 7 2 VOID 1 1:-:NONE:-:OK\n"
  })
}

// Sends each request from a client of its own, all at once, and in a different order in each run.
fn send_together(requests: [Str]) -> List<Text> {
  simulate(
    only: [],
    () => tasks.map_index(requests.size, i => send_from("client-{i}", requests[i])),
  )
}

test "when a reading races the referee's signature, just one of them is accepted" {
  scenarios.run(main, () => {
    swim_a_heat()
    replies = send_together(["f FINAL 1 3", "h HIT 1 1:P:4000"])
    if replies[0] == "f OK\n" {
      expect replies[1] == "h ERR STATE\n"
      expect send("r RESULT 1") == "r OK 1 7 1 FINAL 3 1:5.00:PAD:1:OK\n"
    } else {
      expect replies == ["f ERR STALE\n", "h OK 1\n"]
      expect send("r RESULT 1") == "r OK 1 7 1 STOPPED 4 1:4.00:PAD:1:OK\n"
    }
  })
}

test "when consoles arm different heats at once, just one gets the run" {
  scenarios.run(main, () => {
    replies = send_together(["a ARM 1 7 1 1 50", "a ARM 1 7 2 1 50", "a ARM 1 7 3 1 50"])
    expect replies.sorted() == ["a ERR CONFLICT\n", "a ERR CONFLICT\n", "a OK\n"]
  })
}

test "P7: no crowd of callers changes a final result" {
  scenarios.run(main, () => {
    swim_a_heat()
    expect send("f FINAL 1 3") == "f OK\n"
    exchanges: List<(Str, Str)> = [
      ("x ARM 1 7 1 1 4500", "x ERR CONFLICT\n"),
      ("x ARM 2 7 2 1 1000", "x OK\n"),
      ("x START 1 1", "x ERR STATE\n"),
      ("x HIT 1 1:P:4000", "x ERR STATE\n"),
      ("x HIT 1 1:P:5000", "x OK 0\n"),
      ("x STOP 1 4000", "x ERR STATE\n"),
      ("x RULE 1 3 1 DQ", "x ERR STATE\n"),
      ("x FINAL 1 3", "x OK\n"),
      ("x VOID 1", "x ERR STATE\n"),
    ]
    expect send_together(exchanges.map(each => each.0)) == exchanges.map(each => "{each.1}")
    expect send("r RESULT 1") == "r OK 1 7 1 FINAL 3 1:5.00:PAD:1:OK\n"
  })
}

// Leaves event 7 ready to close, at version 5 with one final run.
fn sign_a_heat() {
  swim_a_heat()
  expect send("f FINAL 1 3") == "f OK\n"
}

test "whatever fails, an event whose CLOSE got OK stays closed" {
  scenarios.run(main, () => {
    sign_a_heat()
    reply = simulate(() => send("c CLOSE 7 5 1"))
    expect reply == "c OK\n" or reply == ""

    closed = "r OK 7 CLOSED 5 1 1:1:5.00:PAD:1:OK\n"
    found = send("r STANDINGS 7 1")
    expect found == closed or (found == "r OK 7 OPEN 5 1 1:1:5.00:PAD:1:OK\n" and reply == "")

    expect send("again CLOSE 7 5 1") == "again OK\n"
    power_loss()
    start([])
    expect send("r STANDINGS 7 1") == closed
    expect send("a ARM 2 7 2 1 1000") == "a ERR CLOSED\n"
  })
}

test "CLOSE needs the disk, but its repeat and its refusals don't" {
  scenarios.run(main, () => {
    sign_a_heat()
    set_disk_fault(:full)
    expect send("a CLOSE 7 5 1") == ""
    expect send("b CLOSE 7 4 1") == "b ERR STALE\n"
    set_disk_fault(:ok)
    expect send("c CLOSE 7 5 1") == "c OK\n"

    set_disk_fault(:error)
    expect send("d ARM 2 8 1 1 1000") == ""
    expect send("e CLOSE 7 5 1") == "e OK\n"
    expect send("f ARM 2 7 2 1 1000") == "f ERR CLOSED\n"
  })
}

test "P9: when a new heat races the referee's CLOSE, just one of them is accepted" {
  scenarios.run(main, () => {
    sign_a_heat()
    replies = send_together(["c CLOSE 7 5 1", "a ARM 2 7 2 1 1000"])
    if replies[0] == "c OK\n" {
      expect replies[1] == "a ERR CLOSED\n"
      expect send("r HEATS 7 1") == "r OK 7 CLOSED 5 1 1:1:FINAL\n"
    } else {
      expect replies == ["c ERR STATE\n", "a OK\n"]
      expect send("r HEATS 7 1") == "r OK 7 OPEN 6 2 1:1:FINAL 2:2:ARMED\n"
    }
  })
}

test "whatever fails, a correction that got OK is kept, and the first STOP can't undo it" {
  scenarios.run(main, () => {
    swim_a_heat()
    reply = simulate(() => send("c STOP 1 4999"))
    expect reply == "c OK\n" or reply == ""

    corrected = "r OK 1 7 1 STOPPED 4 1:-:NONE:-:CHECK\n"
    found = send("r RESULT 1")
    expect found == corrected or (found == "r OK 1 7 1 STOPPED 3 1:5.00:PAD:1:OK\n" and reply == "")

    expect send("again STOP 1 4999") == "again OK\n"
    power_loss()
    start([])
    expect send("late STOP 1 9000") == "late ERR STALE\n"
    expect send("r RESULT 1") == corrected
    expect send("a ARM 2 7 2 1 1000") == "a OK\n"
    expect send("b START 2 4999") == "b ERR CLOCK\n"
    expect send("d START 2 5000") == "d OK\n"
  })
}

test "P11: when a correction races the next START past its stamp, just one of them is accepted" {
  scenarios.run(main, () => {
    swim_a_heat()
    expect send("a ARM 2 7 2 1 1000") == "a OK\n"
    replies = send_together(["x STOP 1 9500", "x START 2 9500"])
    expect replies.sorted() == ["x ERR CLOCK\n", "x OK\n"]
  })
}

test "when a correction races the referee's signature, just one of them is accepted" {
  scenarios.run(main, () => {
    swim_a_heat()
    replies = send_together(["f FINAL 1 3", "c STOP 1 4999"])
    if replies[0] == "f OK\n" {
      expect replies[1] == "c ERR STATE\n"
      expect send("r RESULT 1") == "r OK 1 7 1 FINAL 3 1:5.00:PAD:1:OK\n"
    } else {
      expect replies == ["f ERR STALE\n", "c OK\n"]
      expect send("r RESULT 1") == "r OK 1 7 1 STOPPED 4 1:-:NONE:-:CHECK\n"
    }
  })
}

test "whatever fails, a signed run's correction that got OK is kept, and its event shows the same" {
  scenarios.run(main, () => {
    sign_a_heat()
    expect send("c CLOSE 7 5 1") == "c OK\n"
    expect send("a ARM 2 8 1 1 1000") == "a OK\n"
    reply = simulate(() => send("s STOP 1 6000"))
    expect reply == "s OK\n" or reply == ""
    if reply == "" { expect send("again STOP 1 6000") == "again OK\n" }

    power_loss()
    start([])
    expect send("late STOP 1 9000") == "late ERR STATE\n"
    expect send("r STANDINGS 7 1") == "r OK 7 CLOSED 5 1 1:1:5.00:PAD:1:OK\n"
    expect send("b START 2 6000") == "b ERR CLOCK\n"
    expect send("d START 2 6001") == "d OK\n"
  })
}

test "when two corrections of a signed run race, the earlier stamp stands" {
  scenarios.run(main, () => {
    sign_a_heat()
    replies = send_together(["x STOP 1 6000", "y STOP 1 7000"])
    expect replies[0] == "x OK\n" and replies[1] is "y OK\n" | "y ERR STATE\n"
    expect held_stop(1, [6_000, 7_000, 9_000]) == 6_000
    expect send("r RESULT 1") == "r OK 1 7 1 FINAL 3 1:5.00:PAD:1:OK\n"
  })
}

// Lets this many writes, syncs and truncations work, and fails all that follow. So a change can
// reach the log, and then be neither synced nor taken out again.
fn break_disk_after(changes: Size) {
  scenarios.main_host()
    .edit_disk(disk => { disk.failing_changes = [changes] + List.filled(9_999, 0) })
}

fn mend_disk() {
  scenarios.main_host().edit_disk(disk => { disk.failing_changes = [] })
}

test "a STOP gets no OK while an unanswered one could still replace its stamp" {
  scenarios.run(main, () => {
    expect send("s ARM 1 7 1 1,2 20000") == "s OK\n"
    expect send("s START 1 100000") == "s OK\n"
    expect send("s HIT 1 1:P:130000 2:P:141000") == "s OK 2\n"
    expect send("s STOP 1 145000") == "s OK\n"

    break_disk_after(1)
    expect send("a STOP 1 135000") == ""
    expect send("b STOP 1 145000") == ""
    mend_disk()
    expect send("c STOP 1 145000") == "c OK\n"

    if each(true, false) { kill() }
    start([])
    expect send("r RESULT 1") == "r OK 1 7 1 STOPPED 4 1:30.00:PAD:1:OK 2:41.00:PAD:2:OK\n"
  })
}

test "a STOP in doubt holds up no other repeat, query or refusal, and a saved change settles it" {
  scenarios.run(main, () => {
    swim_a_heat()
    for request in ["ARM 2 7 2 1 1000", "START 2 10000", "STOP 2 19000"] {
      expect send("s {request}") == "s OK\n"
    }

    break_disk_after(1)
    expect send("a STOP 1 4000") == ""

    // This one never reaches the log.
    expect send("b STOP 2 18000") == ""
    expect send("c STOP 2 19000") == "c OK\n"

    // Nor does this one, but the first is still there.
    expect send("d STOP 1 4500") == ""
    expect send("e STOP 1 9000") == ""
    expect send("f STOP 1 10000") == "f ERR CLOCK\n"
    expect send("g START 1 0") == "g OK\n"
    expect send("h HIT 1 1:P:5000") == "h OK 0\n"
    expect send("r RESULT 1") == "r OK 1 7 1 STOPPED 3 1:5.00:PAD:1:OK\n"

    mend_disk()
    expect send("i {each("VOID 2", "STOP 1 9000")}") == "i OK\n"
    break_disk_after(0)
    expect send("j STOP 1 9000") == "j OK\n"
  })
}

test "a STOP that found the disk full leaves no doubt" {
  scenarios.run(main, () => {
    swim_a_heat()
    set_disk_fault(:full)
    expect send("a STOP 1 4000") == ""
    expect send("b STOP 1 9000") == "b OK\n"
  })
}

// Restarts the server on a working disk, after a shutdown, a kill or a power failure.
fn restart_somehow(edit rng: random.Rng) {
  match rng.below(3) {
    0 => send_sigterm()
    1 => kill()
    else => power_loss()
  }

  mend_disk()
  start([])
}

// Returns the one of these ascending stamps that the run holds. Once it's void or final, that's the
// latest that gets OK.
fn held_stop(run: Int, stamps: [Int]) -> Int? {
  expect send("v VOID {run}") is "v OK\n" | "v ERR STATE\n"
  stamps.reversed().first_where(stamp => send("p STOP {run} {stamp}") == "p OK\n")
}

test "whatever the disk does, a stop stamp that got OK gives way only to a later STOP" (seed: u64) {
  set_time_limit(120s)
  scenarios.run(main, () => {
    var rng = random.new(seed)
    swim_a_heat()
    for request in ["ARM 2 7 2 1 1000", "START 2 10000", "STOP 2 19000"] {
      expect send("s {request}") == "s OK\n"
    }

    // For each run, the last stamp that got OK, and then those of the unanswered STOPs since.
    var may_hold: List<List<Int>> = [[9_000], [19_000]]
    stamps = [0, 10_000].map(start => List.filled_by(9, i => start + 5_000 + 500 * i))
    for step in 0..1 + rng.below(12) {
      at = rng.below(2)
      if rng.below(2) == 0 { break_disk_after(rng.below(4)) }
      if rng.below(8) == 0 { _ = send("h HIT {at + 1} 1:P:{step}") }
      if rng.below(8) == 0 { _ = send("f FINAL 1 {3 + rng.below(2)}") }

      for _ in 0..=rng.below(3) {
        stamp = if rng.below(2) == 0 { may_hold[at][0] } else { stamps[at][rng.below(9)] }
        match send("t STOP {at + 1} {stamp}") {
          "t OK\n" => may_hold[at] = [stamp]
          "" => may_hold[at].push(stamp)
          else => {}
        }

        if rng.below(3) == 0 { mend_disk() }
      }

      if rng.below(6) == 0 { restart_somehow(edit rng) }
    }

    restart_somehow(edit rng)
    for at in 0..2 {
      expect held_stop(at + 1, stamps[at]) is some(stamp) and may_hold[at].has(stamp)
    }
  })
}

test "a meet whose logs were emptied after a clean stop doesn't begin again" {
  scenarios.run(main, () => {
    expect send("a ARM 1 7 1 1 20000") == "a OK\n"
    send_sigterm()
    for log in ["data/state.0", "data/state.1"] { scenarios.write_file(log, "") }

    since = checkpoint()
    start([])
    expect since.exit_codes() == [4]
  })
}

test "a meet that has lost only its unused log opens, and isn't said to have no data" {
  scenarios.run(main, () => {
    expect send("a ARM 1 7 1 1 20000") == "a OK\n"
    send_sigterm()
    scenarios.remove_file("data/state.0")

    since = checkpoint()
    start([])
    expect send("s STATUS") == "s OK 2 1\n"
    expect not since.was_logged("no data")
  })
}

// Removes a log, cuts it or fills it with zeros, or else leaves it alone. Returns whether it's
// whole.
fn damage_log(edit rng: random.Rng, path: Str) -> Bool {
  whole = scenarios.read_file_bytes(path) else panic("a meet has both logs")
  match rng.below(6) {
    0 => scenarios.remove_file(path)
    1 => scenarios.write_file(path, "")
    2 => scenarios.write_file(path, whole.first_items(1 + rng.below(2)))
    3 => scenarios.write_file(path, whole.first_items(rng.below(130)))
    4 => scenarios.write_file(path, List.filled([1, 64, 65, whole.size][rng.below(4)], u8(0)))
    else => {}
  }

  scenarios.read_file_bytes(path) == whole
}

test "whatever its logs have lost, a meet opens whole and with no warning, or exits with 4" (
  seed: u64,
) {
  set_time_limit(120s)
  scenarios.run(main, () => {
    var rng = random.new(seed)
    expect send("a ARM 1 7 1 1 20000") == "a OK\n"

    // A start after a kill moves the meet to the other log.
    for _ in 0..rng.below(3) { restart_somehow(edit rng) }
    if rng.below(3) == 0 { kill() } else { send_sigterm() }
    is_first_whole = damage_log(edit rng, "data/state.0")
    is_second_whole = damage_log(edit rng, "data/state.1")

    // A start that's refused mustn't leave a folder that the next one takes for new.
    for _ in 0..2 {
      since = checkpoint()
      start(["DATA_THERE={rng.below(2)}"])
      if scenarios.program_is_running() {
        expect send("s STATUS") == "s OK 2 1\n"
        expect not since.was_logged("no data")
        send_sigterm()
      } else {
        expect since.exit_codes() == [4] and not (is_first_whole and is_second_whole)
      }
    }
  })
}

test "whatever fails while a server creates its folder, the next one starts" {
  scenarios.run(main, autostart: false, () => {
    simulate(() => {
      start([])
      wait(1s)  // `start` can return before a server that's held up is listening.
    })

    start([])
    expect send("a ARM 1 7 1 1 20000") == "a OK\n"
  })
}

test "a server that gets only part of the way through creating its folder starts the next time" {
  scenarios.run(main, autostart: false, () => {
    since = checkpoint()
    break_disk_after(each(0..50))
    start([])
    if scenarios.program_is_running() { kill() } else { expect since.exit_codes() == [1] }
    mend_disk()
    start([])
    expect send("a ARM 1 7 1 1 20000") == "a OK\n"
  })
}

test "with DATA_THERE=1, a mistyped DATA begins no meet" {
  scenarios.run(main, () => {
    expect send("a ARM 1 7 1 1 20000") == "a OK\n"
    send_sigterm()

    since = checkpoint()
    start(["DATA_THERE=1", "DATA=dtaa"])
    expect since.exit_codes() == [2] and since.was_logged("holds no meet")

    start(["DATA=data"])
    expect send("s STATUS") == "s OK 2 1\n"
  })
}

// Each of these is what DATA can name when it has no meet: nothing, a folder with other files, or
// one that a server had only begun to create.
const folders_without_a_meet: List<List<Text>> = [
  [],
  ["data/notes.txt"],
  ["data/inner/state.0"],
  ["data/state.0"],
  ["data/state.0", "data/state.1"],
]

test "a folder with no meet begins one just if DATA_THERE is unset or off, and is otherwise untouched" {
  scenarios.run(main, autostart: false, () => {
    for path in folders_without_a_meet[each(0..5)] { scenarios.write_file(path, "") }
    files = scenarios.main_host().edit_disk(disk => disk.files.keys())
    value = each("unset", "0", "1", "yes", "typo")
    since = checkpoint()
    start(if value == "unset" { [] } else { ["DATA_THERE={value}"] })
    if value is "unset" | "0" {
      expect send("s STATUS") == "s OK 1 -\n"

      // From then on the log's advice can be followed, even before the first run.
      if each(true, false) { kill() }
      start(["DATA_THERE=1"])
      expect send("s STATUS") == "s OK 1 -\n"
    } else {
      expect since.exit_codes() == [2] and since.was_logged("DATA_THERE")
      expect scenarios.main_host().edit_disk(disk => disk.files.keys()) == files
    }
  })
}

test "a STOP that a restart on a full disk finds gets OK only once it's safe from a power failure" {
  scenarios.run(main, () => {
    swim_a_heat()
    set_disk_fault(:error, optional: true)
    break_disk_after(each(1..4))
    expect send("a STOP 1 6000") == ""
    if each(true, false) { kill() } else { send_sigterm() }
    mend_disk()
    set_disk_fault(:ok)
    set_disk_fault(:full, optional: true)
    start([])
    stamp = each(6_000, 9_000)
    reply = send("b STOP 1 {stamp}")
    power_loss()
    set_disk_fault(:ok)
    start([])
    expect reply != "b OK\n" or held_stop(1, [6_000, 9_000]) == stamp
  })
}
