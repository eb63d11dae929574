// The owner's examples, and how the server starts, takes its requests and stops.
import net
import server/scenarios {
  checkpoint, kill, power_loss, send_sigterm, set_disk_fault, start, udp_connect_to, wait,
  write_bytes,
}
import ./scenes { receive, send, swim_a_heat }

with scenarios

test "the owner's example" {
  scenarios.run(main, () => {
    expect send("a1 ARM 1 7 1 1,2,3,4 20000\n") == "a1 OK\n"
    expect send("a2 START 1 100000\n") == "a2 OK\n"
    expect send(
      "a3 HIT 1 1:P:110000 1:P:130129 1:A:130200 2:A:130100 2:B:130151 3:P:132000 3:A:131000 3:B:131100 3:C:131900\n"
    ) == "a3 OK 9\n"
    expect send("a4 STOP 1 140000\n") == "a4 OK\n"
    expect send("a5 ARM 2 7 2 1,4 20000\n") == "a5 OK\n"
    expect send("a6 START 2 140000\n") == "a6 ERR CLOCK\n"

    kill()
    start([])
    expect send("a7 HIT 1 4:P:133456 1:P:130129\n") == "a7 OK 1\n"
    expect send("a8 HIT 1 4:P:133000 1:X:130000\n") == "a8 ERR MALFORMED\n"
    expect send("a9 RESULT 1\n")
      == "a9 OK 1 7 1 STOPPED 12 1:30.12:PAD:1:OK 2:30.12:MEAN:1:OK 3:31.10:MEDIAN:3:CHECK 4:33.45:PAD:4:OK\n"
    expect send("b1 RESULT 2\n") == "b1 OK 2 7 2 ARMED 0 1:-:NONE:-:CHECK 4:-:NONE:-:CHECK\n"
    expect send("b2 FINAL 1 12\n") == "b2 ERR REVIEW\n"

    expect send("h HEATS 7 1\n") == "h OK 7 OPEN 14 2 1:1:STOPPED 2:2:ARMED\n"
    expect send("c1 START 2 150000\n") == "c1 OK\n"
    expect send("c2 HIT 2 1:P:180120 4:P:181059\n") == "c2 OK 2\n"
    expect send("c3 STOP 2 190000\n") == "c3 OK\n"
    expect send("c4 STANDINGS 7 2\n")
      == "c4 OK 7 OPEN 18 6 1:2:30.12:MEAN:1:OK 2:1:30.12:PAD:1:OK 2:4:31.05:PAD:4:OK 1:3:31.10:MEDIAN:5:CHECK 1:4:33.45:PAD:6:OK\n"
    expect send("c5 VOID 1\n") == "c5 OK\n"
    expect send("c6 FINAL 2 4\n") == "c6 OK\n"
    expect send("c7 CLOSE 7 20 1\n") == "c7 OK\n"
    expect send("c8 ARM 3 7 1 1,2,3,4 20000\n") == "c8 ERR CLOSED\n"
  })
}

test "the owner's example of corrections, and of the heat that follows them" {
  scenarios.run(main, () => {
    // This is where the first example leaves the pool.
    for request in [
      "ARM 1 7 1 1 20000", "VOID 1", "ARM 2 7 2 1 20000", "START 2 150000", "STOP 2 190000",
    ] {
      expect send("s {request}") == "s OK\n"
    }

    expect send("d1 ARM 3 8 1 3,4 20000\n") == "d1 OK\n"
    expect send("d2 START 3 200000\n") == "d2 OK\n"
    expect send("d3 HIT 3 3:P:230500 4:P:241230\n") == "d3 OK 2\n"
    expect send("d4 STOP 3 235000\n") == "d4 OK\n"
    expect send("d5 STOP 3 241230\n") == "d5 OK\n"
    expect send("d6 RESULT 3\n") == "d6 OK 3 8 1 STOPPED 5 3:30.50:PAD:1:OK 4:41.23:PAD:2:OK\n"
    expect send("d7 STOP 3 241229\n") == "d7 OK\n"
    expect send("d8 STANDINGS 8 1\n") == "d8 OK 8 OPEN 7 2 1:3:30.50:PAD:1:OK 1:4:-:NONE:-:CHECK\n"

    expect send("e1 STOP 3 3400000\n") == "e1 OK\n"
    expect send("e2 FINAL 3 7\n") == "e2 OK\n"
    expect send("e3 STOP 3 241000\n") == "e3 ERR STATE\n"
    expect send("e4 STOP 3 340000\n") == "e4 OK\n"
    expect send("e5 ARM 4 9 1 1 20000\n") == "e5 OK\n"
    expect send("e6 START 4 340001\n") == "e6 OK\n"
    expect send("e7 VOID 4\n") == "e7 OK\n"
    expect send("e8 CLOSE 9 3 0\n") == "e8 OK\n"

    expect send("f1 ARM 5 8 2 1,2 20000\n") == "f1 OK\n"
    expect send("f2 STATUS\n") == "f2 OK 6 5\n"
    expect send("f3 START 5 400000\n") == "f3 OK\n"
    expect send("f4 STOP 5 440000\n") == "f4 OK\n"
    expect send("f5 RULE 5 2 1 30509\n") == "f5 OK\n"
    expect send("f6 RULE 5 2 2 DQ\n") == "f6 ERR STALE\n"
    expect send("f7 HEATS 8 1\n") == "f7 OK 8 OPEN 13 2 1:3:FINAL 2:5:STOPPED\n"
    expect send("f8 STANDINGS 8 1\n")
      == "f8 OK 8 OPEN 13 4 1:3:30.50:PAD:1:OK 2:1:30.50:MANUAL:1:OK 1:4:41.23:PAD:3:OK 2:2:-:NONE:-:CHECK\n"
  })
}

test "no variable but PORT, DATA and DATA_THERE can keep the server from starting" {
  stray = each("BACKUP_SENT=maybe", "BACKUP_MAX_LAG=weekly")
  scenarios.run(main, settings: [stray], () => { expect send("a ARM 1 7 1 1,2 20000") == "a OK\n" })
}

test "the machine's date plays no part, and nothing expires" {
  scenarios.run(main, () => {
    swim_a_heat()
    scenarios.move_clock(scenarios.day * each(-3_650, 3_650))
    wait(1m)
    expect send("a HIT 1 1:P:4000") == "a OK 1\n"

    power_loss()
    start([])
    expect send("r RESULT 1") == "r OK 1 7 1 STOPPED 4 1:4.00:PAD:1:OK\n"
  })
}

test "a datagram that's far too long is refused under its own tag" {
  scenarios.run(main, () => {
    expect send("big {"x".repeat(60_000)}") == "big ERR TOOLONG\n"
  })
}

test "requests that pile up behind a slow disk are answered in the order that they came" {
  scenarios.run(main, () => {
    set_disk_fault(:slow(5s))
    udp_connect_to("console", 8090)
    for request in ["a ARM 1 7 1 1 50", "b STATUS", "c X", "d VOID 1", "e STATUS"] {
      expect write_bytes("console", request, 100ms).bytes().is_empty()
    }

    var replies = ""
    for _ in 0..5 { replies.add(receive("console")) }
    expect replies == "a OK\nb OK 2 1\nc ERR UNKNOWN\nd OK\ne OK 2 -\n"
  })
}

test "a HIT that the network repeats counts once, even if its first reply is lost" {
  scenarios.run(main, () => {
    swim_a_heat()
    reply =
      simulate(replay: "repeated(datagram, 1), lost(datagram, 2)", () => send("h HIT 1 1:P:4000"))
    expect reply == "h OK 0\n"
    expect Udp.reply.calls.any(call => call.args.bytes == "h OK 1\n".bytes)
    expect send("r RESULT 1") == "r OK 1 7 1 STOPPED 4 1:4.00:PAD:1:OK\n"
  })
}

test "a shutdown waits for a change that has begun" {
  scenarios.run(main, () => {
    since = checkpoint()
    set_disk_fault(:slow(1s))
    (reply, _) = tasks.all(
      () => send("a ARM 1 7 1 1,2 20000"),
      () => {
        wait(100ms)
        send_sigterm()
      },
    )
    expect reply == "a OK\n"
    expect since.exit_codes() == [0]
  })
}
