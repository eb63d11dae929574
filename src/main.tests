// These tests run the real main on a simulated network, disk and clock.
import server/scenarios { checkpoint, kill, power_loss, send_sigterm, set_disk_fault, start }
import server/scenarios { udp_connect_to, wait, write_bytes }

with scenarios

// Sends a datagram from the named client. Returns the reply, which is empty if there wasn't one.
fn send_from(client: Str, datagram: Str) -> Text {
  udp_connect_to(client, 8090)
  write_bytes(client, datagram, 20s).bytes().utf8_lossy()
}

fn send(datagram: Str) -> Text { send_from("console", datagram) }

test "the owner's example" {
  scenarios.run(main, () => {
    expect send("a1 ARM 1 7 1 1,2,3,4 20000\n") == "a1 OK\n"
    expect send("a2 START 1 100000\n") == "a2 OK\n"
    expect send(
      "a3 HIT 1 1:P:110000 1:P:130129 1:A:130200 2:A:130100 2:B:130151 3:P:132000 3:A:131000 3:B:131100 3:C:131900\n"
    ) == "a3 OK 9\n"
    expect send("a4 STOP 1 140000\n") == "a4 OK\n"
    expect send("a5 ARM 2 7 2 1,4 20000\n") == "a5 OK\n"
    expect send("a6 START 2 140000\n") == "a6 ERR CLOCK\n"

    kill()
    start([])
    expect send("a7 HIT 1 4:P:133456 1:P:130129\n") == "a7 OK 1\n"
    expect send("a8 HIT 1 4:P:133000 1:X:130000\n") == "a8 ERR MALFORMED\n"
    expect send("a9 RESULT 1\n")
      == "a9 OK 1 7 1 STOPPED 12 1:30.12:PAD:1:OK 2:30.12:MEAN:1:OK 3:31.10:MEDIAN:3:CHECK 4:33.45:PAD:4:OK\n"
    expect send("b1 RESULT 2\n") == "b1 OK 2 7 2 ARMED 0 1:-:NONE:-:CHECK 4:-:NONE:-:CHECK\n"
    expect send("b2 FINAL 1 12\n") == "b2 ERR REVIEW\n"
  })
}

test "an armed run survives a power failure" {
  scenarios.run(main, () => {
    expect send("a ARM 1 7 1 1,2 20000\n") == "a OK\n"
    power_loss()
    start([])
    expect send("b ARM 1 7 2 1,2 20000") == "b ERR CONFLICT\n"
    expect send("c ARM 1 7 1 1,2 20000") == "c OK\n"
  })
}

test "a datagram that's far too long is refused under its own tag" {
  scenarios.run(main, () => {
    expect send("big {"x".repeat(60_000)}") == "big ERR TOOLONG\n"
  })
}

test "a change that can't be saved gets no reply, and works when it's sent again" {
  scenarios.run(main, () => {
    set_disk_fault(:full)
    expect send("a ARM 1 7 1 1,2 20000") == ""
    set_disk_fault(:ok)
    expect send("b ARM 1 7 2 1,2 20000") == "b OK\n"
  })
}

test "a shutdown waits for a change that has begun" {
  scenarios.run(main, () => {
    since = checkpoint()
    set_disk_fault(:slow(1s))
    (reply, _) = tasks.all(
      () => send("a ARM 1 7 1 1,2 20000"),
      () => {
        wait(100ms)
        send_sigterm()
      },
    )
    expect reply == "a OK\n"
    expect since.exit_codes() == [0]
  })
}
