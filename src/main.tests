// These tests run the real main on a simulated network, disk and clock.
import server/scenarios { checkpoint, power_loss, send_sigterm, set_disk_fault, start }
import server/scenarios { udp_connect_to, wait, write_bytes }

with scenarios

// Sends a datagram from the named client. Returns the reply, which is empty if there wasn't one.
fn send_from(client: Str, datagram: Str) -> Text {
  udp_connect_to(client, 8090)
  write_bytes(client, datagram, 20s).bytes().utf8_lossy()
}

fn send(datagram: Str) -> Text { send_from("console", datagram) }

test "an armed run survives a power failure" {
  scenarios.run(main, () => {
    expect send("a ARM 1 7 1 1,2 20000\n") == "a OK\n"
    power_loss()
    start([])
    expect send("b ARM 1 7 2 1,2 20000") == "b ERR CONFLICT\n"
    expect send("c ARM 1 7 1 1,2 20000") == "c OK\n"
  })
}

test "a datagram that's far too long is refused under its own tag" {
  scenarios.run(main, () => {
    expect send("big {"x".repeat(60_000)}") == "big ERR TOOLONG\n"
  })
}

test "a change that can't be saved gets no reply, and works when it's sent again" {
  scenarios.run(main, () => {
    set_disk_fault(:full)
    expect send("a ARM 1 7 1 1,2 20000") == ""
    set_disk_fault(:ok)
    expect send("b ARM 1 7 2 1,2 20000") == "b OK\n"
  })
}

test "a shutdown waits for a change that has begun" {
  scenarios.run(main, () => {
    since = checkpoint()
    set_disk_fault(:slow(1s))
    (reply, _) = tasks.all(
      () => send("a ARM 1 7 1 1,2 20000"),
      () => {
        wait(100ms)
        send_sigterm()
      },
    )
    expect reply == "a OK\n"
    expect since.exit_codes() == [0]
  })
}
