// Helpers for scenes, which are tests that run the real main on a simulated network, disk and
// clock.
import random
import server/scenarios { kill, power_loss, send_sigterm, start, udp_connect_to, write_bytes }

// ## Talking to the server

// Sends a datagram from the named client. Returns the reply, which is empty if there wasn't one.
// The network may repeat a datagram, so like a real client this skips replies to other tags.
pub fn send_from(client: Str, datagram: Str) -> Text {
  udp_connect_to(client, 8090)
  (tag, _) = datagram.cut(' ')
  var reply = write_bytes(client, datagram, 20s).bytes().utf8_lossy()
  while not reply.is_empty() and not reply.starts_with("{tag} ") { reply = receive(client) }
  reply
}

pub fn receive(client: Str) -> Text { write_bytes(client, "", 20s).bytes().utf8_lossy() }

pub fn send(datagram: Str) -> Text { send_from("console", datagram) }

// ## Steps of a meet

// Leaves run 1 stopped at version 3, with a pad time in its one lane.
pub fn swim_a_heat() {
  expect send("s ARM 1 7 1 1 1000") == "s OK\n"
  expect send("s START 1 0") == "s OK\n"
  expect send("s HIT 1 1:P:5000") == "s OK 1\n"
  expect send("s STOP 1 9000") == "s OK\n"
}

// Leaves event 7 ready to close, at version 5 with one final run.
pub fn sign_a_heat() {
  swim_a_heat()
  expect send("f FINAL 1 3") == "f OK\n"
}

// Voids the run unless it's final, and returns the one of these ascending stamps that it holds. No
// reply shows a stop stamp, so this tries them as STOPs, the latest first. A run that has ended
// takes no later stamp, so the first that gets OK is a repeat.
pub fn end_run_and_find_stop(run: Int, stamps: [Int]) -> Int? {
  expect send("v VOID {run}") is "v OK\n" | "v ERR STATE\n"
  stamps.reversed().first_where(stamp => send("p STOP {run} {stamp}") == "p OK\n")
}

// ## Breaking the disk and the server

// Lets this many writes, syncs and truncations work, and fails all that follow. So a change can
// reach the log, and then be neither synced nor taken out again.
pub fn break_disk_after(changes: Size) {
  scenarios.main_host()
    .edit_disk(disk => { disk.failing_changes = [changes] + List.filled(9_999, 0) })
}

pub fn mend_disk() {
  scenarios.main_host().edit_disk(disk => { disk.failing_changes = [] })
}

// Restarts the server on a working disk, after a shutdown, a kill or a power failure.
pub fn restart_somehow(edit rng: random.Rng) {
  match rng.below(3) {
    0 => send_sigterm()
    1 => kill()
    else => power_loss()
  }

  mend_disk()
  start([])
}
