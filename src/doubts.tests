// What's answered while the disk fails, and what has to wait for it (R24).
import random
import server/scenarios { kill, power_loss, send_sigterm, set_disk_fault, start }
import ./main
import ./model { Model }
import ./random_meets { random_request }
import ./scenes {
  break_disk_after, end_run_and_find_stop, mend_disk, restart_somehow, send, sign_a_heat,
  swim_a_heat,
}

with scenarios

// ## Any request

test "a change that can't be saved gets no reply, and works when it's sent again" {
  scenarios.run(main.main, () => {
    set_disk_fault(:full)
    expect send("a ARM 1 7 1 1,2 20000") == ""
    set_disk_fault(:ok)
    expect send("b ARM 1 7 2 1,2 20000") == "b OK\n"
  })
}

test "a repeat and a refusal are answered even while nothing can be saved" {
  scenarios.run(main.main, () => {
    swim_a_heat()
    set_disk_fault(:error)
    expect send("a HIT 1 1:P:4000") == ""
    expect send("b HIT 1 1:P:5000") == "b OK 0\n"
    expect send("c VOID 7") == "c ERR NORUN\n"
  })
}

test "CLOSE needs the disk, but its repeat and its refusals don't" {
  scenarios.run(main.main, () => {
    sign_a_heat()
    set_disk_fault(:full)
    expect send("a CLOSE 7 5 1") == ""
    expect send("b CLOSE 7 4 1") == "b ERR STALE\n"
    set_disk_fault(:ok)
    expect send("c CLOSE 7 5 1") == "c OK\n"

    set_disk_fault(:error)
    expect send("d ARM 2 8 1 1 1000") == ""
    expect send("e CLOSE 7 5 1") == "e OK\n"
    expect send("f ARM 2 7 2 1 1000") == "f ERR CLOSED\n"
  })
}

test "on a bad disk, just the changes and the STOPs in doubt go unanswered" (seed: u64) {
  set_time_limit(120s)
  scenarios.run(main.main, () => {
    var rng = random.new(seed), model = Model(), in_doubt = Set<Text>()
    for round in 0..6 {
      is_disk_bad = round % 2 == 1
      fault: scenarios.DiskFault = if rng.below(2) == 0 { :error } else { :full }
      set_disk_fault(if is_disk_bad { fault } else { :ok }, optional: true)

      // Only a change whose own sync fails can stay in the log. The store refuses those after it.
      var can_reach_log = fault is :error
      for _ in 0..12 {
        request = if rng.below(8) == 0 { "RESULT 1" } else { random_request(edit rng, model) }
        var next = copy model
        reply = next.ask(request)
        stopped_run: Text? = if request.words().list() is ["STOP", run, _] { run } else { none }
        needs_disk =
          next != model or (reply == "OK" and stopped_run is some(run) and in_doubt.has(run))
        is_answered = not is_disk_bad or not needs_disk
        expect send("t {request}") == if is_answered { "t {reply}\n" } else { "" }
        if is_answered {
          model = next
          if needs_disk { in_doubt.clear() }
        } else {
          if can_reach_log and stopped_run is some(run) { in_doubt.add(run) }
          can_reach_log = false
        }
      }
    }
  })
}

// ## STOPs in doubt

test "a STOP gets no OK while an unanswered one could still replace its stamp" {
  scenarios.run(main.main, () => {
    expect send("s ARM 1 7 1 1,2 20000") == "s OK\n"
    expect send("s START 1 100000") == "s OK\n"
    expect send("s HIT 1 1:P:130000 2:P:141000") == "s OK 2\n"
    expect send("s STOP 1 145000") == "s OK\n"

    break_disk_after(1)
    expect send("a STOP 1 135000") == ""
    expect send("b STOP 1 145000") == ""
    mend_disk()
    expect send("c STOP 1 145000") == "c OK\n"

    if each(true, false) { kill() }
    start([])
    expect send("r RESULT 1") == "r OK 1 7 1 STOPPED 4 1:30.00:PAD:1:OK 2:41.00:PAD:2:OK\n"
  })
}

test "a STOP in doubt holds up no other repeat, query or refusal, and a saved change settles it" {
  scenarios.run(main.main, () => {
    swim_a_heat()
    for request in ["ARM 2 7 2 1 1000", "START 2 10000", "STOP 2 19000"] {
      expect send("s {request}") == "s OK\n"
    }

    break_disk_after(1)
    expect send("a STOP 1 4000") == ""

    // This one never reaches the log.
    expect send("b STOP 2 18000") == ""
    expect send("c STOP 2 19000") == "c OK\n"

    // Nor does this one, but the first is still there.
    expect send("d STOP 1 4500") == ""
    expect send("e STOP 1 9000") == ""
    expect send("f STOP 1 10000") == "f ERR CLOCK\n"
    expect send("g START 1 0") == "g OK\n"
    expect send("h HIT 1 1:P:5000") == "h OK 0\n"
    expect send("r RESULT 1") == "r OK 1 7 1 STOPPED 3 1:5.00:PAD:1:OK\n"

    mend_disk()
    expect send("i {each("VOID 2", "STOP 1 9000")}") == "i OK\n"
    break_disk_after(0)
    expect send("j STOP 1 9000") == "j OK\n"
  })
}

test "a STOP that found the disk full leaves no doubt" {
  scenarios.run(main.main, () => {
    swim_a_heat()
    set_disk_fault(:full)
    expect send("a STOP 1 4000") == ""
    expect send("b STOP 1 9000") == "b OK\n"
  })
}

test "whatever the disk does, a stop stamp that got OK gives way only to a later STOP" (seed: u64) {
  set_time_limit(120s)
  scenarios.run(main.main, () => {
    var rng = random.new(seed)
    swim_a_heat()
    for request in ["ARM 2 7 2 1 1000", "START 2 10000", "STOP 2 19000"] {
      expect send("s {request}") == "s OK\n"
    }

    // For each run, the last stamp that got OK, and then those of the unanswered STOPs since.
    var may_hold: List<List<Int>> = [[9_000], [19_000]]
    stamps = [0, 10_000].map(start => List.filled_by(9, i => start + 5_000 + 500 * i))
    for step in 0..1 + rng.below(12) {
      at = rng.below(2)
      if rng.below(2) == 0 { break_disk_after(rng.below(4)) }
      if rng.below(8) == 0 { _ = send("h HIT {at + 1} 1:P:{step}") }
      if rng.below(8) == 0 { _ = send("f FINAL 1 {3 + rng.below(2)}") }

      for _ in 0..=rng.below(3) {
        stamp = if rng.below(2) == 0 { may_hold[at][0] } else { stamps[at][rng.below(9)] }
        match send("t STOP {at + 1} {stamp}") {
          "t OK\n" => may_hold[at] = [stamp]
          "" => may_hold[at].push(stamp)
          else => {}
        }

        if rng.below(3) == 0 { mend_disk() }
      }

      if rng.below(6) == 0 { restart_somehow(edit rng) }
    }

    restart_somehow(edit rng)
    for at in 0..2 {
      expect end_run_and_find_stop(at + 1, stamps[at]) is some(stamp) and may_hold[at].has(stamp)
    }
  })
}

test "a STOP that a restart on a full disk finds gets OK only once it's safe from a power failure" {
  scenarios.run(main.main, () => {
    swim_a_heat()

    // The STOP is written to the log, but its sync fails. Whether the store can then take it out
    // again depends on how many more changes the disk allows.
    set_disk_fault(:error, optional: true)
    break_disk_after(each(1..4))
    expect send("a STOP 1 6000") == ""

    // The power stays on, so the next server can read what was never synced.
    if each(true, false) { kill() } else { send_sigterm() }
    mend_disk()
    set_disk_fault(:ok)

    // A start would make that safe by copying the log. On a full disk it can't, but still answers.
    set_disk_fault(:full, optional: true)
    start([])

    // One of these stamps is now a repeat, and gets OK with nothing saved.
    stamp = each(6_000, 9_000)
    reply = send("b STOP 1 {stamp}")

    // That OK has to hold even when all that wasn't synced is lost.
    power_loss()
    set_disk_fault(:ok)
    start([])
    expect reply != "b OK\n" or end_run_and_find_stop(1, [6_000, 9_000]) == stamp
  })
}
