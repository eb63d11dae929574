// Callers who act at the same time (R1).
import tasks
import server/scenarios
import ./main
import ./scenes { end_run_and_find_stop, send, send_from, sign_a_heat, swim_a_heat }

with scenarios

// Sends each request from a client of its own, all at once, and in a different order in each run.
fn send_together(requests: [Str]) -> List<Text> {
  simulate(
    only: [],
    () => tasks.map_index(requests.size, i => send_from("client-{i}", requests[i])),
  )
}

test "when consoles arm different heats at once, just one gets the run" {
  scenarios.run(main.main, () => {
    replies = send_together(["a ARM 1 7 1 1 50", "a ARM 1 7 2 1 50", "a ARM 1 7 3 1 50"])
    expect replies.sorted() == ["a ERR CONFLICT\n", "a ERR CONFLICT\n", "a OK\n"]
  })
}

test "when a reading races the referee's signature, just one of them is accepted" {
  scenarios.run(main.main, () => {
    swim_a_heat()
    replies = send_together(["f FINAL 1 3", "h HIT 1 1:P:4000"])
    if replies[0] == "f OK\n" {
      expect replies[1] == "h ERR STATE\n"
      expect send("r RESULT 1") == "r OK 1 7 1 FINAL 3 1:5.00:PAD:1:OK\n"
    } else {
      expect replies == ["f ERR STALE\n", "h OK 1\n"]
      expect send("r RESULT 1") == "r OK 1 7 1 STOPPED 4 1:4.00:PAD:1:OK\n"
    }
  })
}

test "when a correction races the referee's signature, just one of them is accepted" {
  scenarios.run(main.main, () => {
    swim_a_heat()
    replies = send_together(["f FINAL 1 3", "c STOP 1 4999"])
    if replies[0] == "f OK\n" {
      expect replies[1] == "c ERR STATE\n"
      expect send("r RESULT 1") == "r OK 1 7 1 FINAL 3 1:5.00:PAD:1:OK\n"
    } else {
      expect replies == ["f ERR STALE\n", "c OK\n"]
      expect send("r RESULT 1") == "r OK 1 7 1 STOPPED 4 1:-:NONE:-:CHECK\n"
    }
  })
}

test "P7: no crowd of callers changes a final result" {
  scenarios.run(main.main, () => {
    swim_a_heat()
    expect send("f FINAL 1 3") == "f OK\n"
    exchanges: List<(Str, Str)> = [
      ("x ARM 1 7 1 1 4500", "x ERR CONFLICT\n"),
      ("x ARM 2 7 2 1 1000", "x OK\n"),
      ("x START 1 1", "x ERR STATE\n"),
      ("x HIT 1 1:P:4000", "x ERR STATE\n"),
      ("x HIT 1 1:P:5000", "x OK 0\n"),
      ("x STOP 1 4000", "x ERR STATE\n"),
      ("x RULE 1 3 1 DQ", "x ERR STATE\n"),
      ("x FINAL 1 3", "x OK\n"),
      ("x VOID 1", "x ERR STATE\n"),
    ]
    expect send_together(exchanges.map(each => each.0)) == exchanges.map(each => "{each.1}")
    expect send("r RESULT 1") == "r OK 1 7 1 FINAL 3 1:5.00:PAD:1:OK\n"
  })
}

test "P9: when a new heat races the referee's CLOSE, just one of them is accepted" {
  scenarios.run(main.main, () => {
    sign_a_heat()
    replies = send_together(["c CLOSE 7 5 1", "a ARM 2 7 2 1 1000"])
    if replies[0] == "c OK\n" {
      expect replies[1] == "a ERR CLOSED\n"
      expect send("r HEATS 7 1") == "r OK 7 CLOSED 5 1 1:1:FINAL\n"
    } else {
      expect replies == ["c ERR STATE\n", "a OK\n"]
      expect send("r HEATS 7 1") == "r OK 7 OPEN 6 2 1:1:FINAL 2:2:ARMED\n"
    }
  })
}

test "P11: when a correction races the next START past its stamp, just one of them is accepted" {
  scenarios.run(main.main, () => {
    swim_a_heat()
    expect send("a ARM 2 7 2 1 1000") == "a OK\n"
    replies = send_together(["x STOP 1 9500", "x START 2 9500"])
    expect replies.sorted() == ["x ERR CLOCK\n", "x OK\n"]
  })
}

test "when two corrections of a signed run race, the earlier stamp stands" {
  scenarios.run(main.main, () => {
    sign_a_heat()
    replies = send_together(["x STOP 1 6000", "y STOP 1 7000"])
    expect replies[0] == "x OK\n" and replies[1] is "y OK\n" | "y ERR STATE\n"
    expect end_run_and_find_stop(1, [6_000, 7_000, 9_000]) == 6_000
    expect send("r RESULT 1") == "r OK 1 7 1 FINAL 3 1:5.00:PAD:1:OK\n"
  })
}
