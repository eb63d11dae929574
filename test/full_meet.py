#!/usr/bin/env python3
"""Runs the built server on a real socket and disk: fills a meet to its limits, kills the server,
and checks that it comes back with the same results. Then corrects its largest runs."""
from client import exchange, expect
from meets import ALL_LANES, STAGGERED_ENTRIES, STAGGERED_TIMES, swim
from server import Server

RUNS = 5_000
FULL_RUNS = 125  # Each has 8,000 readings, which makes a million.


def check_datagram_sizes():
    assert exchange(b"") == b"* ERR MISSING\n"
    assert exchange(b"t " + b"X" * 1_198) == b"t ERR UNKNOWN\n"
    assert exchange(b"t " + b"X" * 1_199) == b"t ERR TOOLONG\n"
    assert exchange(b"t " + b"\xff" * 65_505) == b"t ERR TOOLONG\n"


def swim_full_run(run):
    start = run * 2_000
    expect(f"ARM {run} 1 {run} {ALL_LANES} 1000", "OK")
    swim(run, start, start + 1_999, STAGGERED_TIMES, per_device=200, per_hit=100)


def fill_meet():
    for run in range(1, FULL_RUNS + 1):
        swim_full_run(run)
    for run in range(FULL_RUNS + 1, RUNS):
        expect(f"ARM {run} 2 1 0 1", "OK")
        expect(f"VOID {run}", "OK")
    expect(f"ARM {RUNS} 2 1 0 1", "OK")
    expect(f"START {RUNS} 999999999999998", "OK")
    expect(f"STOP {RUNS} 999999999999999", "OK")


def check_full_meet():
    expect("STATUS", f"OK {RUNS + 1} -")
    expect(f"ARM {RUNS + 1} 3 1 0 1", "ERR FULL")
    expect(f"HIT {RUNS} 0:P:1", "ERR FULL")
    expect("HIT 1 0:P:3000", "OK 0")
    for run in range(1, FULL_RUNS + 1):
        expect(f"RESULT {run}", f"OK {run} 1 {run} STOPPED 8002 {STAGGERED_ENTRIES}")


def correct_full_runs():
    """The last of them has only void runs between it and the meet's last race."""
    untimed = " ".join(f"{lane}:-:NONE:-:CHECK" for lane in range(1, 10))
    for run in range(2, FULL_RUNS + 1):
        start = run * 2_000
        next_start = start + 2_000 if run < FULL_RUNS else 999_999_999_999_998
        expect(f"STOP {run} {next_start}", "ERR CLOCK")
        for late in reversed(range(10)):
            expect(f"STOP {run} {start + 1_000 + late}", "OK")
        expect(f"STOP {run} {start + 1_500}", "ERR FULL")
        expect(f"RESULT {run}", f"OK {run} 1 {run} STOPPED 8012 0:1.00:PAD:1:OK {untimed}")


with Server() as server:
    check_datagram_sizes()
    fill_meet()
    check_full_meet()

    server.kill_and_restart()
    check_full_meet()
    expect("RULE 1 8002 0 DQ", "OK")
    expect("FINAL 1 8003", "OK")
    correct_full_runs()

    server.stop_cleanly()
