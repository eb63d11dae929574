#!/usr/bin/env python3
"""Spreads a million readings over every device of 5,000 runs, which is the most rows that a meet
can have. Signs each run, kills the server, and checks that every result comes back (P6 and P7)."""
from client import expect
from server import Server

RUNS = 5_000


def event_and_heat(run):
    return f"{1 + run // 999} {1 + run % 999}"


def swim_and_sign(run):
    """Gives each of the 40 devices 5 readings, of which lane n's first is at 1 + n/100 s."""
    start = run * 2_000
    readings = [
        f"{lane}:{source}:{start + 1_000 + 10 * lane + late}"
        for late in reversed(range(5))
        for lane in range(10)
        for source in "PABC"
    ]
    expect(f"ARM {run} {event_and_heat(run)} 0,1,2,3,4,5,6,7,8,9 1000", "OK")
    expect(f"START {run} {start}", "OK")
    for at in range(0, len(readings), 50):
        expect(f"HIT {run} {' '.join(readings[at:at + 50])}", "OK 50")
    expect(f"STOP {run} {start + 1_999}", "OK")
    expect(f"FINAL {run} 202", "OK")


with Server() as server:
    for run in range(1, RUNS + 1):
        swim_and_sign(run)

    server.kill_and_restart()
    entries = " ".join(f"{lane}:1.0{lane}:PAD:{lane + 1}:OK" for lane in range(10))
    for run in range(1, RUNS + 1):
        expect(f"RESULT {run}", f"OK {run} {event_and_heat(run)} FINAL 202 {entries}")
