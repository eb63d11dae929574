#!/usr/bin/env python3
"""Spreads a million readings over every device of 5,000 runs, which is the most rows that a meet
can have. Signs each run, kills the server, and checks that every result comes back (P6 and P7)."""
from client import expect
from meets import ALL_LANES, STAGGERED_ENTRIES, STAGGERED_TIMES, swim
from server import Server

RUNS = 5_000


def event_and_heat(run):
    return f"{1 + run // 999} {1 + run % 999}"


def swim_and_sign(run):
    start = run * 2_000
    expect(f"ARM {run} {event_and_heat(run)} {ALL_LANES} 1000", "OK")
    swim(run, start, start + 1_999, STAGGERED_TIMES, per_device=5, per_hit=50)
    expect(f"FINAL {run} 202", "OK")


with Server() as server:
    for run in range(1, RUNS + 1):
        swim_and_sign(run)

    server.kill_and_restart()
    for run in range(1, RUNS + 1):
        expect(f"RESULT {run}", f"OK {run} {event_and_heat(run)} FINAL 202 {STAGGERED_ENTRIES}")
