#!/usr/bin/env python3
"""Corrects a run in a meet that was saved before STOP could be corrected (R23). That server had
accepted HISTORY."""
from client import expect
from meets import saved_meet

HISTORY = [
    "ARM 1 6 1 1 20000", "START 1 10000", "HIT 1 1:P:40000", "STOP 1 50000", "FINAL 1 3",
    "CLOSE 6 5 1",
    "ARM 2 7 1 1,2,3 20000", "START 2 100000", "HIT 2 1:P:130129 2:P:141000", "STOP 2 140000",
    "RULE 2 4 3 DQ",
    "ARM 3 7 2 1 20000", "START 3 150000",
]

with saved_meet("before_corrections", HISTORY) as server:
    expect("RESULT 2", "OK 2 7 1 STOPPED 5 1:30.12:PAD:1:OK 2:-:NONE:-:CHECK 3:-:DQ:-:OK")
    expect("STOP 1 60000", "ERR STATE")
    expect("STOP 2 150000", "ERR CLOCK")
    for stamp in range(141_000, 141_010):
        expect(f"STOP 2 {stamp}", "OK")
        expect("STOP 2 140000", "ERR STALE" if stamp < 141_009 else "ERR FULL")

    server.kill_and_restart()
    expect("STOP 2 142000", "ERR FULL")
    expect("RESULT 2", "OK 2 7 1 STOPPED 15 1:30.12:PAD:1:OK 2:41.00:PAD:2:OK 3:-:DQ:-:OK")
    expect("HEATS 7 1", "OK 7 OPEN 18 2 1:2:STOPPED 2:3:RUNNING")
    expect("HEATS 6 1", "OK 6 CLOSED 5 1 1:1:FINAL")
