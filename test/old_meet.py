#!/usr/bin/env python3
"""Opens a meet that was saved before events had versions or could be closed (R18). That server
had accepted HISTORY."""
from client import expect
from meets import saved_meet

HISTORY = [
    "ARM 1 7 1 1,2 20000", "START 1 100000", "HIT 1 1:P:130129 2:P:131000", "STOP 1 140000",
    "RULE 1 4 2 DQ", "FINAL 1 5",
    "ARM 2 7 2 1 20000", "START 2 150000", "VOID 2",
    "ARM 3 7 2 1 20000", "START 3 200000", "HIT 3 1:P:229000", "STOP 3 240000",
    "ARM 4 8 1 1 20000",
]
SWIMS = "3 2:1:29.00:PAD:1:OK 1:1:30.12:PAD:2:OK 1:2:-:DQ:-:OK"

with saved_meet("before_events", HISTORY) as server:
    expect("HEATS 7 1", "OK 7 OPEN 14 2 1:1:FINAL 2:3:STOPPED")
    expect("HEATS 8 1", "OK 8 OPEN 1 1 1:4:ARMED")
    expect("STANDINGS 7 1", f"OK 7 OPEN 14 {SWIMS}")
    expect("FINAL 3 3", "OK")
    expect("CLOSE 7 15 2", "OK")

    server.kill_and_restart()
    expect("STANDINGS 7 1", f"OK 7 CLOSED 15 {SWIMS}")
