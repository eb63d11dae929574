#!/usr/bin/env python3
"""Builds the largest event that the limits allow: 999 heats of ten lanes that hold a million
readings, and 4,001 void runs. Times its pages (R21), reads them all (P8), closes it, and
corrects a signed run."""
import time
from statistics import median

from client import expect
from meets import ALL_LANES, swim
from server import Server

RUNS = 5_000
HEATS = 999
READINGS = 1_000_000
VERSION = 2 * RUNS + 2 * HEATS + READINGS


def heat_of(run):
    """The last 999 runs swim each heat once, out of order."""
    return 1 + run * 500 % HEATS


def hundredths(run, lane):
    return 100 + (run * 37 + lane * 11) % 701


def swim_and_sign(run):
    """Gives each of the 40 devices 25 readings, all of which count. The last run has 50 each."""
    start = run * 10_000
    times = [10 * hundredths(run, lane) for lane in range(10)]
    per_device = 50 if run == RUNS else 25
    swim(run, start, start + 9_999, times, per_device=per_device, per_hit=80)
    expect(f"FINAL {run} {40 * per_device + 2}", "OK")


def expected_standings(runs):
    swims = [(hundredths(run, lane), heat_of(run), lane) for run in runs for lane in range(10)]
    places = {}
    items = []
    for cut, heat, lane in sorted(swims):
        place = places.setdefault(cut, len(items) + 1)
        items.append(f"{heat}:{lane}:{cut // 100}.{cut % 100:02}:PAD:{place}:OK")
    return items


def check_page(verb, state, items, first):
    """Returns how many seconds the page took."""
    wanted = " ".join([f"OK 1 {state} {VERSION} {len(items)}", *items[first - 1:first + 24]])
    began = time.monotonic()
    expect(f"{verb} 1 {first}", wanted)
    return time.monotonic() - began


def check_every_page(verb, items):
    firsts = [*range(1, len(items) + 1, 25), 9_999]
    seconds = [check_page(verb, "OPEN", items, first) for first in firsts]
    print(f"{verb}: a page takes {median(seconds):.3f} s, and {max(seconds):.3f} s at worst")

    # The median is judged, since other scripts are running beside this one.
    assert median(seconds) < 0.1, f"{verb} is too slow"


swum = range(RUNS - HEATS + 1, RUNS + 1)
heats = [f"{heat_of(run)}:{run}:FINAL" for run in sorted(swum, key=heat_of)]
standings = expected_standings(swum)

with Server() as server:
    for run in range(1, RUNS + 1):
        expect(f"ARM {run} 1 {heat_of(run)} {ALL_LANES} 1000", "OK")
        if run in swum:
            swim_and_sign(run)
        else:
            expect(f"VOID {run}", "OK")

    check_every_page("HEATS", heats)
    check_every_page("STANDINGS", standings)
    expect(f"CLOSE 1 {VERSION} {HEATS - 1}", "ERR REVIEW")
    expect(f"CLOSE 1 {VERSION} {HEATS}", "OK")

    # R25. The fullest run can be cut back to its last touch, and no further.
    last_touch = RUNS * 10_000 + 10 * max(hundredths(RUNS, lane) for lane in range(10))
    expect(f"STOP {RUNS} {last_touch - 1}", "ERR STATE")
    expect(f"STOP {RUNS} {last_touch}", "OK")

    server.kill_and_restart()
    check_page("STANDINGS", "CLOSED", standings, 5_000)
    expect(f"ARM {RUNS + 1} 1 1 0 1", "ERR CLOSED")
    expect(f"ARM {RUNS + 1} 2 1 0 1", "ERR FULL")
