"""Fills a meet with races, or opens one that an older server saved."""
import contextlib
import pathlib
import shutil

from client import expect
from server import Server

ALL_LANES = "0,1,2,3,4,5,6,7,8,9"

# Lane n takes 1 + n/100 s, and these are the entries that RESULT then shows.
STAGGERED_TIMES = [1_000 + 10 * lane for lane in range(10)]
STAGGERED_ENTRIES = " ".join(f"{lane}:1.0{lane}:PAD:{lane + 1}:OK" for lane in range(10))


def swim(run, start, stop, times, *, per_device, per_hit):
    """Starts an armed run, sends its readings and stops it. Each lane's four devices get
    `per_device` readings, a millisecond apart. The earliest is at the lane's time, and is sent last."""
    readings = [
        f"{lane}:{source}:{start + time + late}"
        for late in reversed(range(per_device))
        for lane, time in enumerate(times)
        for source in "PABC"
    ]
    expect(f"START {run} {start}", "OK")
    for at in range(0, len(readings), per_hit):
        batch = readings[at:at + per_hit]
        expect(f"HIT {run} {' '.join(batch)}", f"OK {len(batch)}")
    expect(f"STOP {run} {stop}", "OK")


@contextlib.contextmanager
def saved_meet(name, history):
    """Runs a server on one of saved_meets/, and checks that each request of its history is a repeat."""
    shutil.unpack_archive(pathlib.Path(__file__).parent / f"saved_meets/{name}.tar.xz")
    with Server() as server:
        for request in history:
            expect(request, "OK 0" if request.startswith("HIT") else "OK")
        yield server
