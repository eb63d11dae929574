#!/usr/bin/env python3
"""Checks that the built server won't share its folder with another, or start on a damaged meet."""
import pathlib

from client import expect
from server import Server, run_until_exit

with Server() as server:
    expect("ARM 1 7 1 1 50", "OK")
    assert run_until_exit().returncode == 3
    expect("START 1 100", "OK")
    server.stop_cleanly()

for file in pathlib.Path("meet").iterdir():
    contents = bytearray(file.read_bytes())
    for at in range(100, len(contents), 100):
        contents[at] ^= 1
    file.write_bytes(contents)
assert run_until_exit().returncode == 4
