#!/usr/bin/env python3
"""Checks that the built server won't share its folder with another, or start on a damaged meet."""
import os
import pathlib
import subprocess

from client import expect, start_server


def exit_code_of_another_server():
    env = {**os.environ, "DATA": "meet"}
    return subprocess.run([os.environ["PROGRAM"]], env=env, timeout=30).returncode


server = start_server()
try:
    expect("ARM 1 7 1 1 50", "OK")
    assert exit_code_of_another_server() == 3
    expect("START 1 100", "OK")
    server.terminate()
    assert server.wait(30) == 0, "the server didn't stop cleanly"
finally:
    server.kill()

for file in pathlib.Path("meet").iterdir():
    contents = bytearray(file.read_bytes())
    for at in range(100, len(contents), 100):
        contents[at] ^= 1
    file.write_bytes(contents)
assert exit_code_of_another_server() == 4
