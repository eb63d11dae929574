#!/usr/bin/env python3
"""Checks that the built server exits with 2 unless PORT and DATA are both set."""
import os
import subprocess

for missing in ["PORT", "DATA"]:
    env = {**os.environ, "DATA": "meet"}
    del env[missing]
    ended = subprocess.run([os.environ["PROGRAM"]], env=env, capture_output=True, timeout=30)
    assert ended.returncode == 2 and missing.encode() in ended.stderr, (missing, ended)
    assert not os.path.exists("meet"), "the server made its folder all the same"
