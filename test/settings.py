#!/usr/bin/env python3
"""Checks that the built server exits with 2 unless PORT and DATA are both set."""
import os

from server import SETTINGS, run_until_exit

for missing in ["PORT", "DATA"]:
    ended = run_until_exit({name: value for name, value in SETTINGS.items() if name != missing})
    assert ended.returncode == 2 and missing.encode() in ended.stderr, (missing, ended)
    assert not os.path.exists("meet"), "the server made its folder all the same"
