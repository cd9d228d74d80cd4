#!/usr/bin/env python3
"""Asks a fresh server about ever slower trips, until one is too large. None may be refused as busy.

This takes minutes, so the gate doesn't run it. Run it in an empty folder, with PROGRAM and PORT set.
"""
import itertools
import os
import sys
import time

sys.path.insert(0, os.path.join(os.path.dirname(__file__), "..", "test"))
from support import phone, slow_trip


def main():
    slow_trip.save_map("grid.opl")
    for gaps in itertools.count(1):
        with phone.server("grid.opl"):
            start = time.monotonic()
            result = phone.run_client(slow_trip.trip(0.4, gaps)[0], "--path")
            print(f"{gaps} gaps, in {time.monotonic() - start:.1f} s:", (result.stdout or result.stderr).splitlines()[0])
        if "send it in parts" in result.stderr:
            return
        assert result.returncode == 0 and "Path:" in result.stdout, result.stderr


main()
