#!/usr/bin/env python3
"""Asks an idle server about a trip that takes it seconds, and whose path needs more padding."""
import time

from support import phone, slow_trip

SECONDS = 4


def main():
    slow_trip.save_map("grid.opl")
    with phone.server("grid.opl"):
        # The time goes by the area, so a trial from another address tells how far to go on this machine.
        start = time.monotonic()
        phone.ask(phone.request(slow_trip.trip(0.6)[0], 65_507), "127.0.0.2")
        samples, meters = slow_trip.trip(min(0.6 * (SECONDS / (time.monotonic() - start)) ** 0.5, 1))

        start = time.monotonic()
        with_path = phone.run_client(samples, "--path")
        print(f"{meters} m with its path, in {time.monotonic() - start:.1f} s")
        assert with_path.returncode == 0, with_path.stderr

    with phone.server("grid.opl"):
        plain = phone.run_client(samples)
    assert plain.returncode == 0 and with_path.stdout.startswith(plain.stdout + "Path:\n"), plain.stderr
    assert abs(int(plain.stdout.split()[1]) - meters) <= 150, plain.stdout


main()
