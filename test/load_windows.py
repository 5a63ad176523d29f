#!/usr/bin/env python3
"""Times searches that find nothing, among 1,000 workers whose visits all have hour-wide windows.

The test runner sets PROGRAM and PORT.
"""
import random

from load import SPREAD_OUT_DAYS, hire, hopeless_day, spread_out_day, start_server


def main():
    rng = random.Random(1)
    server = start_server()
    try:
        hire(rng)
        limit = 25 * hopeless_day(rng)  # This allows for the machine's speed.
        for day, (minutes, journeys) in enumerate(SPREAD_OUT_DAYS, start=4):
            spread_out_day(rng, day, minutes, journeys, limit, leeway=30)
    finally:
        server.kill()


main()
