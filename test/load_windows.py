#!/usr/bin/env python3
"""Times searches that find nothing, among 1,000 workers whose visits all have hour-wide windows."""
import random

from harness import running_server
from large_rotas import SPREAD_OUT_DAYS, hire_everyone, hopeless_day, spread_out_day


def main():
    rng = random.Random(1)
    with running_server():
        hire_everyone()
        limit = 25 * hopeless_day(rng)  # This allows for the machine's speed.
        for day, (minutes, journeys) in enumerate(SPREAD_OUT_DAYS, start=4):
            spread_out_day(rng, day, minutes, journeys, limit, leeway=30)


main()
