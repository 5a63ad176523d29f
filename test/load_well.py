#!/usr/bin/env python3
"""Gives back as many visits as a reply can list, and one whose call is in the middle of a search."""
import random
import select

from harness import Coordinator, load, running_server, span, timed
from large_rotas import hire_everyone, spread_out_day

LIMIT = 10_000


def longest_listing():
    """One worker has a visit in every minute, and one more than can be listed."""
    coordinator, week = Coordinator(), span(10, 0, LIMIT + 1)
    coordinator.request(f"shift w1 {week}")
    load([f"visit m{i} home {span(10, i, 1)} - w1" for i in range(LIMIT + 1)])
    coordinator.request(f"sick w1 {span(10, 0, LIMIT)}")
    coordinator.request(f"sick w1 {week}")

    coordinator.send(f"well w1 {week}")
    assert coordinator.receive() == ["error", "too_many"]
    assert coordinator.request(f"round w1 {week}") == []
    coordinator.send("assign m0 w1")
    assert coordinator.receive() == ["error", "unfit", "w1", "m0", "sick"]

    rows = timed(f"{LIMIT} visits", lambda: coordinator.request(f"well w1 {span(10, 1, LIMIT)}"))
    assert [row[1] for row in rows] == [f"m{i + 1}" for i in range(LIMIT)]
    assert coordinator.request(f"round w1 {week}") == rows


def well_during_a_search(rng):
    """Nobody else has room for w0's visit, and it takes a while to find that out."""
    hire_everyone()
    spread_out_day(rng, 4, 30, range(15, 26), limit=60, leeway=30)
    caller, other, day = Coordinator(), Coordinator(), span(4, 0, 1440)
    load([f"drop {row[1]}" for row in other.request(f"round w0 {day}") if row[0] == "visit"])
    other.request("assign gap4 w0")
    other.request(f"sick w0 {day}")

    caller.request("cover gap4")
    assert other.request(f"well w0 {day}")[0][1] == "gap4"
    has_ended, _, _ = select.select([caller.socket], [], [], 0)
    if not has_ended:  # On a slow disk, the search may really have been first.
        words = caller.receive()
        assert words == ["end", "gap4", "assigned", "w0"], words


def main():
    with running_server():
        well_during_a_search(random.Random(1))
        longest_listing()


main()
