#!/usr/bin/env python3
"""Gives back as many visits as a reply can list, among 1,000 workers."""
from harness import Coordinator, load, running_server, span, timed
from large_rotas import hire_everyone

LIMIT = 10_000


def longest_listing():
    """One worker has a visit in every minute, and one more than can be listed."""
    coordinator, week = Coordinator(), span(10, 0, LIMIT + 1)
    coordinator.request(f"shift w1 {week}")
    load([f"visit m{i} home {span(10, i, 1)} - w1" for i in range(LIMIT + 1)])
    coordinator.request(f"sick w1 {span(10, 0, LIMIT)}")
    coordinator.request(f"sick w1 {week}")

    coordinator.send(f"well w1 {week}")
    assert coordinator.receive() == ["error", "too_many"]
    assert coordinator.request(f"round w1 {week}") == []
    coordinator.send("assign m0 w1")
    assert coordinator.receive() == ["error", "unfit", "w1", "m0", "sick"]

    rows = timed(f"{LIMIT} visits", lambda: coordinator.request(f"well w1 {span(10, 1, LIMIT)}"))
    assert [row[1] for row in rows] == [f"m{i + 1}" for i in range(LIMIT)]
    assert coordinator.request(f"round w1 {week}") == rows


def main():
    with running_server():
        hire_everyone()
        longest_listing()


main()
