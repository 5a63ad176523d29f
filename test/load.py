#!/usr/bin/env python3
"""Runs the built server with as many workers and open calls as it allows, over real sockets."""
import random
import signal
import socket
import time
from datetime import datetime, timedelta

from harness import Coordinator, in_parallel, load, running_server, span, timed
from large_rotas import (
    PLACES, SPREAD_OUT_DAYS, WORKERS, hire_everyone, hopeless_day, spread_out_day,
)

TRAVEL = timedelta(minutes=10)


def read_rota(day):
    """Returns who has each visit, having checked that everyone can make their round."""
    coordinator, owners = Coordinator(), {}
    for worker in WORKERS:
        visits = coordinator.request(f"round {worker} {span(day, 0, 1440)}")
        for first, second in zip(visits, visits[1:]):
            free = datetime.fromisoformat(second[3][:-1]) - datetime.fromisoformat(first[4][:-1])
            assert free >= (timedelta(0) if first[2] == second[2] else TRAVEL), (first, second)
        owners.update({visit[1]: worker for visit in visits})
    return owners


def busy_day(rng):
    """Three coordinators cover 200 visits each, and a fifth of all answers are refusals."""
    lines = []
    for worker in WORKERS:
        start = 420 + rng.randrange(30)
        while start + 60 <= 1140:
            minutes = rng.choice([30, 45, 60])
            place = rng.choice(PLACES)
            lines.append(f"visit {worker}-{start} {place} {span(2, start, minutes)} care {worker}")
            start += minutes + rng.choice([10, 10, 10, 20, 30, 50])
    timed(f"adding {len(lines)} visits", lambda: load(lines))

    coordinator = Coordinator()
    sick_notes = [f"sick {worker} {span(2, 0, 1440)}" for worker in WORKERS[:80]]
    gaps = [row[1] for note in sick_notes for row in coordinator.request(note)]
    before = read_rota(2)
    results = timed("600 calls", lambda: in_parallel(
        [gaps[i:600:3] for i in range(3)],
        lambda coordinator, part: coordinator.cover(part, lambda: rng.random() < 0.8),
    ))

    endings = {gap: ending for result in results for gap, ending in result.items()}
    covered = {gap for gap, (how, _) in endings.items() if how == "covered"}
    sizes = [len(moves) for _, moves in endings.values()]
    print("calls by the size of their chain:", [sizes.count(size) for size in range(4)])
    assert all(how in ("covered", "stuck") for how, _ in endings.values())
    assert sizes.count(1) > 0 and sizes.count(2) > 0
    after = read_rota(2)
    assert after.keys() == before.keys() | covered
    return after


def busy_connections(server):
    """With two seconds to answer, silence neither overtakes an answer nor waits for a lull."""
    load([f"shift {worker} {span(9, 0, 60)}" for worker in WORKERS[:200]])
    load([f"visit quiet{i} p0 {span(9, 0, 60)} care" for i in range(200)])

    # This coordinator has its next request ready before the server has looked at its 200 calls.
    coordinator = Coordinator()
    coordinator.send("\n".join(f"cover quiet{i}" for i in range(200)))
    limit = time.monotonic() + 30
    while (words := coordinator.receive())[0] != "withdraw":
        assert time.monotonic() < limit, "silence was never counted"
        if words == ["ok"]:
            coordinator.send("show quiet0")
    coordinator.socket.shutdown(socket.SHUT_RDWR)

    # This one's last lines arrive in time, but the server is held up until after the deadline.
    coordinator = Coordinator()
    coordinator.request("cover quiet0")
    question = coordinator.receive()[2]
    server.send_signal(signal.SIGSTOP)
    coordinator.send(f"show quiet0{' ' * 2000}\n" * 15 + f"yes {question}")
    coordinator.socket.shutdown(socket.SHUT_WR)
    time.sleep(2.5)
    server.send_signal(signal.SIGCONT)
    assert coordinator.lines.readlines()[-1].startswith("end quiet0 covered")


def main():
    rng = random.Random(1)
    with running_server():
        hire_everyone()
        owners = busy_day(rng)
        limit = 20 * hopeless_day(rng)  # This allows for the machine's speed.
        for day, (minutes, journeys) in enumerate(SPREAD_OUT_DAYS, start=4):
            spread_out_day(rng, day, minutes, journeys, limit)

    with running_server("--answer-within", "2s") as server:
        assert read_rota(2) == owners
        busy_connections(server)
        server.terminate()
        assert server.wait(20) == 0


main()
