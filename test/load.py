#!/usr/bin/env python3
"""Runs the built server with as many workers and open calls as it allows, over real sockets.

The test runner sets PROGRAM and PORT.
"""
import os
import random
import signal
import socket
import subprocess
import time
from concurrent.futures import ThreadPoolExecutor
from datetime import datetime, timedelta, timezone

TOKEN = "0123456789abcdef0123456789abcdef"
PORT = int(os.environ["PORT"])
WORKERS = [f"w{i}" for i in range(1000)]
PLACES = [f"p{i}" for i in range(20)]
TRAVEL = timedelta(minutes=10)
# How long each visit lasts, and the travel times to draw from. An unknown one counts as 240.
SPREAD_OUT_DAYS = [(30, range(15, 26)), (20, range(40, 61)), (30, [240]), (15, [30])]
MIDNIGHT = datetime.now(timezone.utc).replace(hour=0, minute=0, second=0, microsecond=0)


def start_server(*flags):
    server = subprocess.Popen(
        [os.environ["PROGRAM"], "--listen", f"127.0.0.1:{PORT}", "--data", "data", *flags],
        env={**os.environ, "TOKENS": f"office:{TOKEN}"},
        stdout=subprocess.PIPE,
    )
    assert server.stdout.readline().startswith(b"listening")
    return server


class Coordinator:
    def __init__(self):
        self.socket = socket.create_connection(("127.0.0.1", PORT), timeout=120)
        self.lines = self.socket.makefile("r")
        self.request(f"hello {TOKEN}")

    def send(self, line):
        self.socket.sendall(f"{line}\n".encode())

    def receive(self):
        words = self.lines.readline().split()
        assert words, "the server closed the connection"
        return words

    def request(self, line):
        """Returns the rows that come before the reply's "ok"."""
        self.send(line)
        rows = []
        while (words := self.receive()) != ["ok"]:
            assert words[0] in ("visit", "window"), (line, words)
            rows.append(words)
        return rows

    def cover(self, gaps, agrees):
        """Opens all of the calls at once, and answers each question. Returns how each ended."""
        self.send("\n".join(f"cover {gap}" for gap in gaps))
        consents, endings = set(), {}
        while len(endings) < len(gaps):
            match self.receive():
                case ["ask", gap, question, worker, "takes", visit, *_]:
                    if answer := agrees():
                        consents.add((gap, f"{worker}:{visit}"))
                    self.send(f"{'yes' if answer else 'no'} {question}")
                case ["end", gap, how, *moves]:
                    assert all((gap, move) in consents for move in moves), (gap, moves)
                    endings[gap] = (how, moves)
                case ["ok"] | ["withdraw", *_] | ["obstacle", *_] | ["error", "not_asking"]:
                    pass
                case words:
                    raise AssertionError(words)
        return endings


def span(day, start, minutes):
    first = MIDNIGHT + timedelta(days=day, minutes=start)
    return f"{first.isoformat()} {(first + timedelta(minutes=minutes)).isoformat()}"


def window(visit, day, start, leeway):
    return f"window {visit} {span(day, start - leeway, 2 * leeway)}"


def in_parallel(jobs, work):
    with ThreadPoolExecutor(len(jobs)) as pool:
        return list(pool.map(lambda job: work(Coordinator(), job), jobs))


def load(lines):
    parts = [lines[i::32] for i in range(32)]
    in_parallel(parts, lambda coordinator, part: [coordinator.request(line) for line in part])


def timed(name, work):
    began = time.monotonic()
    result = work()
    print(f"{name}: {time.monotonic() - began:.2f} s", flush=True)
    return result


def read_rota(day):
    """Returns who has each visit, having checked that everyone can make their round."""
    coordinator, owners = Coordinator(), {}
    for worker in WORKERS:
        visits = coordinator.request(f"round {worker} {span(day, 0, 1440)}")
        for first, second in zip(visits, visits[1:]):
            free = datetime.fromisoformat(second[3][:-1]) - datetime.fromisoformat(first[4][:-1])
            assert free >= (timedelta(0) if first[2] == second[2] else TRAVEL), (first, second)
        owners.update({visit[1]: worker for visit in visits})
    return owners


def hire(rng):
    load([f"worker {worker} care" for worker in WORKERS])
    load([f"shift {worker} {span(day, 420, 720)}" for worker in WORKERS for day in (2, 3)])
    load([f"travel {a} {b} 10" for a in PLACES for b in PLACES if a < b])


def busy_day(rng):
    """Three coordinators cover 200 visits each, and a fifth of all answers are refusals."""
    lines = []
    for worker in WORKERS:
        start = 420 + rng.randrange(30)
        while start + 60 <= 1140:
            minutes = rng.choice([30, 45, 60])
            place = rng.choice(PLACES)
            lines.append(f"visit {worker}-{start} {place} {span(2, start, minutes)} care {worker}")
            start += minutes + rng.choice([10, 10, 10, 20, 30, 50])
    timed(f"adding {len(lines)} visits", lambda: load(lines))

    coordinator = Coordinator()
    sick_notes = [f"sick {worker} {span(2, 0, 1440)}" for worker in WORKERS[:80]]
    gaps = [row[1] for note in sick_notes for row in coordinator.request(note)]
    before = read_rota(2)
    results = timed("600 calls", lambda: in_parallel(
        [gaps[i:600:3] for i in range(3)],
        lambda coordinator, part: coordinator.cover(part, lambda: rng.random() < 0.8),
    ))

    endings = {gap: ending for result in results for gap, ending in result.items()}
    covered = {gap for gap, (how, _) in endings.items() if how == "covered"}
    sizes = [len(moves) for _, moves in endings.values()]
    print("calls by the size of their chain:", [sizes.count(size) for size in range(4)])
    assert all(how in ("covered", "stuck") for how, _ in endings.values())
    assert sizes.count(1) > 0 and sizes.count(2) > 0
    after = read_rota(2)
    assert after.keys() == before.keys() | covered
    return after


def hopeless_day(rng):
    """Everyone could swap a visit for another, but nobody has room, so every lead is followed."""
    load([
        f"visit {worker}-h{hour} {rng.choice(PLACES)} {span(3, hour * 60 + i % 50, 45)} care {worker}"
        for i, worker in enumerate(WORKERS) for hour in range(7, 18)
    ])
    coordinator = Coordinator()
    coordinator.request(f"visit hopeless p0 {span(3, 750, 30)} care")
    seconds = min(search_in_vain(coordinator, "hopeless") for _ in range(3))
    print(f"a search that overlaps decide: {seconds:.2f} s", flush=True)
    return seconds


def search_in_vain(coordinator, gap):
    """Returns how long the call took to give up."""
    began = time.monotonic()
    assert coordinator.cover([gap], lambda: True) == {gap: ("stuck", [])}
    return time.monotonic() - began


def fill_day(rng, workers, day, minutes, journeys, leeway, place_count=100):
    """There's time between everyone's visits, but never enough for one more and its journeys."""
    places = [f"d{day}p{i}" for i in range(place_count)]
    load([f"travel {a} {b} {rng.choice(journeys)}" for a in places for b in places if a <= b])
    shifts, visits, windows = [], [], []
    for worker in workers:
        first = start = 360 + rng.randrange(60)
        while start < 1320:
            place, end = rng.choice(places), start + minutes
            times = span(day, start, minutes)
            visits.append(f"visit {worker}-{day}-{start} {place} {times} care {worker}")
            windows.append(window(f"{worker}-{day}-{start}", day, start, leeway))
            start = end + rng.randrange(max(journeys), minutes + 2 * min(journeys))
        shifts.append(f"shift {worker} {span(day, first, end - first)}")
    load(shifts)
    load(visits)
    if leeway:
        load(windows)


def spread_out_day(rng, day, minutes, journeys, limit, leeway=0, place_count=100):
    fill_day(rng, WORKERS, day, minutes, journeys, leeway, place_count)
    coordinator = Coordinator()
    coordinator.request(f"visit gap{day} d{day}p0 {span(day, 780, minutes)} care")
    coordinator.request(window(f"gap{day}", day, 780, leeway))
    for _ in range(3):  # The machine may be busy with something else.
        seconds = search_in_vain(coordinator, f"gap{day}")
        print(f"a search among {minutes}-minute visits: {seconds:.2f} s", flush=True)
        if seconds < limit:
            return
    raise AssertionError(f"it should take under {limit:.2f} s")


def busy_connections(server):
    """With two seconds to answer, silence neither overtakes an answer nor waits for a lull."""
    load([f"shift {worker} {span(9, 0, 60)}" for worker in WORKERS[:200]])
    load([f"visit quiet{i} p0 {span(9, 0, 60)} care" for i in range(200)])

    # This coordinator has its next request ready before the server has looked at its 200 calls.
    coordinator = Coordinator()
    coordinator.send("\n".join(f"cover quiet{i}" for i in range(200)))
    limit = time.monotonic() + 30
    while (words := coordinator.receive())[0] != "withdraw":
        assert time.monotonic() < limit, "silence was never counted"
        if words == ["ok"]:
            coordinator.send("show quiet0")
    coordinator.socket.shutdown(socket.SHUT_RDWR)

    # This one's last lines arrive in time, but the server is held up until after the deadline.
    coordinator = Coordinator()
    coordinator.request("cover quiet0")
    question = coordinator.receive()[2]
    server.send_signal(signal.SIGSTOP)
    coordinator.send(f"show quiet0{' ' * 2000}\n" * 15 + f"yes {question}")
    coordinator.socket.shutdown(socket.SHUT_WR)
    time.sleep(2.5)
    server.send_signal(signal.SIGCONT)
    assert coordinator.lines.readlines()[-1].startswith("end quiet0 covered")


def main():
    rng = random.Random(1)
    server = start_server()
    try:
        hire(rng)
        owners = busy_day(rng)
        limit = 20 * hopeless_day(rng)  # This allows for the machine's speed.
        for day, (minutes, journeys) in enumerate(SPREAD_OUT_DAYS, start=4):
            spread_out_day(rng, day, minutes, journeys, limit)

        server.kill()
        server.wait()
        server = start_server("--answer-within", "2s")
        assert read_rota(2) == owners
        busy_connections(server)
        server.terminate()
        assert server.wait(20) == 0
    finally:
        server.kill()


if __name__ == "__main__":
    main()
