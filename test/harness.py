"""How the scripts here start the built server and talk to it. It isn't a script itself.

The test runner sets PROGRAM and PORT.
"""
import os
import socket
import subprocess
import time
from concurrent.futures import ThreadPoolExecutor
from contextlib import contextmanager
from datetime import datetime, timedelta, timezone

TOKEN = "0123456789abcdef0123456789abcdef"
PORT = int(os.environ["PORT"])
MIDNIGHT = datetime.now(timezone.utc).replace(hour=0, minute=0, second=0, microsecond=0)


@contextmanager
def server_process(*flags, port=PORT, data="data"):
    """It's killed at the end, as in a crash."""
    server = subprocess.Popen(
        [os.environ["PROGRAM"], "--listen", f"127.0.0.1:{port}", "--data", data, *flags],
        env={**os.environ, "TOKENS": f"office:{TOKEN}"},
        stdout=subprocess.PIPE,
    )
    try:
        yield server
    finally:
        server.kill()
        server.wait()


@contextmanager
def running_server(*flags):
    """Also waits until it's listening."""
    with server_process(*flags) as server:
        assert server.stdout.readline().startswith(b"listening")
        yield server


class Coordinator:
    def __init__(self):
        self.socket = socket.create_connection(("127.0.0.1", PORT), timeout=120)
        self.lines = self.socket.makefile("r")
        self.request(f"hello {TOKEN}")

    def send(self, line):
        self.socket.sendall(f"{line}\n".encode())

    def receive(self):
        words = self.lines.readline().split()
        assert words, "the server closed the connection"
        return words

    def request(self, line):
        """Returns the rows that come before the reply's "ok"."""
        self.send(line)
        rows = []
        while (words := self.receive()) != ["ok"]:
            assert words[0] in ("visit", "window"), (line, words)
            rows.append(words)
        return rows

    def cover(self, gaps, agrees):
        """Opens all of the calls at once, and answers each question. Returns how each ended."""
        self.send("\n".join(f"cover {gap}" for gap in gaps))
        consents, endings = set(), {}
        while len(endings) < len(gaps):
            match self.receive():
                case ["ask", gap, question, worker, "takes", visit, *_]:
                    if answer := agrees():
                        consents.add((gap, f"{worker}:{visit}"))
                    self.send(f"{'yes' if answer else 'no'} {question}")
                case ["end", gap, how, *moves]:
                    assert all((gap, move) in consents for move in moves), (gap, moves)
                    endings[gap] = (how, moves)
                case ["ok"] | ["withdraw", *_] | ["obstacle", *_] | ["error", "not_asking"]:
                    pass
                case words:
                    raise AssertionError(words)
        return endings


def span(day, start, minutes):
    first = MIDNIGHT + timedelta(days=day, minutes=start)
    return f"{first.isoformat()} {(first + timedelta(minutes=minutes)).isoformat()}"


def window(visit, day, start, leeway):
    return f"window {visit} {span(day, start - leeway, 2 * leeway)}"


def in_parallel(jobs, work):
    with ThreadPoolExecutor(len(jobs)) as pool:
        return list(pool.map(lambda job: work(Coordinator(), job), jobs))


def load(lines):
    parts = [lines[i::32] for i in range(32)]
    in_parallel(parts, lambda coordinator, part: [coordinator.request(line) for line in part])


def timed(name, work):
    began = time.monotonic()
    result = work()
    print(f"{name}: {time.monotonic() - began:.2f} s", flush=True)
    return result
