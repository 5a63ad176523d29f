#!/usr/bin/env python3
"""The exit codes that README.md gives."""
from pathlib import Path

from harness import PORT, Coordinator, running_server, server_process


def exit_code(*flags, **settings):
    with server_process(*flags, **settings) as server:
        return server.wait(60)


def damage_data():
    for path in Path("data").rglob("*"):
        if path.is_file():
            path.write_bytes(b"x" * path.stat().st_size)


def main():
    assert exit_code("--answer-within", "0s") == 2
    with running_server() as server:
        assert exit_code(port=PORT + 1) == 3
        assert exit_code(data="other") == 1  # The port is in use.
        Coordinator().request("worker di -")
        server.terminate()
        assert server.wait(20) == 0

    damage_data()
    assert exit_code() == 4


main()
