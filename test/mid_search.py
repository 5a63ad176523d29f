#!/usr/bin/env python3
"""What happens in the middle of a search. A search takes no time in a scene, so these run here."""
import itertools
import random
import select
import shutil
import socket
import threading
import time
from contextlib import contextmanager

from harness import Coordinator, load, running_server, span, window
from large_rotas import WORKERS, fill_day, search_in_vain

DAY = 4
PLACE = f"d{DAY}p0"
ALL_DAY = span(DAY, 0, 1440)


class TooLate(Exception):
    """The search ended before the case had acted, so there's nothing to judge."""


class TooSlow(Exception):
    """A call took longer than it should, which may only mean that the machine was busy."""


def save_large_rota():
    """Nobody has room for `gap` but zed, who is sick. Returns how long it takes to find that."""
    with running_server():
        load([f"worker {worker} care" for worker in WORKERS[:998]])
        fill_day(random.Random(1), WORKERS[:998], DAY, 30, range(15, 26), leeway=30)
        coordinator = Coordinator()
        for line in [
            "worker zed care,z",
            f"shift zed {span(DAY, 720, 150)}",
            f"sick zed {ALL_DAY}",
            "worker yan z",
            f"shift yan {span(DAY, 360, 960)}",
            f"visit gap {PLACE} {span(DAY, 780, 30)} care",
            window("gap", DAY, 780, 30),
            f"visit easy {PLACE} {span(DAY, 540, 30)} z",
        ]:
            coordinator.request(line)
        seconds = min(search_in_vain(coordinator, "gap") for _ in range(2))
    shutil.move("data", "large_rota")
    return seconds


def check_still_searching(caller):
    has_news, _, _ = select.select([caller.socket], [], [], 0)
    if has_news:
        raise TooLate


def meanwhile(caller, lines, after):
    """Another connection has these lines confirmed, before the caller hears any more.

    Returns the rows of their replies.
    """
    other = Coordinator()
    time.sleep(after)
    rows = [row for line in lines for row in other.request(line)]
    check_still_searching(caller)
    return rows


def start_search(caller=None, waiting=()):
    """Returns a connection whose search for `gap` has just begun, with these lines behind it."""
    caller = caller or Coordinator()
    caller.send("\n".join(["cover gap", *waiting]))
    assert caller.socket.recv(3) == b"ok\n"  # Reading ahead would hide the end of the search.
    return caller


def hear_question(caller, gap, worker):
    words = caller.receive()
    assert words[:2] + words[3:6] == ["ask", gap, worker, "takes", gap], words
    return words


def ask_yan(caller):
    """Opens a call for `easy`, and returns its question."""
    caller.request("cover easy")
    return hear_question(caller, "easy", "yan")[2]


def finish_with_yan(caller, question):
    caller.request(f"yes {question}")
    assert caller.receive() == ["end", "easy", "covered", "yan:easy"]


def hear_replaced(caller):
    assert caller.receive()[0] == "withdraw" and caller.receive() == ["end", "easy", "replaced"]


def hear_stuck(caller):
    """Returns the obstacles of the call for `gap`, by worker."""
    obstacles = {}
    while (words := caller.receive())[0] == "obstacle":
        obstacles[words[2]] = " ".join(words[3:])
    assert words == ["end", "gap", "stuck"], words
    return obstacles


@contextmanager
def endless_changes():
    """Another connection adds a visit for the next week every 20 ms."""
    other, is_done = Coordinator(), threading.Event()

    def add_visits():
        for i in itertools.takewhile(lambda _: not is_done.wait(0.02), itertools.count()):
            other.request(f"visit later{i} {PLACE} {span(DAY + 7, 600, 30)} care")

    thread = threading.Thread(target=add_visits)
    thread.start()
    try:
        yield
    finally:
        is_done.set()
        thread.join()


def a_freed_colleague_is_asked(search):
    caller = start_search()
    meanwhile(caller, [f"well zed {ALL_DAY}"], after=search / 8)
    assert hear_question(caller, "gap", "zed")[7].endswith("T13:00:00Z")


def a_freed_chain_is_tried(search, hinder, free):
    """Zed could pass his own visit to Yan, but for something in Yan's way."""
    coordinator = Coordinator()
    coordinator.request(f"well zed {ALL_DAY}")
    coordinator.request(f"visit own {PLACE} {span(DAY, 720, 150)} z zed")
    coordinator.request(hinder)
    caller = start_search()
    meanwhile(caller, [free], after=search / 8)
    assert hear_question(caller, "gap", "zed")[10:12] == ["passes", "own"]


def a_visit_that_goes_back_ends_its_call(search):
    coordinator = Coordinator()
    for line in [f"well zed {ALL_DAY}", "assign gap zed", f"sick zed {ALL_DAY}"]:
        coordinator.request(line)
    caller = start_search()
    assert meanwhile(caller, [f"well zed {ALL_DAY}"], after=search / 8)[0][1] == "gap"
    assert caller.receive() == ["end", "gap", "assigned", "zed"]


def a_call_ends_while_changes_keep_coming():
    search = search_in_vain(Coordinator(), "gap")  # The machine may be busier than it was.
    with endless_changes():
        began = time.monotonic()
        assert hear_stuck(start_search())["zed"] == "sick"
        seconds = time.monotonic() - began
    print(f"one search took {search:.2f} s, and a call among changes {seconds:.2f} s", flush=True)
    if seconds > 5 * search:
        raise TooSlow


def ever_shorter(delay):
    """A delay for each try, since the searches may be quicker than when they were timed."""
    while True:
        yield delay
        delay *= 0.6


def a_late_change_still_counts(delays, lines, obstacle):
    """Zed ends up with this obstacle, or is asked if there's none, whichever search is running."""
    with endless_changes():
        caller = start_search()
        meanwhile(caller, lines, after=next(delays))
        if obstacle:
            assert hear_stuck(caller)["zed"] == obstacle
        else:
            hear_question(caller, "gap", "zed")


def a_yes_on_a_lost_link_is_too_late_after_cancel(search):
    lost = Coordinator()
    question = ask_yan(lost)
    start_search(lost).send(f"yes {question}")
    meanwhile(lost, ["cancel easy"], after=search / 8)

    # The link is only read to learn when the yes has been handled.
    hear_stuck(lost)
    while (words := lost.receive())[0] != "end":
        pass
    assert words == ["end", "easy", "canceled"], words
    assert Coordinator().request("show easy")[0][5:] == ["z"]


def a_namesake_is_asked_afresh(search, has_agreed):
    """Yan is replaced while the connection that's asking him is busy with a search."""
    caller = Coordinator()
    question = ask_yan(caller)
    start_search(caller, [f"yes {question}"] if has_agreed else [])
    rehire = ["dismiss yan", "worker yan z", f"shift yan {span(DAY, 360, 960)}"]
    meanwhile(caller, rehire, after=search / 8)

    hear_stuck(caller)
    if has_agreed:
        assert caller.receive() == ["error", "not_asking"]
    assert caller.receive() == ["withdraw", "easy", question]
    finish_with_yan(caller, hear_question(caller, "easy", "yan")[2])


def nobody_is_asked_who_left_during_the_search():
    """Zed has to move the gap furthest, so a search takes a while to reach his chain."""
    caller, hours = Coordinator(), span(DAY, 810, 60)
    caller.request(f"well zed {hours}")
    caller.request(f"visit own {PLACE} {hours} z zed")
    meanwhile(start_search(caller), ["release own", "dismiss zed"], after=0)
    assert "zed" not in hear_stuck(caller)


def hang_up(coordinator):
    coordinator.lines.close()
    coordinator.socket.close()


def a_closed_connection_does_not_end_a_new_call(search):
    hang_up(start_search(waiting=["cover easy"]))
    time.sleep(search / 8)
    caller = Coordinator()
    question = ask_yan(caller)
    time.sleep(4 * search)  # Nothing shows when the old connection's searches are over.
    finish_with_yan(caller, question)


def replies(coordinator):
    """Reads until the server closes the connection."""
    return [line.strip() for line in coordinator.lines if line.startswith(("ok", "error"))]


def no_waiting_cover_ends_a_later_call(ahead, closes_first):
    """Only the sending side is closed here, so that the replies show what was run."""
    old = start_search(waiting=[*ahead, "cover easy", "cover easy", "dismiss zed"])
    if closes_first:
        old.socket.shutdown(socket.SHUT_WR)
    caller = Coordinator()
    question = ask_yan(caller)
    if not closes_first:
        old.socket.shutdown(socket.SHUT_WR)
    check_still_searching(old)

    heard = replies(old)
    assert heard == ["ok"] * len(ahead) + ["error already_open easy"] * 2 + ["ok"], heard
    finish_with_yan(caller, question)


def a_waiting_cover_runs_if_it_ends_no_later_call():
    """A script can send all of its lines and close, whatever calls have been opened before."""
    earlier = Coordinator()
    ask_yan(earlier)
    script = start_search(waiting=["cover easy", f"well zed {ALL_DAY}", "cover gap"])
    script.socket.shutdown(socket.SHUT_WR)
    assert replies(script) == ["ok"] * 3
    hear_replaced(earlier)


def an_open_connection_still_replaces_a_later_call():
    old, caller = start_search(waiting=["cover easy"]), Coordinator()
    ask_yan(caller)
    check_still_searching(old)

    hear_stuck(old)
    assert old.receive() == ["ok"]
    hear_replaced(caller)
    finish_with_yan(old, hear_question(old, "easy", "yan")[2])


def run(case, *arguments):
    """A case passes only once it has been judged. A busy machine may take a few tries."""
    for _ in range(4):
        shutil.rmtree("data", ignore_errors=True)
        shutil.copytree("large_rota", "data")
        with running_server():
            try:
                return case(*arguments)
            except TooLate:
                print(f"{case.__name__} judged nothing, since the search ended first", flush=True)
            except TooSlow:
                print(f"{case.__name__} was too slow", flush=True)
    raise AssertionError(f"{case.__name__} didn't pass in four tries")


def main():
    search = save_large_rota()
    run(a_freed_colleague_is_asked, search)
    errand = f"visit errand far {span(DAY, 660, 30)} z yan"
    for hinder, free in [
        (f"sick yan {ALL_DAY}", f"well yan {ALL_DAY}"),
        (errand, "drop errand"),
        (errand, f"travel far {PLACE} 30"),
    ]:
        run(a_freed_chain_is_tried, search, hinder, free)

    run(a_visit_that_goes_back_ends_its_call, search)
    run(a_call_ends_while_changes_keep_coming)
    for share, (lines, obstacle) in itertools.product([0.4, 2.5], [
        ([f"well zed {ALL_DAY}"], None),
        (["worker zed z", f"well zed {ALL_DAY}"], "lacks care"),
        (["dismiss zed", "worker zed care"], "off_shift"),
    ]):
        run(a_late_change_still_counts, ever_shorter(share * search), lines, obstacle)

    run(a_yes_on_a_lost_link_is_too_late_after_cancel, search)
    for has_agreed in [True, False]:
        run(a_namesake_is_asked_afresh, search, has_agreed)
    run(nobody_is_asked_who_left_during_the_search)
    run(a_closed_connection_does_not_end_a_new_call, search)
    for ahead in [[], [f"show gap{' ' * 2000}"] * 40]:  # That's more than the server reads at once.
        for closes_first in [True, False]:
            run(no_waiting_cover_ends_a_later_call, ahead, closes_first)
    run(a_waiting_cover_runs_if_it_ends_no_later_call)
    run(an_open_connection_still_replaces_a_later_call)


main()
