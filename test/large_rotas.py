"""Rotas of 1,000 workers, and searches that find nothing in them. It isn't a script itself."""
import time

from harness import Coordinator, load, span, window

WORKERS = [f"w{i}" for i in range(1000)]
PLACES = [f"p{i}" for i in range(20)]
# How long each visit lasts, and the travel times to draw from. An unknown one counts as 240.
SPREAD_OUT_DAYS = [(30, range(15, 26)), (20, range(40, 61)), (30, [240]), (15, [30])]


def hire_everyone():
    load([f"worker {worker} care" for worker in WORKERS])
    load([f"shift {worker} {span(day, 420, 720)}" for worker in WORKERS for day in (2, 3)])
    load([f"travel {a} {b} 10" for a in PLACES for b in PLACES if a < b])


def hopeless_day(rng):
    """Everyone could swap a visit for another, but nobody has room, so every lead is followed."""
    load([
        f"visit {worker}-h{hour} {rng.choice(PLACES)} "
        f"{span(3, hour * 60 + i % 50, 45)} care {worker}"
        for i, worker in enumerate(WORKERS) for hour in range(7, 18)
    ])
    coordinator = Coordinator()
    coordinator.request(f"visit hopeless p0 {span(3, 750, 30)} care")
    seconds = min(search_in_vain(coordinator, "hopeless") for _ in range(3))
    print(f"a search that overlaps decide: {seconds:.2f} s", flush=True)
    return seconds


def search_in_vain(coordinator, gap):
    """Returns how long the call took to give up."""
    began = time.monotonic()
    assert coordinator.cover([gap], lambda: True) == {gap: ("stuck", [])}
    return time.monotonic() - began


def fill_day(rng, workers, day, minutes, journeys, leeway, place_count=100):
    """There's time between everyone's visits, but never enough for one more and its journeys."""
    places = [f"d{day}p{i}" for i in range(place_count)]
    load([f"travel {a} {b} {rng.choice(journeys)}" for a in places for b in places if a <= b])
    shifts, visits, windows = [], [], []
    for worker in workers:
        first = start = 360 + rng.randrange(60)
        while start < 1320:
            place, end = rng.choice(places), start + minutes
            times = span(day, start, minutes)
            visits.append(f"visit {worker}-{day}-{start} {place} {times} care {worker}")
            windows.append(window(f"{worker}-{day}-{start}", day, start, leeway))
            start = end + rng.randrange(max(journeys), minutes + 2 * min(journeys))
        shifts.append(f"shift {worker} {span(day, first, end - first)}")
    load(shifts)
    load(visits)
    if leeway:
        load(windows)


def spread_out_day(rng, day, minutes, journeys, limit, leeway=0, place_count=100):
    fill_day(rng, WORKERS, day, minutes, journeys, leeway, place_count)
    coordinator = Coordinator()
    coordinator.request(f"visit gap{day} d{day}p0 {span(day, 780, minutes)} care")
    coordinator.request(window(f"gap{day}", day, 780, leeway))
    for _ in range(3):  # The machine may be busy with something else.
        seconds = search_in_vain(coordinator, f"gap{day}")
        print(f"a search among {minutes}-minute visits: {seconds:.2f} s", flush=True)
        if seconds < limit:
            return
    raise AssertionError(f"it should take under {limit:.2f} s")
