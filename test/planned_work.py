#!/usr/bin/env python3
"""Runs the built server with a fleet under work, years of old work, and the largest work."""
import sys

sys.dont_write_bytecode = True
from harness import (
    FLEET_SIZE, Server, ago, best_time, call, chain, device, file_path, in_parallel, issue_key,
    long_ids, supply, supply_fleet, timed,
)

YEAR = 365 * 96  # in periods


def plan(id, start, end, expect=201, **fields):
    """The times are in periods ago."""
    return call("PUT", f"/work/{id}", {"start": ago(start), "end": ago(end), **fields}, expect=expect)


def run_device(number):
    """The first 300 skip two files, and so do ring5 and d999. Ring6 has been dead for a year."""
    id = f"d{number}"
    if number // 100 == 6:
        # It's fetched, so that its usual delay isn't a year.
        return call("PUT", file_path(id, YEAR), b"counters", expect=201)

    key = issue_key(id)
    skips = number < 300 or number // 100 == 5 or number == 999
    for periods_ago in [0, 1, 2, 5] if skips else [0, 1, 2, 3, 4, 5]:
        call("PUT", file_path(id, periods_ago), b"counters", key, expect=201)


def incidents():
    """Looks only at the skipped periods, since the statuses of later ones move with the clock."""
    report = call("GET", f"/incidents?from={ago(5)}&to={ago(3)}&limit=1000")
    return [(it["suspect"], it["files"]) for it in report["incidents"]]


def check_fleet_under_work():
    plan("upgrade", 5, 3, devices=[f"d{i}" for i in range(300)])
    plan("splice", 4.5, 2.5, connection="ring5")
    assert incidents() == [
        ({"connection": "ring6"}, 200),
        ({"device": "d999"}, 2),
        ({"work": "splice"}, 200),
    ], incidents()[:5]


def report_times():
    return {path: best_time(path, tries=15) for path in ["/incidents", "/recovery", "/devices/d600/files"]}


def add_old_work(number):
    """It's all on the dead ring's way, or on its devices, and during their silence."""
    start = 200 + number * 3
    targets = [{"connection": "core"}, {"devices": [f"d{600 + (number + i) % 100}" for i in range(20)]}]
    plan(f"old{number}", start, start - 2, **targets[number % 2])


def check_old_work():
    whole_year = f"/incidents?from={ago(YEAR)}"
    expected, total, before = incidents(), call("GET", whole_year)["total"], report_times()
    timed("10,000 pieces of old work", lambda: in_parallel(add_old_work, range(10_000)))
    assert incidents() == expected
    for path, seconds in report_times().items():
        print(f"{path}: {before[path] * 1000:.1f} ms, and then {seconds * 1000:.1f} ms")
        assert seconds < 3 * before[path] + 0.02

    year = timed("the year's incidents", lambda: call("GET", f"{whole_year}&offset={total}"))
    assert year["total"] == total + 10_000
    assert all("work" in it["suspect"] for it in year["incidents"])


def check_largest_work():
    """The most devices, with the longest ids, a hundred levels down and with work on every level."""
    ids = long_ids(5001)
    supply(chain(ids[:100]), [device(id, ids[99]) for id in ids])
    in_parallel(lambda id: call("PUT", file_path(id, 5), b"counters", expect=201), ids[:5000])

    largest = {"devices": ids[:5000], "note": "\N{WRENCH}" * 1000}
    timed("largest work", lambda: plan(ids[0], 31 * 96 + 4, 4, **largest))
    timed("replacing it", lambda: plan(ids[0], 31 * 96 + 3.5, 3.5, expect=200, **largest))
    plan(ids[0], 5, 4, expect=400, devices=ids)
    assert call("GET", f"/work/{ids[0]}")["devices"] == ids[:5000]
    assert timed("its incidents", incidents) == [({"work": ids[0]}, 5000)]
    timed("its recovery list", lambda: call("GET", "/recovery?limit=1000"))
    timed("deleting it", lambda: call("DELETE", f"/work/{ids[0]}", expect=204))

    for level in range(100):
        plan(f"level{level}", 5, 2, connection=ids[level])
    assert timed("work on every level", incidents) == [({"work": "level0"}, 10_000)]


with Server() as server:
    supply_fleet()
    in_parallel(run_device, range(FLEET_SIZE))
    check_fleet_under_work()
    check_old_work()
    server.restart()
    assert timed("the last page", lambda: call("GET", "/work?offset=10000"))["total"] == 10_002
    check_largest_work()
