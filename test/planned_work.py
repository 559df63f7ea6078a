#!/usr/bin/env python3
"""Runs the built server with a fleet under work, years of old work, and the largest work."""
import sys
import time
from concurrent.futures import ThreadPoolExecutor

sys.dont_write_bytecode = True
from fleet import DEVICES, NOW, PERIOD, call, file_path, fleet, start_server, timed

YEAR = 365 * 96  # in periods


def ago(periods):
    return time.strftime("%Y-%m-%dT%H:%M:%SZ", time.gmtime(NOW - int(periods * PERIOD)))


def plan(id, start, end, expect=201, **fields):
    """The times are in periods ago."""
    return call("PUT", f"/work/{id}", {"start": ago(start), "end": ago(end), **fields}, expect=expect)


def in_parallel(work, count):
    with ThreadPoolExecutor(16) as pool:
        list(pool.map(work, range(count)))


def run_device(number):
    """The first 300 skip two files, and so do ring5 and d999. Ring6 has been dead for a year."""
    device = f"d{number}"
    if number // 100 == 6:
        # By hand, so that its usual delay isn't a year.
        return call("PUT", file_path(device, YEAR), b"counters", expect=201)

    key = call("POST", f"/devices/{device}/key", expect=201)["key"]
    skips = number < 300 or number // 100 == 5 or number == 999
    for periods_ago in [0, 1, 2, 5] if skips else [0, 1, 2, 3, 4, 5]:
        call("PUT", file_path(device, periods_ago), b"counters", key, expect=201)


def incidents():
    """Looks only at the skipped periods, since the statuses of later ones move with the clock."""
    report = call("GET", f"/incidents?from={ago(5)}&to={ago(3)}&limit=1000")
    return [(it["suspect"], it["files"]) for it in report["incidents"]]


def check_fleet_under_work():
    plan("upgrade", 5, 3, devices=[f"d{i}" for i in range(300)])
    plan("splice", 4.5, 2.5, connection="ring5")
    assert incidents() == [
        ({"connection": "ring6"}, 200),
        ({"device": "d999"}, 2),
        ({"work": "splice"}, 200),
    ], incidents()[:5]


def report_times():
    """The best of several tries, so that a busy machine doesn't count."""
    times = {}
    for path in ["/incidents", "/recovery", "/devices/d600/files"]:
        tries = []
        for _ in range(15):
            began = time.monotonic()
            call("GET", path)
            tries.append(time.monotonic() - began)
        times[path] = min(tries)
    return times


def add_old_work(number):
    """It's all on the dead ring's way, or on its devices, and during their silence."""
    start = 200 + number * 3
    targets = [{"connection": "core"}, {"devices": [f"d{600 + (number + i) % 100}" for i in range(20)]}]
    plan(f"old{number}", start, start - 2, **targets[number % 2])


def check_old_work():
    whole_year = f"/incidents?from={ago(YEAR)}"
    expected, total, before = incidents(), call("GET", whole_year)["total"], report_times()
    timed("10,000 pieces of old work", lambda: in_parallel(add_old_work, 10_000))
    assert incidents() == expected
    for path, seconds in report_times().items():
        print(f"{path}: {before[path] * 1000:.1f} ms, and then {seconds * 1000:.1f} ms")
        assert seconds < 3 * before[path] + 0.02

    year = timed("the year's incidents", lambda: call("GET", f"{whole_year}&offset={total}"))
    assert year["total"] == total + 10_000
    assert all("work" in it["suspect"] for it in year["incidents"])


def check_largest_work():
    """The most devices, with the longest ids, a hundred levels down and with work on every level."""
    ids = [f"{i}".rjust(200, "x") for i in range(5001)]
    connections = [{"id": ids[0]}] + [{"id": ids[i], "parent": ids[i - 1]} for i in range(1, 100)]
    devices = [{"id": id, "connection": ids[99], "retention_seconds": 86400} for id in ids]
    call("PUT", "/network", {"connections": connections, "devices": devices}, expect=204)
    in_parallel(lambda i: call("PUT", file_path(ids[i], 5), b"counters", expect=201), 5000)

    largest = {"devices": ids[:5000], "note": "\N{WRENCH}" * 1000}
    timed("largest work", lambda: plan(ids[0], 31 * 96 + 4, 4, **largest))
    timed("replacing it", lambda: plan(ids[0], 31 * 96 + 3.5, 3.5, expect=200, **largest))
    plan(ids[0], 5, 4, expect=400, devices=ids)
    assert call("GET", f"/work/{ids[0]}")["devices"] == ids[:5000]
    assert timed("its incidents", incidents) == [({"work": ids[0]}, 5000)]
    timed("its recovery list", lambda: call("GET", "/recovery?limit=1000"))
    timed("deleting it", lambda: call("DELETE", f"/work/{ids[0]}", expect=204))

    for level in range(100):
        plan(f"level{level}", 5, 2, connection=ids[level])
    assert timed("work on every level", incidents) == [({"work": "level0"}, 10_000)]


server = start_server()
try:
    call("PUT", "/network", fleet(), expect=204)
    in_parallel(run_device, DEVICES)
    check_fleet_under_work()
    check_old_work()
    server.kill()
    server.wait()
    server = timed("restart", start_server)
    assert timed("the last page", lambda: call("GET", "/work?offset=10000"))["total"] == 10_002
    check_largest_work()
finally:
    server.kill()
    server.wait()
