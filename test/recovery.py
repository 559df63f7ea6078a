#!/usr/bin/env python3
"""Runs the built server with two million separate runs of missing files."""
import sys
import time
from concurrent.futures import ThreadPoolExecutor

sys.dont_write_bytecode = True
from fleet import NOW, PERIOD, call, file_path, start_server, timed

IDS = [f"SubNetwork=North,MeContext=site-{i // 10 + 1:05},ManagedElement={i % 10 + 1}" for i in range(5000)]
HOUR, DAY = 3600, 86400
T = NOW - 300


def at(second):
    return time.strftime("%Y-%m-%dT%H:%M:%SZ", time.gmtime(second))


def break_up_silences():
    """Each device's only file is 20 days old, and work has switched them all off 400 times since."""
    sites = [{"id": f"site{i}", "parent": "core"} for i in range(500)]
    devices = [
        {"id": id, "connection": f"site{i // 10}", "retention_seconds": 30 * DAY}
        for i, id in enumerate(IDS)
    ]
    call("PUT", "/network", {"connections": [{"id": "core"}] + sites, "devices": devices}, expect=204)
    periods_ago = (NOW - T + 20 * DAY) / PERIOD
    with ThreadPoolExecutor(16) as pool:
        list(pool.map(lambda id: call("PUT", file_path(id, periods_ago), b"counters", expect=201), IDS))

    for hours in range(1, 401):
        start = T - hours * HOUR
        work = {"start": at(start), "end": at(start + PERIOD), "devices": IDS}
        call("PUT", f"/work/w{hours}", work, expect=201)


def missing_file(id, number):
    """Numbered from the one after the file that came."""
    start = T - 20 * DAY + number * PERIOD
    end = start + PERIOD
    return {"device": id, "start": at(start), "end": at(end), "overwritten_at": at(end + 30 * DAY)}


def check_pages():
    first = timed("the most urgent file", lambda: call("GET", "/recovery?limit=1"))
    assert first["total"] == 7_595_000 and first["files"] == [missing_file(min(IDS), 0)], first

    files, query = [], ""
    for _ in range(6):
        page = timed("a page", lambda: call("GET", f"/recovery?limit=1000{query}"))
        files += page["files"]
        query = f"&cursor={page['next']}"
    assert files == [missing_file(id, number) for number in [0, 1] for id in sorted(IDS)][:6000]


server = start_server()
try:
    timed("two million runs", break_up_silences)
    check_pages()
finally:
    server.kill()
    server.wait()
