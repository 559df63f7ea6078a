#!/usr/bin/env python3
"""Runs the built server with two million separate runs of missing files."""
import sys

sys.dont_write_bytecode = True
from harness import (
    DAY, HOUR, NOW, PERIOD, Server, call, device, file_path, in_parallel, supply, timed, timestamp,
    under,
)

IDS = [f"SubNetwork=North,MeContext=site-{i // 10 + 1:05},ManagedElement={i % 10 + 1}" for i in range(5000)]
T = NOW - 300


def break_up_silences():
    """Each device's only file is 20 days old, and work has switched them all off 400 times since."""
    sites = under("core", [f"site{i}" for i in range(500)])
    supply([{"id": "core"}] + sites, [device(id, f"site{i // 10}", 30 * DAY) for i, id in enumerate(IDS)])
    periods_ago = (NOW - T + 20 * DAY) / PERIOD
    in_parallel(lambda id: call("PUT", file_path(id, periods_ago), b"counters", expect=201), IDS)

    for hours in range(1, 401):
        start = T - hours * HOUR
        work = {"start": timestamp(start), "end": timestamp(start + PERIOD), "devices": IDS}
        call("PUT", f"/work/w{hours}", work, expect=201)


def missing_file(id, number):
    """Numbered from the one after the file that came."""
    start = T - 20 * DAY + number * PERIOD
    end = start + PERIOD
    times = {"start": start, "end": end, "overwritten_at": end + 30 * DAY}
    return {"device": id, **{name: timestamp(second) for name, second in times.items()}}


def check_pages():
    first = timed("the most urgent file", lambda: call("GET", "/recovery?limit=1"))
    assert first["total"] == 7_595_000 and first["files"] == [missing_file(min(IDS), 0)], first

    files, query = [], ""
    for _ in range(6):
        page = timed("a page", lambda: call("GET", f"/recovery?limit=1000{query}"))
        files += page["files"]
        query = f"&cursor={page['next']}"
    assert files == [missing_file(id, number) for number in [0, 1] for id in sorted(IDS)][:6000]


with Server():
    timed("two million runs", break_up_silences)
    check_pages()
