#!/usr/bin/env python3
"""Runs the built server on data from the last release that didn't record which way a file came.

There, hill and vale are under core, and these hourly files of 2027-01-01 are stored, by their start:

    a and b, on hill        0, 5
    c, on hill              0, 1, 5, and 2 from an operator
    r, retired from hill    3
    d, on vale              0 to 5
"""
import sys
import tarfile

sys.dont_write_bytecode = True
from harness import PROJECT, Server, call, device, supply, under


def place(**homes):
    connections = [{"id": "core"}] + under("core", ["hill", "vale"])
    supply(connections, [device(id, it) for id, it in homes.items()])


def suspects():
    """Who's blamed for the hours from 1 to 4, which a and b skipped."""
    found = []
    for hour in range(1, 5):
        window = f"from=2027-01-01T0{hour}:00:00Z&to=2027-01-01T0{hour}:30:00Z"
        incidents = call("GET", f"/incidents?{window}")["incidents"]
        found.append(" ".join(sorted(id for it in incidents for id in it["suspect"].values())))
    return found


with tarfile.open(f"{PROJECT}/test/saved/before_clearances.tar.gz") as old:
    old.extractall()

with Server() as server:
    assert suspects() == ["a b", "a b", "a b c", "hill"], suspects()
    assert call("GET", "/devices/c/files/2027-01-01T02:00:00Z/2027-01-01T03:00:00Z") == b"counters"
    assert [it["grace_seconds"] for it in call("GET", "/devices")["devices"]] == [None] * 5

    # d's old files clear the hill only while it's there, even if the server restarts meanwhile.
    place(a="hill", b="hill", c="hill", d="hill")
    server.restart()
    assert suspects()[3] == "a b c", suspects()

    place(a="hill", b="hill", c="vale", d="vale", r="vale")
    assert suspects() == ["a b", "a b", "a b c", "c hill r"], suspects()
