#!/usr/bin/env python3
"""Runs the built server on data from the last release that didn't record which way a file came.

There, hill and vale are under core, and these hourly files of 2027-01-01 are stored, by their start:

    a and b, on hill        0, 5
    c, on hill              0, 1, 5, and 2 from an operator
    r, retired from hill    3
    d, on vale              0 to 5
"""
import json
import os
import subprocess
import tarfile
import urllib.request

TOKEN = "an-operator-token-for-tests"


def start_server():
    settings = {**os.environ, "OPERATOR_TOKENS": f"olga:{TOKEN}", "DATA": "data"}
    server = subprocess.Popen([os.environ["PROGRAM"]], env=settings, stdout=subprocess.PIPE)
    assert b"ready" in server.stdout.readline()
    return server


def call(method, path, body=None):
    headers = {"authorization": f"Bearer {TOKEN}", "content-type": "application/json"}
    request = urllib.request.Request(os.environ["URL"] + path, body, headers, method=method)
    with urllib.request.urlopen(request, timeout=60) as reply:
        return reply.read()


def supply(**homes):
    connections = [{"id": "core"}, *({"id": id, "parent": "core"} for id in ["hill", "vale"])]
    devices = [{"id": id, "connection": it, "retention_seconds": 86400} for id, it in homes.items()]
    call("PUT", "/network", json.dumps({"connections": connections, "devices": devices}).encode())


def suspects():
    """Who's blamed for the hours from 1 to 4, which a and b skipped."""
    found = []
    for hour in range(1, 5):
        window = f"from=2027-01-01T0{hour}:00:00Z&to=2027-01-01T0{hour}:30:00Z"
        incidents = json.loads(call("GET", f"/incidents?{window}"))["incidents"]
        found.append(" ".join(sorted(id for it in incidents for id in it["suspect"].values())))
    return found


with tarfile.open(os.path.join(os.path.dirname(__file__), "saved/before_clearances.tar.gz")) as old:
    old.extractall()

server = start_server()
try:
    assert suspects() == ["a b", "a b", "a b c", "hill"], suspects()
    assert call("GET", "/devices/c/files/2027-01-01T02:00:00Z/2027-01-01T03:00:00Z") == b"counters"
    assert [it["grace_seconds"] for it in json.loads(call("GET", "/devices"))["devices"]] == [None] * 5

    # d's old files clear the hill only while it's there, even if the server restarts meanwhile.
    supply(a="hill", b="hill", c="hill", d="hill")
    server.kill()
    server.wait()
    server = start_server()
    assert suspects()[3] == "a b c", suspects()

    supply(a="hill", b="hill", c="vale", d="vale", r="vale")
    assert suspects() == ["a b", "a b", "a b c", "c hill r"], suspects()
finally:
    server.kill()
    server.wait()
