#!/usr/bin/env python3
"""Runs the built server with a fleet of devices, and then with the largest inputs that it allows."""
import os
import socket
import sys
import time

sys.dont_write_bytecode = True
from harness import (
    DAY, FLEET_SIZE, TOKEN, Server, address, ago, call, chain, connect, device, file_path,
    in_parallel, issue_key, largest_network, long_ids, reconnect, supply, supply_fleet, timed,
    under,
)


def run_device(number):
    """Everything behind ring0 and site10 skips a file, and so does d199."""
    id = f"d{number}"
    key = issue_key(id)
    skips = number < 110 or number == 199
    for periods_ago in [0, 4] if skips else [0, 4, 3]:
        call("PUT", file_path(id, periods_ago), id.encode() * 1000, key, expect=201)


def check_fleet():
    """Looks only at the skipped period, since the statuses of later ones move with the clock."""
    start, end = ago(4), ago(3)
    report = timed("incidents", lambda: call("GET", f"/incidents?from={start}&to={end}"))
    assert [(it["suspect"], it["files"]) for it in report["incidents"]] == [
        ({"connection": "ring0"}, 100),
        ({"connection": "site10"}, 10),
        ({"device": "d199"}, 1),
    ], report["incidents"][:3]

    files, query = [], ""
    while query is not None:
        page = call("GET", f"/recovery?limit=1000{query}")
        files += page["files"]
        query = page["next"] and f"&cursor={page['next']}"
    assert files == sorted(files, key=lambda it: (it["overwritten_at"], it["device"]))
    skipped = [it["device"] for it in files if it["end"] == end]
    assert skipped == [f"d{i}" for i in [199, *reversed(range(110))]], skipped
    assert call("GET", file_path("d7", 4)) == b"d7" * 1000


def check_stalled_device():
    """One device begins more uploads than the server could have open, and finishes none."""
    stalled, other = (issue_key(it) for it in ["d2", "d3"])
    request = (
        f"PUT {file_path('d2', 5)} HTTP/1.1\r\nhost: 127.0.0.1\r\n"
        f"authorization: Bearer {stalled}\r\ncontent-length: 1000\r\n\r\nx"
    )
    connections = []
    for _ in range(700):
        connections.append(socket.create_connection(address()))
        connections[-1].sendall(request.encode())

    time.sleep(1)  # so that the server has taken them up
    reconnect()
    call("PUT", file_path("d3", 5), b"counters", other, expect=201)
    for connection in connections:
        connection.close()


def check_largest_file():
    content = os.urandom(64 << 20)
    timed("largest file", lambda: call("PUT", file_path("d0", 3), content, expect=201))
    assert call("GET", file_path("d0", 3)) == content

    # One more byte is refused from its headers, so the body isn't sent.
    connection = connect()
    headers = {"authorization": f"Bearer {TOKEN}", "content-length": len(content) + 1}
    connection.request("PUT", file_path("d1", 3), headers=headers)
    assert connection.getresponse().status == 413
    connection.close()


def check_fetch_after_a_cut():
    """One cut silences 200 devices on 100 sites, and an operator fetches the most urgent file."""
    sites = under("cut", [f"far{i}" for i in range(100)])
    ids = [f"f{i}" for i in range(200)]
    supply([{"id": "cut"}] + sites, [device(id, f"far{i // 2}") for i, id in enumerate(ids)])
    for id in ids:
        key = issue_key(id)
        for periods_ago in [0, 1, 2, 4]:
            call("PUT", file_path(id, periods_ago), b"counters", key, expect=201)

    def incidents():
        return [(it["suspect"], it["files"]) for it in call("GET", "/incidents")["incidents"]]

    assert incidents() == [({"connection": "cut"}, 200)]
    path = "/devices/{device}/files/{start}/{end}".format(**call("GET", "/recovery")["files"][0])
    call("PUT", path, b"counters", expect=201)
    assert incidents() == [({"connection": "cut"}, 199)]


def check_longest_file():
    """A month's file comes through a hundred levels, where a neighbor has sent every other file."""
    ids, names = long_ids(100, "z"), ["flapping", "monthly"]
    supply(chain(ids), [device(it, ids[-1]) for it in names])
    flapping, monthly = (issue_key(it) for it in names)
    for periods_ago in range(0, 31 * 96, 2):
        call("PUT", file_path("flapping", periods_ago), b"counters", flapping, expect=201)

    path = file_path("monthly", 0, length=31 * DAY)
    timed("longest file", lambda: call("PUT", path, b"counters", monthly, expect=201))


def check_largest_network(filler):
    connections, homes = largest_network(filler)
    ids = list(homes)
    devices = [device(id, home, retention=315_360_000) for id, home in homes.items()]
    timed("largest network", lambda: supply(connections, devices))
    assert len(timed("reading it", lambda: call("GET", "/network"))["devices"]) == 50_000

    # Two of its devices have been silent for a year.
    for id in ids[-2:]:
        call("PUT", file_path(id, 365 * 96), b"counters", expect=201)
    report = timed("its incidents", lambda: call("GET", "/incidents?from=1970-01-01T00:00:00Z"))
    assert [it["suspect"] for it in report["incidents"]] == [{"connection": ids[0]}]
    page = timed("its recovery list", lambda: call("GET", "/recovery?limit=1000"))
    assert len(page["files"]) == 1000 and page["total"] > 70_000

    # A third device's file clears all hundred levels, and those two are left on their own for it.
    key = issue_key(ids[-3])
    timed("its upload", lambda: call("PUT", file_path(ids[-3], 3), b"counters", key, expect=201))
    devices[-3]["connection"] = "elsewhere"
    connections[-3] = {"id": "elsewhere"}
    supply(connections, devices)
    start, end = ago(4), ago(3)
    report = call("GET", f"/incidents?from={start}&to={end}")
    assert [it["suspect"] for it in report["incidents"]] == [{"device": id} for id in ids[-2:]]


with Server() as server:
    supply_fleet()
    timed(f"uploads from {FLEET_SIZE} devices", lambda: in_parallel(run_device, range(FLEET_SIZE)))
    server.restart(max_open_files=2048)
    check_fleet()
    check_stalled_device()
    check_largest_file()
    check_fetch_after_a_cut()
    check_longest_file()
    check_largest_network("x")
    check_largest_network("y")  # This one replaces every row.
