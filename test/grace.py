#!/usr/bin/env python3
"""Runs the built server with a fleet that's behind, a link that flaps, and the largest network."""
import sys
import time
from concurrent.futures import ThreadPoolExecutor

sys.dont_write_bytecode = True
from fleet import PERIOD, call, file_path, start_server, timed

WEEK = 604_800
ALL_TIME = "/incidents?from=1970-01-01T00:00:00Z"


def supply(connections, homes, graces):
    devices = [
        {"id": id, "connection": it, "retention_seconds": 30 * 86400, "grace_seconds": graces.get(id)}
        for id, it in homes.items()
    ]
    call("PUT", "/network", {"connections": connections, "devices": devices}, expect=204)


def send_files(files, length=PERIOD):
    """`files` has the ends of each device's files, in periods ago."""

    def send(device):
        key = call("POST", f"/devices/{device}/key", expect=201)["key"]
        for periods_ago in files[device]:
            call("PUT", file_path(device, periods_ago, length), b"counters", key, expect=201)

    with ThreadPoolExecutor(16) as pool:
        list(pool.map(send, files))


def chain(ids):
    return [{"id": ids[0]}] + [{"id": ids[i], "parent": ids[i - 1]} for i in range(1, len(ids))]


def check_sites_behind():
    """Fifty remote sites have skipped three hours of files, and one other device an hour's."""
    sites = [{"id": f"site{i}", "parent": "core"} for i in range(50)]
    remote = {f"r{i}": f"site{i // 2}" for i in range(100)}
    network = [{"id": "core"}] + sites, {**remote, "sound": "core", "faulty": "core"}
    supply(*network, {})
    send_files(
        {
            **{id: [0, 1, 2, 15] for id in remote},
            "sound": range(16),
            "faulty": [0, 1, 2, 7],
        }
    )
    assert call("GET", "/incidents")["total"] == 51 and call("GET", "/recovery")["total"] == 1204

    supply(*network, {id: 4 * 3600 for id in remote})
    assert [it["suspect"] for it in call("GET", "/incidents")["incidents"]] == [{"device": "faulty"}]
    assert [it["device"] for it in call("GET", "/recovery")["files"]] == ["faulty"] * 4


def best_time(path):
    """The best of several tries, so that a busy machine doesn't count."""
    tries = []
    for _ in range(7):
        began = time.monotonic()
        call("GET", path)
        tries.append(time.monotonic() - began)
    return min(tries)


def check_flapping_link():
    """Three devices, a hundred levels down, skip every other file. One's grace holds half of that."""
    network = chain([f"c{i}" for i in range(100)]), {id: "c99" for id in "abc"}
    supply(*network, {})
    send_files({id: [it / 10 for it in range(0, 8001, 2)] for id in "abc"}, length=PERIOD // 10)
    before = best_time(ALL_TIME)
    supply(*network, {"c": 400 * PERIOD})
    after = best_time(ALL_TIME)
    print(f"a flapping link's incidents: {before * 1000:.0f} ms, and then {after * 1000:.0f} ms")
    assert after < 3 * before + 0.05
    assert call("GET", f"{ALL_TIME}&offset=3000")["incidents"][0]["suspect"] == {"connection": "c99"}


def check_largest_network():
    """The most connections and devices, with the longest ids and the longest grace."""
    ids = [f"{i}".rjust(200, "x") for i in range(50_000)]
    connections = chain(ids[:99]) + [{"id": id, "parent": ids[98]} for id in ids[99:]]
    homes = {id: ids[max(i, 99)] for i, id in enumerate(ids)}
    timed("largest network", lambda: supply(connections, homes, {id: WEEK for id in ids}))
    shown = timed("reading it", lambda: call("GET", "/network"))
    assert [it["grace_seconds"] for it in shown["devices"]] == [WEEK] * 50_000

    # Two of its devices have skipped a week's files, and the four before those.
    send_files({id: [0, WEEK // PERIOD + 4] for id in ids[-2:]})
    report = timed("its incidents", lambda: call("GET", ALL_TIME))["incidents"]
    assert [(it["suspect"], it["files"]) for it in report] == [({"connection": ids[0]}, 8)], report
    assert timed("its recovery list", lambda: call("GET", "/recovery"))["total"] == 8
    timed("taking its grace away", lambda: supply(connections, homes, {}))
    assert call("GET", "/recovery")["total"] > 1000


server = start_server()
try:
    check_sites_behind()
    check_flapping_link()
    check_largest_network()
finally:
    server.kill()
    server.wait()
