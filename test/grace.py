#!/usr/bin/env python3
"""Runs the built server with a fleet that's behind, a link that flaps, and the largest network."""
import sys

sys.dont_write_bytecode = True
from harness import (
    DAY, HOUR, PERIOD, Server, best_time, call, chain, device, file_path, in_parallel, issue_key,
    largest_network, supply, timed, under,
)

WEEK = 604_800
ALL_TIME = "/incidents?from=1970-01-01T00:00:00Z"


def grant(connections, homes, graces):
    """Supplies a network in which just these devices have a grace."""
    supply(connections, [device(id, it, 30 * DAY, grace_seconds=graces.get(id)) for id, it in homes.items()])


def send_files(files, length=PERIOD):
    """`files` has the ends of each device's files, in periods ago."""

    def send(id):
        key = issue_key(id)
        for periods_ago in files[id]:
            call("PUT", file_path(id, periods_ago, length), b"counters", key, expect=201)

    in_parallel(send, files)


def check_sites_behind():
    """Fifty remote sites have skipped three hours of files, and one other device an hour's."""
    sites = under("core", [f"site{i}" for i in range(50)])
    remote = {f"r{i}": f"site{i // 2}" for i in range(100)}
    network = [{"id": "core"}] + sites, {**remote, "sound": "core", "faulty": "core"}
    grant(*network, {})
    send_files(
        {
            **{id: [0, 1, 2, 15] for id in remote},
            "sound": range(16),
            "faulty": [0, 1, 2, 7],
        }
    )
    assert call("GET", "/incidents")["total"] == 51 and call("GET", "/recovery")["total"] == 1204

    grant(*network, {id: 4 * HOUR for id in remote})
    assert [it["suspect"] for it in call("GET", "/incidents")["incidents"]] == [{"device": "faulty"}]
    assert [it["device"] for it in call("GET", "/recovery")["files"]] == ["faulty"] * 4


def check_flapping_link():
    """Three devices, a hundred levels down, skip every other file. One's grace holds half of that."""
    network = chain([f"c{i}" for i in range(100)]), {id: "c99" for id in "abc"}
    grant(*network, {})
    send_files({id: [it / 10 for it in range(0, 8001, 2)] for id in "abc"}, length=PERIOD // 10)
    before = best_time(ALL_TIME, tries=7)
    grant(*network, {"c": 400 * PERIOD})
    after = best_time(ALL_TIME, tries=7)
    print(f"a flapping link's incidents: {before * 1000:.0f} ms, and then {after * 1000:.0f} ms")
    assert after < 3 * before + 0.05
    assert call("GET", f"{ALL_TIME}&offset=3000")["incidents"][0]["suspect"] == {"connection": "c99"}


def check_largest_network():
    """Every device has the longest grace."""
    connections, homes = largest_network()
    ids = list(homes)
    timed("largest network", lambda: grant(connections, homes, {id: WEEK for id in ids}))
    shown = timed("reading it", lambda: call("GET", "/network"))
    assert [it["grace_seconds"] for it in shown["devices"]] == [WEEK] * 50_000

    # Two of its devices have skipped a week's files, and the four before those.
    send_files({id: [0, WEEK // PERIOD + 4] for id in ids[-2:]})
    report = timed("its incidents", lambda: call("GET", ALL_TIME))["incidents"]
    assert [(it["suspect"], it["files"]) for it in report] == [({"connection": ids[0]}, 8)], report
    assert timed("its recovery list", lambda: call("GET", "/recovery"))["total"] == 8
    timed("taking its grace away", lambda: grant(connections, homes, {}))
    assert call("GET", "/recovery")["total"] > 1000


with Server():
    check_sites_behind()
    check_flapping_link()
    check_largest_network()
