#!/usr/bin/env python3
"""Starts the built server on a lot of data from before clearances, which it has that release write.

It's too slow for the gate. Run `stet build`, and then run it by hand.
"""
import os
import shutil
import subprocess
import sys
import time

sys.dont_write_bytecode = True
sys.path.append(os.path.join(os.path.dirname(os.path.abspath(__file__)), "..", "test"))
from harness import (
    DAY, HOUR, NOW, PERIOD, PROJECT, Server, call, chain, device, file_path, issue_key, launch,
    long_ids, set_up_by_hand, supply, timed,
)

LAST_HOUR = NOW % HOUR / PERIOD  # in periods ago
FILES = {
    "a": [file_path("a", LAST_HOUR + 2 * it) for it in reversed(range(15_000))],
    "b": [file_path("b", LAST_HOUR + 96 * it, length=DAY) for it in reversed(range(321))],
}


def release(commit):
    """Builds an earlier release, and keeps it for the next run."""
    program = f"{PROJECT}/tmp/main-{commit}"
    if not os.path.exists(program):
        subprocess.run(["git", "clone", "-q", PROJECT, commit], check=True)
        subprocess.run(["git", "checkout", "-q", commit], cwd=commit, check=True)
        subprocess.run(["stet", "build"], cwd=commit, check=True)
        shutil.copy(f"{commit}/tmp/main", program)
    return program


def write_old_data():
    """A hundred levels down, a sends every other quarter-hour, and b every day. Returns the keys."""
    ids = long_ids(100)
    with Server(release("4051795")) as server:
        supply(chain(ids), [device(id, ids[-1], 30 * DAY) for id in FILES])
        keys = {id: issue_key(id) for id in FILES}
        for id, paths in FILES.items():
            for path in paths:
                call("PUT", path, path.encode(), keys[id], expect=201)
        server.stop()
    return keys


def check_new_release(keys):
    with Server() as server:
        for id, paths in FILES.items():
            for path in paths:
                assert call("GET", path, token=keys[id]) == path.encode()

        # Once b has moved away, and c has taken its place, only b's old files clear a's gaps.
        network = call("GET", "/network")
        network["connections"].append({"id": "elsewhere"})
        network["devices"].append({**network["devices"][1], "id": "c"})
        check_only_devices_are_blamed()
        network["devices"][1]["connection"] = "elsewhere"
        supply(**network)
        call("PUT", FILES["a"][0].replace("/a/", "/c/"), b"counters", expect=201)
        check_only_devices_are_blamed()
        server.stop()


def check_only_devices_are_blamed():
    """Leaves out a's last gap, which is only late for the first few minutes."""
    window = f"from=1970-01-01T00:00:00Z&to={FILES['a'][-2].split('/')[-1]}"
    pages = (call("GET", f"/incidents?{window}&limit=1000&offset={it}") for it in range(0, 16_000, 1000))
    suspects = [it["suspect"] for page in pages for it in page["incidents"]]
    assert all("device" in it for it in suspects) and suspects.count({"device": "a"}) == 14_998


with set_up_by_hand():
    keys = timed("the old data", write_old_data)
    shutil.copytree("data", "untouched")
    check_new_release(keys)

    shutil.rmtree("data")
    os.rename("untouched", "data")
    failed = launch(release("2c6129b"), stderr=subprocess.PIPE)
    assert b"a change can write at most" in timed("a start that fails", failed.communicate)[1]
    for seconds in [2, 5, 10]:
        killed = launch(stderr=subprocess.PIPE)
        time.sleep(seconds)
        killed.kill()
        killed.wait()
    check_new_release(keys)
