#!/usr/bin/env python3
"""Starts the built server on a lot of data from before clearances, which it has that release write."""
import contextlib
import os
import shutil
import subprocess
import sys
import time

sys.dont_write_bytecode = True
from harness import PROGRAM, PROJECT
from fleet import NOW, PERIOD, TOKEN, call, file_path, start_server, timed

LAST_HOUR = NOW % 3600 / PERIOD  # in periods ago
FILES = {
    "a": [file_path("a", LAST_HOUR + 2 * it) for it in reversed(range(15_000))],
    "b": [file_path("b", LAST_HOUR + 96 * it, length=86400) for it in reversed(range(321))],
}


def release(commit):
    """Builds an earlier release, and keeps it for the next run."""
    program = f"{PROJECT}/tmp/main-{commit}"
    if not os.path.exists(program):
        subprocess.run(["git", "clone", "-q", PROJECT, commit], check=True)
        subprocess.run(["git", "checkout", "-q", commit], cwd=commit, check=True)
        subprocess.run(["stet", "build"], cwd=commit, check=True)
        shutil.copy(f"{commit}/tmp/main", program)
    return program


@contextlib.contextmanager
def serving(program):
    os.environ["PROGRAM"] = program
    server = timed("start", start_server)
    try:
        yield
    finally:
        server.terminate()
        server.wait()


def begin_start(program):
    settings = {**os.environ, "OPERATOR_TOKENS": f"olga:{TOKEN}", "DATA": "data"}
    return subprocess.Popen([program], env=settings, stderr=subprocess.PIPE)


def write_old_data():
    """A hundred levels down, a sends every other quarter-hour, and b every day. Returns the keys."""
    ids = [f"{i}".rjust(200, "x") for i in range(100)]
    connections = [{"id": ids[0]}] + [{"id": ids[i], "parent": ids[i - 1]} for i in range(1, 100)]
    devices = [{"id": id, "connection": ids[-1], "retention_seconds": 30 * 86400} for id in FILES]
    with serving(release("4051795")):
        call("PUT", "/network", {"connections": connections, "devices": devices}, expect=204)
        keys = {id: call("POST", f"/devices/{id}/key", expect=201)["key"] for id in FILES}
        for id, paths in FILES.items():
            for path in paths:
                call("PUT", path, path.encode(), keys[id], expect=201)
    return keys


def check_new_release(keys):
    with serving(PROGRAM):
        for id, paths in FILES.items():
            for path in paths:
                assert call("GET", path, token=keys[id]) == path.encode()

        # Once b has moved away, and c has taken its place, only b's old files clear a's gaps.
        network = call("GET", "/network")
        network["connections"].append({"id": "elsewhere"})
        network["devices"].append({**network["devices"][1], "id": "c"})
        check_only_devices_are_blamed()
        network["devices"][1]["connection"] = "elsewhere"
        call("PUT", "/network", network, expect=204)
        call("PUT", FILES["a"][0].replace("/a/", "/c/"), b"counters", expect=201)
        check_only_devices_are_blamed()


def check_only_devices_are_blamed():
    """Leaves out a's last gap, which is only late for the first few minutes."""
    window = f"from=1970-01-01T00:00:00Z&to={FILES['a'][-2].split('/')[-1]}"
    pages = (call("GET", f"/incidents?{window}&limit=1000&offset={it}") for it in range(0, 16_000, 1000))
    suspects = [it["suspect"] for page in pages for it in page["incidents"]]
    assert all("device" in it for it in suspects) and suspects.count({"device": "a"}) == 14_998


keys = timed("the old data", write_old_data)
shutil.copytree("data", "untouched")
check_new_release(keys)

shutil.rmtree("data")
os.rename("untouched", "data")
failed = begin_start(release("2c6129b"))
assert b"a change can write at most" in timed("a start that fails", failed.communicate)[1]
for seconds in [2, 5, 10]:
    killed = begin_start(PROGRAM)
    time.sleep(seconds)
    killed.kill()
    killed.wait()
check_new_release(keys)
