#!/usr/bin/env python3
"""Measures the memory that the built server takes for each thing, against README.md's figures."""
import os
import re
import shutil
import sys
import time
from concurrent.futures import ThreadPoolExecutor

sys.dont_write_bytecode = True
from harness import PROJECT
from fleet import NOW, TOKEN, call, file_path, start_server

DEVICES, FILES = 200, 500
os.environ.update(STET_MEMORY="1G", STET_VERBOSE="1")


def documented(pattern):
    return int(re.search(pattern, open(f"{PROJECT}/README.md").read())[1].replace(",", ""))


def bytes_in_use():
    """What the server reports just after it's ready. Its MB are of 2 ** 20 bytes."""
    for _ in range(100):
        if found := re.search(r"now use (\d+) MB", open("server.log").read()):
            return int(found[1]) << 20
        time.sleep(0.1)
    raise AssertionError("the log doesn't say")


def growth(add_lot, id_length, levels=1):
    """Returns the growth between a restart after one lot, and a restart after another."""
    ids = [f"{i}".ljust(id_length, "x") for i in range(DEVICES)]
    connections = [{"id": ids[0]}] + [{"id": ids[i], "parent": ids[i - 1]} for i in range(1, levels)]
    devices = [{"id": id, "connection": ids[levels - 1], "retention_seconds": 30 * 86400} for id in ids]
    shutil.rmtree("data", ignore_errors=True)
    server, sizes = start_server(), []
    try:
        call("PUT", "/network", {"connections": connections, "devices": devices}, expect=204)
        keys = {id: call("POST", f"/devices/{id}/key", expect=201)["key"] for id in ids}
        for lot in range(2):
            add_lot(keys, lot)
            server.terminate()
            server.wait()
            os.remove("server.log")
            server = start_server()
            sizes.append(bytes_in_use())
    finally:
        server.kill()
        server.wait()
    return sizes[1] - sizes[0]


def send_files(keys, lot, count=FILES, step=1):
    def send(id):
        for number in range(lot * count, (lot + 1) * count):
            call("PUT", file_path(id, (2 * count - number) * step), b"counters", keys[id], expect=201)

    with ThreadPoolExecutor(16) as pool:
        list(pool.map(send, keys))


def send_every_other_by_hand(keys, lot):
    """Each file leaves a gap, and is a run of its own among those that an operator sent."""
    send_files(dict.fromkeys(keys, TOKEN), lot, step=2)


def send_every_other_from_one(keys, lot):
    """Each file leaves a gap, and a row for each connection."""
    send_files(dict([min(keys.items())]), lot, count=5000, step=2)


def record_work(keys, lot):
    start, end = (time.strftime("%Y-%m-%dT%H:%M:%SZ", time.gmtime(NOW + it)) for it in [0, 60])
    for number in range(2000):
        id = f"{lot}-{number}".ljust(200, "w")
        call("PUT", f"/work/{id}", {"start": start, "end": end, "devices": list(keys)}, expect=201)


def check(label, each, most):
    print(f"{label}: {each:.0f} bytes, of at most {most}", flush=True)
    return each <= most


per_file = documented(r"each takes up to about ([\d,]+) bytes of memory")
per_row = documented(r"A row takes up to about ([\d,]+) bytes")
per_name = documented(r"up to about ([\d,]+) bytes for each device that it names")
count = DEVICES * FILES
fits = [
    check("a device in work", growth(record_work, 200) / (2000 * DEVICES), per_name),
    check("a connection's row", growth(send_every_other_from_one, 200, levels=100) / 500_000, per_row),
    check("a file and two rows", growth(send_every_other_by_hand, 200) / count, per_file + 2 * per_row),
    # The longest ids, a usual length, and the shortest that tell 200 devices apart.
    *(check(f"a file, with ids of {it}", growth(send_files, it) / count, per_file) for it in [200, 54, 3]),
]
assert all(fits)
