#!/usr/bin/env python3
"""Measures the memory that the built server takes for each thing, against README.md's figures.

It's too slow for the gate. Run `stet build`, and then run it by hand.
"""
import os
import re
import shutil
import sys
import time

sys.dont_write_bytecode = True
sys.path.append(os.path.join(os.path.dirname(os.path.abspath(__file__)), "..", "test"))
from harness import (
    DAY, NOW, PROJECT, TOKEN, Server, call, chain, device, file_path, in_parallel, issue_key,
    set_up_by_hand, supply, timestamp,
)

DEVICES, FILES = 200, 500
os.environ.update(STET_MEMORY="1G", STET_VERBOSE="1")


def documented(pattern):
    return int(re.search(pattern, open(f"{PROJECT}/README.md").read())[1].replace(",", ""))


def bytes_in_use():
    """What the server reports just after it's ready. Its MB are of 2 ** 20 bytes."""
    for _ in range(100):
        if found := re.search(r"now use (\d+) MB", open("server.log").read()):
            return int(found[1]) << 20
        time.sleep(0.1)
    raise AssertionError("the log doesn't say")


def growth(add_lot, id_length, levels=1):
    """Returns the growth between a restart after one lot, and a restart after another."""
    ids = [f"{i}".ljust(id_length, "x") for i in range(DEVICES)]
    devices = [device(id, ids[levels - 1], 30 * DAY) for id in ids]
    shutil.rmtree("data", ignore_errors=True)
    sizes = []
    with Server() as server:
        supply(chain(ids[:levels]), devices)
        keys = {id: issue_key(id) for id in ids}
        for lot in range(2):
            add_lot(keys, lot)
            server.stop()
            os.remove("server.log")
            server.start()
            sizes.append(bytes_in_use())
    return sizes[1] - sizes[0]


def send_files(keys, lot, count=FILES, step=1):
    def send(id):
        for number in range(lot * count, (lot + 1) * count):
            call("PUT", file_path(id, (2 * count - number) * step), b"counters", keys[id], expect=201)

    in_parallel(send, keys)


def fetch_every_other(keys, lot):
    """Each file leaves a gap, and is a run of its own among those that an operator sent."""
    send_files(dict.fromkeys(keys, TOKEN), lot, step=2)


def send_every_other_from_one(keys, lot):
    """Each file leaves a gap, and a row for each connection."""
    send_files(dict([min(keys.items())]), lot, count=5000, step=2)


def record_work(keys, lot):
    start, end = timestamp(NOW), timestamp(NOW + 60)
    for number in range(2000):
        id = f"{lot}-{number}".ljust(200, "w")
        call("PUT", f"/work/{id}", {"start": start, "end": end, "devices": list(keys)}, expect=201)


def check(label, each, most):
    print(f"{label}: {each:.0f} bytes, of at most {most}", flush=True)
    return each <= most


per_file = documented(r"each takes up to about ([\d,]+) bytes of memory")
per_row = documented(r"A row takes up to about ([\d,]+) bytes")
per_name = documented(r"up to about ([\d,]+) bytes for each device that it names")
count = DEVICES * FILES
with set_up_by_hand():
    fits = [
        check("a device in work", growth(record_work, 200) / (2000 * DEVICES), per_name),
        check("a connection's row", growth(send_every_other_from_one, 200, levels=100) / 500_000, per_row),
        check("a file and two rows", growth(fetch_every_other, 200) / count, per_file + 2 * per_row),
        # The longest ids, a usual length, and the shortest that tell 200 devices apart.
        *(check(f"a file, with ids of {it}", growth(send_files, it) / count, per_file) for it in [200, 54, 3]),
    ]
assert all(fits)
