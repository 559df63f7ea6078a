#!/usr/bin/env python3
"""Measures the memory that the built server takes for each file, against README.md's figure."""
import os
import re
import shutil
import sys
from concurrent.futures import ThreadPoolExecutor

sys.dont_write_bytecode = True
from harness import PROJECT
from fleet import call, file_path, start_server

DEVICES, FILES = 200, 500
os.environ.update(STET_MEMORY="1G", STET_VERBOSE="1")


def documented(pattern):
    return int(re.search(pattern, open(f"{PROJECT}/README.md").read())[1].replace(",", ""))


def bytes_in_use():
    """What the server reported as it last started. Its MB are of 2 ** 20 bytes."""
    return int(re.findall(r"now use (\d+) MB", open("server.log").read())[-1]) << 20


def measure(id_length):
    """Returns the growth for each file, between a restart after one lot and one after another."""
    ids = [f"{i}".rjust(id_length, "x") for i in range(DEVICES)]
    devices = [{"id": id, "connection": "core", "retention_seconds": 30 * 86400} for id in ids]
    shutil.rmtree("data", ignore_errors=True)
    server, sizes = start_server(), []
    try:
        call("PUT", "/network", {"connections": [{"id": "core"}], "devices": devices}, expect=204)
        keys = {id: call("POST", f"/devices/{id}/key", expect=201)["key"] for id in ids}

        def send(id):
            for number in range(lot * FILES, (lot + 1) * FILES):
                call("PUT", file_path(id, 2 * FILES - number), b"counters", keys[id], expect=201)

        for lot in range(2):
            with ThreadPoolExecutor(16) as pool:
                list(pool.map(send, ids))
            server.terminate()
            server.wait()
            server = start_server()
            sizes.append(bytes_in_use())
    finally:
        server.kill()
        server.wait()
    return (sizes[1] - sizes[0]) / (DEVICES * FILES)


most = documented(r"each takes up to about ([\d,]+) bytes of memory")
for id_length in [200, 54]:
    each = measure(id_length)
    print(f"ids of {id_length} characters: {each:.0f} bytes a file", flush=True)
    assert each <= most
