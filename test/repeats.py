#!/usr/bin/env python3
"""Runs the built server with repeats of the largest file, and of one that's being downloaded."""
import glob
import os
import sys
import time

sys.dont_write_bytecode = True
from harness import TOKEN, Server, call, connect, file_path, in_parallel, issue_key, supply_fleet, timed


def stored_copies():
    return glob.glob("data/blobs/[0-9a-f]*")


def wait_for_copies(count):
    deadline = time.monotonic() + 60
    while len(stored_copies()) != count:
        assert time.monotonic() < deadline, stored_copies()
        time.sleep(0.1)


def check_largest_file():
    path, content = file_path("d0", 1), os.urandom(64 << 20)
    receipt = call("PUT", path, content, expect=201)
    os.truncate(stored_copies()[0], 1 << 20)
    call("GET", path, expect=503)
    assert timed("putting it right", lambda: call("PUT", path, content)) == receipt
    wait_for_copies(1)

    # The copy that this download has begun on is deleted before it goes on.
    connection = connect()
    connection.request("GET", path, headers={"authorization": f"Bearer {TOKEN}"})
    download = connection.getresponse()
    beginning = download.read(1000)
    assert call("PUT", path, content) == receipt
    wait_for_copies(1)
    assert beginning + download.read() == content


def check_repeats_among_downloads():
    path, key = file_path("d1", 1), issue_key("d1")
    receipt = call("PUT", path, b"counters", key, expect=201)

    def repeat_or_download(number):
        if number % 4 == 0:
            assert call("PUT", path, b"counters", key) == receipt
        else:
            assert call("GET", path, token=key) == b"counters"

    timed("1,000 repeats", lambda: in_parallel(repeat_or_download, range(4000), threads=32))
    wait_for_copies(2)


with Server():
    supply_fleet()
    check_largest_file()
    check_repeats_among_downloads()
