#!/usr/bin/env python3
"""Runs the built server with a fleet of devices, and then with the largest inputs that it allows."""
import http.client
import json
import os
import resource
import socket
import subprocess
import threading
import time
from concurrent.futures import ThreadPoolExecutor

PORT = int(os.environ["PORT"])
DEVICES = int(os.environ.get("DEVICES", 1000))  # a multiple of 200
TOKEN = "an-operator-token-for-tests"
PERIOD = 900
NOW = int(time.time())

local = threading.local()


def call(method, path, body=None, token=TOKEN, expect=200):
    """Returns the reply's JSON, or else its bytes."""
    if getattr(local, "connection", None) is None:
        local.connection = http.client.HTTPConnection("127.0.0.1", PORT, timeout=120)
    headers = {"authorization": f"Bearer {token}"}
    if isinstance(body, dict):
        body = json.dumps(body)
        headers["content-type"] = "application/json"
    local.connection.request(method, path, body, headers)
    reply = local.connection.getresponse()
    content = reply.read()
    assert reply.status == expect, (method, path, reply.status, content[:300])
    return json.loads(content) if "json" in reply.getheader("content-type", "") else content


def timed(label, work):
    began = time.monotonic()
    result = work()
    print(f"{label}: {time.monotonic() - began:.2f} s", flush=True)
    return result


def start_server(max_open_files=None):
    def limit_open_files():
        if max_open_files:
            resource.setrlimit(resource.RLIMIT_NOFILE, (max_open_files, max_open_files))

    local.connection = None
    settings = {**os.environ, "OPERATOR_TOKENS": f"olga:{TOKEN}", "DATA": "data"}
    with open("server.log", "a") as log:
        server = subprocess.Popen(
            [os.environ["PROGRAM"]],
            env=settings,
            stdout=subprocess.PIPE,
            stderr=log,
            preexec_fn=limit_open_files,
        )
    assert b"ready" in server.stdout.readline(), open("server.log").read()
    return server


def file_path(device, periods_ago, length=PERIOD):
    end = NOW - round(periods_ago * PERIOD)
    times = [time.strftime("%Y-%m-%dT%H:%M:%SZ", time.gmtime(t)) for t in (end - length, end)]
    return f"/devices/{device}/files/{times[0]}/{times[1]}"


def fleet():
    """Ten devices to a site, and ten sites to a ring."""
    rings = [{"id": f"ring{i}", "parent": "core"} for i in range(DEVICES // 100)]
    sites = [{"id": f"site{i}", "parent": f"ring{i // 10}"} for i in range(DEVICES // 10)]
    devices = [
        {"id": f"d{i}", "connection": f"site{i // 10}", "retention_seconds": 86400 - i}
        for i in range(DEVICES)
    ]
    return {"connections": [{"id": "core"}] + rings + sites, "devices": devices}


def run_device(number):
    """Everything behind ring0 and site10 skips a file, and so does d199."""
    device = f"d{number}"
    key = call("POST", f"/devices/{device}/key", expect=201)["key"]
    skips = number < 110 or number == 199
    for periods_ago in [0, 4] if skips else [0, 4, 3]:
        call("PUT", file_path(device, periods_ago), device.encode() * 1000, key, expect=201)


def run_fleet():
    with ThreadPoolExecutor(16) as pool:
        list(pool.map(run_device, range(DEVICES)))


def check_fleet():
    """Looks only at the skipped period, since the statuses of later ones move with the clock."""
    start, end = file_path("", 3).split("/")[-2:]
    report = timed("incidents", lambda: call("GET", f"/incidents?from={start}&to={end}"))
    assert [(it["suspect"], it["files"]) for it in report["incidents"]] == [
        ({"connection": "ring0"}, 100),
        ({"connection": "site10"}, 10),
        ({"device": "d199"}, 1),
    ], report["incidents"][:3]

    files, query = [], ""
    while query is not None:
        page = call("GET", f"/recovery?limit=1000{query}")
        files += page["files"]
        query = page["next"] and f"&cursor={page['next']}"
    assert files == sorted(files, key=lambda it: (it["overwritten_at"], it["device"]))
    skipped = [it["device"] for it in files if it["end"] == end]
    assert skipped == [f"d{i}" for i in [199, *reversed(range(110))]], skipped
    assert call("GET", file_path("d7", 4)) == b"d7" * 1000


def check_stalled_device():
    """One device begins more uploads than the server could have open, and finishes none."""
    stalled, other = (call("POST", f"/devices/{it}/key", expect=201)["key"] for it in ["d2", "d3"])
    request = (
        f"PUT {file_path('d2', 5)} HTTP/1.1\r\nhost: 127.0.0.1\r\n"
        f"authorization: Bearer {stalled}\r\ncontent-length: 1000\r\n\r\nx"
    )
    connections = []
    for _ in range(700):
        connections.append(socket.create_connection(("127.0.0.1", PORT)))
        connections[-1].sendall(request.encode())

    time.sleep(1)  # so that the server has taken them up
    local.connection = None
    call("PUT", file_path("d3", 5), b"counters", other, expect=201)
    for connection in connections:
        connection.close()


def check_largest_file():
    content = os.urandom(64 << 20)
    timed("largest file", lambda: call("PUT", file_path("d0", 3), content, expect=201))
    assert call("GET", file_path("d0", 3)) == content

    # One more byte is refused from its headers, so the body isn't sent.
    connection = http.client.HTTPConnection("127.0.0.1", PORT, timeout=120)
    headers = {"authorization": f"Bearer {TOKEN}", "content-length": len(content) + 1}
    connection.request("PUT", file_path("d1", 3), headers=headers)
    assert connection.getresponse().status == 413
    connection.close()


def check_fetch_after_a_cut():
    """One cut silences 200 devices on 100 sites, and an operator fetches the most urgent file."""
    sites = [{"id": f"far{i}", "parent": "cut"} for i in range(100)]
    devices = [
        {"id": f"f{i}", "connection": f"far{i // 2}", "retention_seconds": 86400} for i in range(200)
    ]
    call("PUT", "/network", {"connections": [{"id": "cut"}] + sites, "devices": devices}, expect=204)
    for device in devices:
        key = call("POST", f"/devices/{device['id']}/key", expect=201)["key"]
        for periods_ago in [0, 1, 2, 4]:
            call("PUT", file_path(device["id"], periods_ago), b"counters", key, expect=201)

    def incidents():
        return [(it["suspect"], it["files"]) for it in call("GET", "/incidents")["incidents"]]

    assert incidents() == [({"connection": "cut"}, 200)]
    path = "/devices/{device}/files/{start}/{end}".format(**call("GET", "/recovery")["files"][0])
    call("PUT", path, b"counters", expect=201)
    assert incidents() == [({"connection": "cut"}, 199)]


def check_longest_file():
    """A month's file comes through a hundred levels, where a neighbor has sent every other file."""
    ids = [f"{i}".rjust(200, "z") for i in range(100)]
    connections = [{"id": ids[0]}] + [{"id": ids[i], "parent": ids[i - 1]} for i in range(1, 100)]
    names = ["flapping", "monthly"]
    devices = [{"id": it, "connection": ids[-1], "retention_seconds": 86400} for it in names]
    call("PUT", "/network", {"connections": connections, "devices": devices}, expect=204)
    flapping, monthly = (call("POST", f"/devices/{it}/key", expect=201)["key"] for it in names)
    for periods_ago in range(0, 31 * 96, 2):
        call("PUT", file_path("flapping", periods_ago), b"counters", flapping, expect=201)

    path = file_path("monthly", 0, length=31 * 86400)
    timed("longest file", lambda: call("PUT", path, b"counters", monthly, expect=201))


def check_largest_network(filler):
    """The most connections and devices, with the longest ids, and every device 100 levels down."""
    ids = [f"{i}".rjust(200, filler) for i in range(50_000)]
    connections = [{"id": ids[0]}] + [
        {"id": ids[i], "parent": ids[min(i - 1, 98)]} for i in range(1, 50_000)
    ]
    devices = [
        {"id": ids[i], "connection": ids[max(i, 99)], "retention_seconds": 315_360_000}
        for i in range(50_000)
    ]
    network = {"connections": connections, "devices": devices}
    timed("largest network", lambda: call("PUT", "/network", network, expect=204))
    assert len(timed("reading it", lambda: call("GET", "/network"))["devices"]) == 50_000

    # Two of its devices have been silent for a year.
    for device in ids[-2:]:
        call("PUT", file_path(device, 365 * 96), b"counters", expect=201)
    report = timed("its incidents", lambda: call("GET", "/incidents?from=1970-01-01T00:00:00Z"))
    assert [it["suspect"] for it in report["incidents"]] == [{"connection": ids[0]}]
    page = timed("its recovery list", lambda: call("GET", "/recovery?limit=1000"))
    assert len(page["files"]) == 1000 and page["total"] > 70_000

    # A third device's file clears all hundred levels, and those two are left on their own for it.
    key = call("POST", f"/devices/{ids[-3]}/key", expect=201)["key"]
    timed("its upload", lambda: call("PUT", file_path(ids[-3], 3), b"counters", key, expect=201))
    devices[-3]["connection"] = "elsewhere"
    connections[-3] = {"id": "elsewhere"}
    call("PUT", "/network", network, expect=204)
    start, end = file_path("", 3).split("/")[-2:]
    report = call("GET", f"/incidents?from={start}&to={end}")
    assert [it["suspect"] for it in report["incidents"]] == [{"device": id} for id in ids[-2:]]


if __name__ == "__main__":
    server = start_server()
    try:
        call("PUT", "/network", fleet(), expect=204)
        timed(f"uploads from {DEVICES} devices", run_fleet)
        server.kill()
        server.wait()
        server = timed("restart", lambda: start_server(max_open_files=2048))
        check_fleet()
        check_stalled_device()
        check_largest_file()
        check_fetch_after_a_cut()
        check_longest_file()
        check_largest_network("x")
        check_largest_network("y")  # This one replaces every row.
    finally:
        server.kill()
        server.wait()
