"""What the scripts in test/ and slow/ share. Importing it starts nothing.

`stet test --scripts` runs each script in an empty folder, and sets PROGRAM and PORT for it. A script
that's run by hand gets the same from `set_up_by_hand`.
"""
import contextlib
import http.client
import json
import os
import resource
import socket
import subprocess
import tempfile
import threading
import time
from concurrent.futures import ThreadPoolExecutor

PROJECT = os.path.dirname(os.path.dirname(os.path.abspath(__file__)))
TOKEN = "an-operator-token-for-tests"
PERIOD, HOUR, DAY = 900, 3600, 86400
NOW = int(time.time())

local = threading.local()  # each thread's connection to the server


@contextlib.contextmanager
def set_up_by_hand():
    """Works in a temporary folder and on a free port, with the program that `stet build` made."""
    os.environ.setdefault("PROGRAM", f"{PROJECT}/tmp/main")
    with socket.create_server(("127.0.0.1", 0)) as free:
        os.environ["PORT"] = str(free.getsockname()[1])
    with tempfile.TemporaryDirectory() as folder:
        os.chdir(folder)
        yield


def launch(program=None, **options):
    """Starts the program on the folder data/, and doesn't wait for it. The options are Popen's."""
    settings = {**os.environ, "OPERATOR_TOKENS": f"olga:{TOKEN}", "DATA": "data"}
    return subprocess.Popen([program or os.environ["PROGRAM"]], env=settings, **options)


class Server:
    """Serves for the length of a `with` block, and is killed at its end if it's still running."""

    def __init__(self, program=None):
        self.program = program

    def __enter__(self):
        timed("start", self.start)
        return self

    def __exit__(self, *failure):
        self.kill()

    def start(self, max_open_files=None):
        """Returns once it's ready."""

        def limit_open_files():
            if max_open_files:
                resource.setrlimit(resource.RLIMIT_NOFILE, (max_open_files, max_open_files))

        reconnect()
        with open("server.log", "a") as log:
            self.process = launch(self.program, stdout=subprocess.PIPE, stderr=log, preexec_fn=limit_open_files)
        assert b"ready" in self.process.stdout.readline(), open("server.log").read()

    def stop(self):
        """Lets it shut down cleanly."""
        self.process.terminate()
        self.process.wait()

    def kill(self):
        self.process.kill()
        self.process.wait()

    def restart(self, max_open_files=None):
        """As after a crash."""
        self.kill()
        timed("restart", lambda: self.start(max_open_files))


def address():
    return "127.0.0.1", int(os.environ["PORT"])


def connect():
    return http.client.HTTPConnection(*address(), timeout=120)


def reconnect():
    """Has this thread's next call use a new connection."""
    local.connection = None


def call(method, path, body=None, token=TOKEN, expect=200):
    """Returns the reply's JSON, or else its bytes."""
    if getattr(local, "connection", None) is None:
        local.connection = connect()
    headers = {"authorization": f"Bearer {token}"}
    if isinstance(body, dict):
        body = json.dumps(body)
        headers["content-type"] = "application/json"
    local.connection.request(method, path, body, headers)
    reply = local.connection.getresponse()
    content = reply.read()
    assert reply.status == expect, (method, path, reply.status, content[:300])
    return json.loads(content) if "json" in reply.getheader("content-type", "") else content


def supply(connections, devices):
    call("PUT", "/network", {"connections": connections, "devices": devices}, expect=204)


def issue_key(id):
    return call("POST", f"/devices/{id}/key", expect=201)["key"]


def device(id, connection, retention=DAY, **fields):
    return {"id": id, "connection": connection, "retention_seconds": retention, **fields}


def long_ids(count, filler="x"):
    """They're as long as ids may be."""
    return [f"{i}".rjust(200, filler) for i in range(count)]


def chain(ids):
    """The first connection is a root, and each of the others is under the one before it."""
    return [{"id": ids[0]}] + [{"id": id, "parent": parent} for parent, id in zip(ids, ids[1:])]


def under(parent, ids):
    return [{"id": id, "parent": parent} for id in ids]


def largest_network(filler="x"):
    """The most connections, with the longest ids, and the home of each of the most devices.

    Every home is 100 levels down. The devices have the same ids as the connections.
    """
    ids = long_ids(50_000, filler)
    return chain(ids[:99]) + under(ids[98], ids[99:]), {id: ids[max(i, 99)] for i, id in enumerate(ids)}


FLEET_SIZE = int(os.environ.get("DEVICES", 1000))  # a multiple of 200


def supply_fleet():
    """Ten devices to a site, and ten sites to a ring."""
    rings = under("core", [f"ring{i}" for i in range(FLEET_SIZE // 100)])
    sites = [{"id": f"site{i}", "parent": f"ring{i // 10}"} for i in range(FLEET_SIZE // 10)]
    devices = [device(f"d{i}", f"site{i // 10}", DAY - i) for i in range(FLEET_SIZE)]
    supply([{"id": "core"}] + rings + sites, devices)


def timestamp(second):
    return time.strftime("%Y-%m-%dT%H:%M:%SZ", time.gmtime(second))


def ago(periods):
    return timestamp(NOW - round(periods * PERIOD))


def file_path(id, periods_ago, length=PERIOD):
    """The file ends so many periods ago."""
    end = NOW - round(periods_ago * PERIOD)
    return f"/devices/{id}/files/{timestamp(end - length)}/{timestamp(end)}"


def in_parallel(work, items, threads=16):
    with ThreadPoolExecutor(threads) as pool:
        list(pool.map(work, items))


def timed(label, work):
    began = time.monotonic()
    result = work()
    print(f"{label}: {time.monotonic() - began:.2f} s", flush=True)
    return result


def best_time(path, tries):
    """The quickest of several GETs, in seconds, so that a busy machine doesn't count."""
    times = []
    for _ in range(tries):
        began = time.monotonic()
        call("GET", path)
        times.append(time.monotonic() - began)
    return min(times)
