"""For the scripts that are too slow for the gate. Run `stet build`, and then one of them by hand."""
import os
import socket
import sys
import tempfile

PROJECT = os.path.dirname(os.path.dirname(os.path.abspath(__file__)))
PROGRAM = os.environ.setdefault("PROGRAM", f"{PROJECT}/tmp/main")

with socket.create_server(("127.0.0.1", 0)) as free:
    os.environ["PORT"] = str(free.getsockname()[1])

sys.path.append(f"{PROJECT}/test")
folder = tempfile.TemporaryDirectory()
os.chdir(folder.name)
