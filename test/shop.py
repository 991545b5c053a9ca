"""What the scripts share: the built server, its stations and its job files."""
import json
import os
import socket
import subprocess
from contextlib import contextmanager

PORT = int(os.environ["PORT"])
STATIONS = [f"saw-{n}" for n in range(50)]
LONGEST_NAME = "b" * 64

# Every field is as long as it may be.
WORDS = {"datum": "d" * 64, "instruction": "i" * 200}
FLIP = {"op": "datum_flip", "expect_mm": 1000000, "tolerance_mm": 0.5, **WORDS}
CUT = {"op": "cut", "at_mm": -1000000, **WORDS}


def token(station):
    return f"the-secret-token-of-{station}"


@contextmanager
def running_server(before_start=None):
    """Starts the server on whatever has been saved so far, and kills it when the block ends."""
    os.makedirs("jobs", exist_ok=True)
    server = subprocess.Popen(
        [os.environ["PROGRAM"], "--listen", f"127.0.0.1:{PORT}", "--jobs", "jobs"],
        env={**os.environ, "STATIONS": ",".join(f"{name}:{token(name)}" for name in STATIONS)},
        stdout=subprocess.PIPE,
        preexec_fn=before_start,
    )
    try:
        assert server.stdout.readline().startswith(b"listening"), "the server didn't start"
        yield server
    finally:
        server.kill()
        server.wait()


class Station:
    def __init__(self, name):
        self.stream = socket.create_connection(("127.0.0.1", PORT), timeout=60).makefile("rw")
        self.expect(f"HELLO {name} {token(name)}", f"WELCOME {name}")

    def expect(self, request, start_of_reply):
        print(request, file=self.stream, flush=True)
        reply = self.stream.readline()
        assert reply.startswith(start_of_reply), f"{request} got {reply!r}"


def write_job(beam, operations):
    """Writes a file of the largest size, whose lengths have to be rounded from 20 places."""
    text = json.dumps({"datum": "start", "operations": operations})
    text = text.replace("1000000", "1000000.00049999999999999999")
    with open(f"jobs/{beam}.json", "w") as file:
        file.write(text.ljust(1 << 20))
