"""What the scripts share: the built server, its stations and its job files."""
import json
import os
import socket
import subprocess

PORT = int(os.environ["PORT"])
STATIONS = [f"saw-{n}" for n in range(50)]


def token(station):
    return f"the-secret-token-of-{station}"


def start_server(before_start=None):
    server = subprocess.Popen(
        [os.environ["PROGRAM"], "--listen", f"127.0.0.1:{PORT}", "--jobs", "jobs"],
        env={**os.environ, "STATIONS": ",".join(f"{name}:{token(name)}" for name in STATIONS)},
        stdout=subprocess.PIPE,
        preexec_fn=before_start,
    )
    assert server.stdout.readline().startswith(b"listening"), "the server didn't start"
    return server


class Station:
    def __init__(self, name):
        self.stream = socket.create_connection(("127.0.0.1", PORT), timeout=60).makefile("rw")
        self.expect(f"HELLO {name} {token(name)}", f"WELCOME {name}")

    def expect(self, request, start_of_reply):
        print(request, file=self.stream, flush=True)
        reply = self.stream.readline()
        assert reply.startswith(start_of_reply), f"{request} got {reply!r}"


def write_job(beam, steps, last_tolerance=0.5, has_one_flip=False):
    """Odd steps, or just the first, are datum flips, and the rest are cuts, all as long as allowed."""
    common = {"datum": "d" * 64, "instruction": "i" * 200}
    flip = {"op": "datum_flip", "expect_mm": 1000000, "tolerance_mm": 0.5, **common}
    cut = {"op": "cut", "at_mm": -1000000, **common}
    operations = [flip, cut] * (steps // 2)
    operations[-2] = {**flip, "tolerance_mm": last_tolerance}
    if has_one_flip:
        operations = [flip] + [cut] * (steps - 1)
    text = json.dumps({"datum": "start", "operations": operations})
    text = text.replace("1000000", "1000000.00049999999999999999")
    with open(f"jobs/{beam}.json", "w") as file:
        file.write(text.ljust(1 << 20))
