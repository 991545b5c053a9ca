#!/usr/bin/env python3
"""Works through the largest job, which is still done after a kill and after a clean stop."""
from shop import LONGEST_NAME as BEAM, Station, running_server
from work import plain_ack, work_through

ALL_DONE = f"OPENED {BEAM} done=1000 total=1000\n"

with running_server():
    work_through("saw-0", BEAM, 1000, plain_ack)

with running_server() as server:
    station = Station("saw-2")
    station.expect(f"OPEN {BEAM}", ALL_DONE)
    server.terminate()
    assert server.wait(10) == 0, "the server didn't stop cleanly"

with running_server():
    Station("saw-2").expect(f"OPEN {BEAM}", ALL_DONE)
