#!/usr/bin/env python3
"""Kills the server while a step is outstanding, which the next station is then asked about."""
from shop import CUT, FLIP, Station, running_server, write_job

with running_server():
    write_job("post", [FLIP, CUT])
    station = Station("saw-1")
    station.expect("OPEN post", "OPENED post")
    station.expect("NEXT post", "STEP post ticket=1 ")

with running_server():
    station = Station("saw-2")
    station.expect("OPEN post", "ASK post dropped=saw-1 ticket=1 ")
    station.expect("REPORT post 1 done", "OK post done=1 ")
    station.expect("NEXT post", "REFUSED post unmeasured ")
