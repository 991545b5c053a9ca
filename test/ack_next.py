#!/usr/bin/env python3
"""Runs ACK with next on real sockets, through the largest job and in a busy shop."""
from concurrent.futures import ThreadPoolExecutor

from shop import CUT, FLIP, STATIONS, Station, running_server, write_job


def work_through(name, beam, steps):
    write_job(beam, [FLIP, CUT] * (steps // 2))
    station = Station(name)
    station.expect(f"OPEN {beam}", f"OPENED {beam} done=0 total={steps}\n")
    station.expect(f"NEXT {beam}", f"STEP {beam} ticket=1 step=1 ")
    for flip in range(1, steps, 2):
        cut = flip + 1
        station.expect(f"ACK {beam} {flip} next", f"REFUSED {beam} unmeasured ticket={flip} ")
        station.expect(f"MEASURE {beam} {flip} 1000000", f"CONFIRMED {beam}\n")
        station.expect(f"NEXT {beam}", f"STEP {beam} ticket={cut} step={cut} ")
        if cut < steps:
            station.expect(f"ACK {beam} {cut} next", f"STEP {beam} ticket={cut + 1} step={cut + 1} ")
    station.expect(f"ACK {beam} {steps} next", f"FINISHED {beam}\n")


with running_server():
    work_through("saw-0", "b" * 64, 1000)
    with ThreadPoolExecutor(len(STATIONS)) as pool:
        list(pool.map(lambda name: work_through(name, f"beam-of-{name}", 4), STATIONS))
