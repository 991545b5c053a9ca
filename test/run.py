#!/usr/bin/env python3
"""Runs the built server on real sockets: the largest job, a busy shop, a kill mid-cut and a flood."""
import resource
import select
import socket
from concurrent.futures import ThreadPoolExecutor

from shop import CUT, FLIP, PORT, STATIONS, Station, running_server, write_job


def correct_last_flip(station, beam, steps):
    flip = steps - 1
    write_job(beam, [FLIP, CUT] * (steps // 2 - 1) + [{**FLIP, "tolerance_mm": 1}, CUT])
    station.expect(f"NEXT {beam}", f"REFUSED {beam} job-changed ")
    station.expect(f"REVISE {beam}", f"REVISED {beam} done={flip} total={steps} changed={flip} : ")
    station.expect(f"REVISE {beam}", f"REVISED {beam} done={flip} total={steps} changed=none\n")
    station.expect(f"NEXT {beam}", f"REFUSED {beam} unmeasured ticket={flip} ")
    station.expect(f"MEASURE {beam} {flip} 999999", f"CONFIRMED {beam}\n")


def work_through(name, beam, steps):
    write_job(beam, [FLIP, CUT] * (steps // 2))
    station = Station(name)
    station.expect(f"OPEN {beam}", f"OPENED {beam} done=0 total={steps}\n")
    for step in range(1, steps + 1):
        if step == steps:
            correct_last_flip(station, beam, steps)
        station.expect(f"NEXT {beam}", f"STEP {beam} ticket={step} step={step} ")
        station.expect(f"ACK {beam} {step}", f"OK {beam} done={step} ")
        if step % 2 == 1:
            station.expect(f"NEXT {beam}", f"REFUSED {beam} unmeasured ticket={step} ")
            station.expect(f"MEASURE {beam} {step} 999999.49950000000000000001", f"CONFIRMED {beam}\n")
    station.expect(f"NEXT {beam}", f"FINISHED {beam}\n")


def allow_few_connections():
    resource.setrlimit(resource.RLIMIT_NOFILE, (200, 200))


def work_during_flood():
    """Clients that never sign in fill the server, and they're the ones that have to leave."""
    write_job("sill", [FLIP, CUT])
    station = Station("saw-1")
    station.expect("OPEN sill", "OPENED sill ")
    station.expect("NEXT sill", "STEP sill ticket=1 ")

    flood = [socket.create_connection(("127.0.0.1", PORT), timeout=60) for _ in range(200)]
    turned_away, _, _ = select.select(flood, [], [], 60)
    assert turned_away, "the server never filled up"
    assert turned_away[0].makefile().readline().startswith("BYE full ")

    Station("saw-2").expect("OPEN sill", "REFUSED sill busy station=saw-1 ")
    station.expect("ACK sill 1", "OK sill done=1 ")
    for client in flood:
        client.close()


with running_server():
    work_through("saw-0", "b" * 64, 1000)
    with ThreadPoolExecutor(len(STATIONS)) as pool:
        list(pool.map(lambda name: work_through(name, f"beam-of-{name}", 10), STATIONS))

    write_job("post", [FLIP, CUT])
    station = Station("saw-1")
    station.expect("OPEN post", "OPENED post")
    station.expect("NEXT post", "STEP post ticket=1 ")

with running_server() as server:
    station = Station("saw-2")
    station.expect("OPEN post", "ASK post dropped=saw-1 ticket=1 ")
    station.expect("REPORT post 1 done", "OK post done=1 ")
    station.expect("NEXT post", "REFUSED post unmeasured ")
    station.expect(f"OPEN {'b' * 64}", f"OPENED {'b' * 64} done=1000 total=1000\n")

    server.terminate()
    assert server.wait(10) == 0, "the server didn't stop cleanly"

with running_server(allow_few_connections):
    work_during_flood()
