#!/usr/bin/env python3
"""Fills the server with clients that never sign in. They're the ones that have to leave."""
import resource
import select
import socket

from shop import CUT, FLIP, PORT, Station, running_server, write_job


def allow_few_connections():
    resource.setrlimit(resource.RLIMIT_NOFILE, (200, 200))


with running_server(allow_few_connections):
    write_job("sill", [FLIP, CUT])
    station = Station("saw-1")
    station.expect("OPEN sill", "OPENED sill ")
    station.expect("NEXT sill", "STEP sill ticket=1 ")

    flood = [socket.create_connection(("127.0.0.1", PORT), timeout=60) for _ in range(200)]
    turned_away, _, _ = select.select(flood, [], [], 60)
    assert turned_away, "the server never filled up"
    assert turned_away[0].makefile().readline().startswith("BYE full ")

    Station("saw-2").expect("OPEN sill", "REFUSED sill busy station=saw-1 ")
    station.expect("ACK sill 1", "OK sill done=1 ")
    for client in flood:
        client.close()
