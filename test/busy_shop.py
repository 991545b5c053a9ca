#!/usr/bin/env python3
"""Has fifty stations work at once, with each form of ACK."""
from concurrent.futures import ThreadPoolExecutor

from shop import STATIONS, running_server
from work import ack_with_next, plain_ack, work_through


def work_at_once(kind_of_beam, steps, acknowledge):
    def work(name):
        work_through(name, f"{kind_of_beam}-of-{name}", steps, acknowledge)

    with ThreadPoolExecutor(len(STATIONS)) as pool:
        list(pool.map(work, STATIONS))


with running_server():
    work_at_once("post", 10, plain_ack)
    work_at_once("brace", 4, ack_with_next)
