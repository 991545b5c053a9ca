#!/usr/bin/env python3
"""Works through the largest job by ACK with next."""
from shop import LONGEST_NAME as BEAM, running_server
from work import ack_with_next, work_through

with running_server():
    work_through("saw-0", BEAM, 1000, ack_with_next)
