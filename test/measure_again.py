#!/usr/bin/env python3
"""Measures a flip again from the far end of the largest job, then spoils the beam."""
from shop import CUT, FLIP, LONGEST_NAME as BEAM, Station, running_server, write_job

with running_server():
    write_job(BEAM, [FLIP] + [CUT] * 999)
    station = Station("saw-1")
    station.expect(f"OPEN {BEAM}", f"OPENED {BEAM} done=0 total=1000\n")
    station.expect(f"NEXT {BEAM}", f"STEP {BEAM} ticket=1 step=1 op=datum_flip ")
    for step in range(2, 1001):
        station.expect(f"ACK {BEAM} {step - 1} next", f"REFUSED {BEAM} unmeasured ticket=1 ")
        station.expect(f"MEASURE {BEAM} 1 1000000", f"CONFIRMED {BEAM}\n")
        station.expect(f"NEXT {BEAM}", f"STEP {BEAM} ticket={step} step={step} op=cut ")
        station.expect(f"MEASURE {BEAM} 1 ".ljust(1023, "9"), "ERROR bad-arguments : that isn't ")

    station.expect(f"MEASURE {BEAM} 1 0", f"HELD {BEAM} out-of-tolerance ticket=1 ")
    station.expect(f"ACK {BEAM} 1000 next", f"REFUSED {BEAM} out-of-tolerance ticket=1 ")
    station.expect(f"REPORT {BEAM} 500 spoiled", f"OK {BEAM} done=1000 total=1000\n")

with running_server():
    station = Station("saw-2")
    station.expect(f"OPEN {BEAM}", f"OPENED {BEAM} done=1000 total=1000 spoiled=yes : ")
    station.expect(f"NEXT {BEAM}", f"REFUSED {BEAM} spoiled ")
