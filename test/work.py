"""Leads a station through a whole job, with either form of ACK."""
from shop import CUT, FLIP, Station, write_job


def plain_ack(station, beam, step, reply_to_next):
    station.expect(f"ACK {beam} {step}", f"OK {beam} done={step} ")
    station.expect(f"NEXT {beam}", reply_to_next)


def ack_with_next(station, beam, step, reply_to_next):
    station.expect(f"ACK {beam} {step} next", reply_to_next)


def work_through(name, beam, steps, acknowledge):
    """The job is pairs of a datum flip and a cut, and its last flip is corrected once it's made."""
    operations = [FLIP, CUT] * (steps // 2)
    write_job(beam, operations)
    station = Station(name)
    station.expect(f"OPEN {beam}", f"OPENED {beam} done=0 total={steps}\n")
    station.expect(f"NEXT {beam}", released(beam, 1))
    for flip in range(1, steps, 2):
        cut = flip + 1
        is_last = cut == steps
        acknowledge(station, beam, flip, f"REFUSED {beam} unmeasured ticket={flip} ")
        station.expect(f"MEASURE {beam} {flip} 999999.49950000000000000001", f"CONFIRMED {beam}\n")
        if is_last:
            correct_last_flip(station, beam, operations)
        station.expect(f"NEXT {beam}", released(beam, cut))
        acknowledge(station, beam, cut, f"FINISHED {beam}\n" if is_last else released(beam, cut + 1))


def released(beam, step):
    return f"STEP {beam} ticket={step} step={step} "


def correct_last_flip(station, beam, operations):
    flip = len(operations) - 1
    revised = f"REVISED {beam} done={flip} total={len(operations)}"
    write_job(beam, operations[:-2] + [{**FLIP, "tolerance_mm": 1}, CUT])
    station.expect(f"NEXT {beam}", f"REFUSED {beam} job-changed ")
    station.expect(f"REVISE {beam}", f"{revised} changed={flip} : ")
    station.expect(f"REVISE {beam}", f"{revised} changed=none\n")
    station.expect(f"NEXT {beam}", f"REFUSED {beam} unmeasured ticket={flip} ")
    station.expect(f"MEASURE {beam} {flip} 999999", f"CONFIRMED {beam}\n")
