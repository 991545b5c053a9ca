// What README.md says that a station is told, worked out from a beam's record. Only claims use
// this. It's kept apart from replies.stet, so that one slip can't change both.
import ./beam { Beam }
import ./job { DatumFlip, Operation }
import ./name { Name }
import ./replies { millimeters }

// The answer to OPEN.
pub spec fn opened_line(name: Name, beam: Beam) -> [u8] {
  if beam.phase is :in_doubt(dropped) { return "ASK {name} dropped={dropped} " + latest_step(beam) }
  fields = "OPENED {name} done={beam.done.size} total={beam.job.operations.size}"
  if beam.phase is not :spoiled { return fields }
  fields + " spoiled=yes : this beam was reported spoiled, so don't cut it"
}

// The answer to NEXT.
pub spec fn next_line(name: Name, beam: Beam) -> [u8] {
  if beam.done.size == beam.job.operations.size { return "FINISHED {name}" }
  "STEP {name} " + latest_step(beam)
}

// The answer to a REVISE that turned `was` into `now`.
pub spec fn revised_line(name: Name, was: Beam, now: Beam) -> [u8] {
  fields = "REVISED {name} done={now.done.size} total={now.job.operations.size}"
  step = was.job.first_difference(now.job) else return fields + " changed=none"
  if now.done == was.done { return fields + " changed={step}" }
  fields + " changed={step} : the flip at step {now.done.size} has changed, so measure again"
}

// The answer to ACK or REPORT.
pub spec fn ok_line(name: Name, beam: Beam) -> [u8] {
  "OK {name} done={beam.done.size} total={beam.job.operations.size}"
}

// The answer to a MEASURE with a valid reading.
pub spec fn measured_line(name: Name, beam: Beam) -> [u8] {
  if beam.is_all_cleared() { return "CONFIRMED {name}" }
  held = "HELD {name} " + what_is_missing(beam)
  if beam.phase is :idle | :spoiled { return held }
  held + ", so stop work on step {beam.done.size + 1}"
}

// The answer to a MEASURE whose mistyped reading has left its flip unmeasured.
pub spec fn mistyped_line() -> [u8] {
  "ERROR bad-arguments : that isn't a valid reading, and the flip now has none, so measure again"
}

// What the last datum flip that's done still needs.
pub spec fn what_is_missing(beam: Beam) -> [u8] {
  step = beam.flip_step()
  done = beam.done.get(step - 1) else return []
  some(:datum_flip(flip)) = beam.job.operations.get(step - 1) else return []
  fields = "ticket={done.ticket} step={step} " + target(flip)
  words = " : the flip at step {step} needs a measurement within "
    + "{millimeters(flip.tolerance_mm)} mm of {millimeters(flip.expect_mm)}"

  reading = done.reading else return "unmeasured " + fields + words
  "out-of-tolerance " + fields + " measured={millimeters(reading)}" + words
}

spec fn latest_step(beam: Beam) -> [u8] {
  operation = beam.job.operations.get(beam.done.size) else return []
  "ticket={beam.last_ticket} step={beam.done.size + 1} "
    + (if beam.is_next_begun { "begun=yes " } else { "" })
    + described(operation)
}

spec fn described(operation: Operation) -> [u8] {
  match operation {
    :cut(cut) => "op=cut datum={cut.datum} at={millimeters(cut.at_mm)} : {cut.instruction}"
    :flip(flip) => "op=flip : {flip.instruction}"
    :datum_flip(flip) => "op=datum_flip " + target(flip) + " : {flip.instruction}"
  }
}

spec fn target(flip: DatumFlip) -> [u8] {
  "datum={flip.datum} expect={millimeters(flip.expect_mm)}"
    + " tolerance={millimeters(flip.tolerance_mm)}"
}
