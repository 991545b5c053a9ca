// Words the lines that the server sends about a beam. Each has a keyword, the beam's name and some
// `key=value` fields for the station, and may end with " : " and words for its operator.
import ./beam { Beam, MadeFlip, Refusal, Revision, Step }
import ./job { DatumFlip, Millimeters }
import ./name { Name }
import ./wording

// The answer to a malformed line that changes nothing.
pub const bad_arguments = "ERROR bad-arguments : an argument is missing, extra or malformed"

// The answer to a mistyped reading that has left its flip unmeasured.
pub const reading_discarded =
  "ERROR bad-arguments : that isn't a valid reading, and the flip now has none, so measure again"

pub fn opened(name: Name, beam: Beam) -> Text {
  if beam.phase is :in_doubt(station) and beam.unsettled_step() is some(step) {
    return "ASK {name} dropped={station} {describe_step(step)}"
  }

  line = "OPENED {name} {progress(beam)}"
  if beam.phase is not :spoiled { return line }
  "{line} spoiled=yes : this beam was reported spoiled, so don't cut it"
}

pub fn closed(name: Name) -> Text { "CLOSED {name}" }

pub fn recorded(name: Name, beam: Beam) -> Text { "OK {name} {progress(beam)}" }

pub fn measured(name: Name, beam: Beam) -> Text {
  claim result.bytes == wording.measured_line(name, beam)

  made = beam.unconfirmed_flip() else return "CONFIRMED {name}"
  line = "HELD {name} {describe_missing(made)}"
  step = beam.unsettled_step() else return line
  "{line}, so stop work on step {step.number}"
}

pub fn finished(name: Name) -> Text { "FINISHED {name}" }

pub fn released(name: Name, step: Step) -> Text { "STEP {name} {describe_step(step)}" }

pub fn revised(name: Name, beam: Beam, revision: Revision) -> Text {
  step = revision.changed else return "REVISED {name} {progress(beam)} changed=none"
  line = "REVISED {name} {progress(beam)} changed={step}"
  if revision.discarded is none { return line }
  "{line} : the flip at step {step} has changed, so measure again"
}

pub fn refused(name: Name, refusal: Refusal) -> Text {
  claim result.starts_with("REFUSED {name} ")
  claim if refusal is :busy(station) {
    result.starts_with("REFUSED {name} busy station={station} ")
  }

  // A beam that's held by a flip is refused with what's missing.
  claim every beam: Beam {
    if refusal is :unconfirmed(made) and beam.is_last_flip(made) {
      result.bytes == "REFUSED {name} " + wording.what_is_missing(beam)
    }
  }

  reason = match refusal {
    :not_open => "not-open : send OPEN first"
    :busy(station) => "busy station={station} : another station has this beam open"
    :no_job => "no-job : the shop has no {name}.json"
    :bad_job(problem) => "bad-job : {problem}"
    :job_corrected => "job-changed : the job file has changed, so OPEN again to take the correction"
    :job_changed => "job-changed : the job file has changed since work on this beam began, "
      + "so put it back or REVISE the beam"
    :outstanding(step) => "outstanding {identify(step)} : that operation isn't acknowledged yet"
    :in_doubt(step) => "in-doubt {identify(step)} : REPORT what happened to that operation"
    :unreported(step) =>
      "in-doubt {identify(step)} : OPEN the beam, and REPORT what happened to that operation"
    :rewrites_work(step) => "rewrites-work step={step} : the job file changes work already begun"
    :spoiled => "spoiled : this beam was reported spoiled"
    :unconfirmed(made) => describe_missing(made)
    :wrong_flip => "wrong-flip : that ticket isn't a datum flip that was just made"
    :already_done => "already-done : that ticket's operation was already recorded as done"
    :stale_ticket => "stale-ticket : that ticket isn't outstanding"
  }

  "REFUSED {name} {reason}"
}

fn progress(beam: Beam) -> Text { "done={beam.done.size} total={beam.job.operations.size}" }

fn identify(step: Step) -> Text { "ticket={step.ticket} step={step.number}" }

fn describe_step(step: Step) -> Text {
  operation = match step.operation {
    :cut(cut) => "op=cut datum={cut.datum} at={millimeters(cut.at_mm)} : {cut.instruction}"
    :flip(flip) => "op=flip : {flip.instruction}"
    :datum_flip(flip) => "op=datum_flip {describe_target(flip)} : {flip.instruction}"
  }

  "{identify(step)} {if step.is_begun { "begun=yes " } else { "" }}{operation}"
}

fn describe_missing(made: MadeFlip) -> Text {
  flip = made.flip
  fields = "ticket={made.ticket} step={made.number} {describe_target(flip)}"
  needed = "the flip at step {made.number} needs a measurement within "
    + "{millimeters(flip.tolerance_mm)} mm of {millimeters(flip.expect_mm)}"

  reading = made.reading else return "unmeasured {fields} : {needed}"
  "out-of-tolerance {fields} measured={millimeters(reading)} : {needed}"
}

fn describe_target(flip: DatumFlip) -> Text {
  tolerance = millimeters(flip.tolerance_mm)
  "datum={flip.datum} expect={millimeters(flip.expect_mm)} tolerance={tolerance}"
}

// The claims about replies share this with the code, so only its tests would notice a slip in it.
pub fn millimeters(length: Millimeters) -> Text { length.text().without_trailing_zeros() }
