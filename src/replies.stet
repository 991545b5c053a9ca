// Words the lines that the server sends about a beam. Each has a keyword, the beam's name and some
// `key=value` fields for the station, and may end with " : " and words for its operator.
import ./beam { Beam, Refusal, Step }
import ./job
import ./name { Name }

pub fn opened(name: Name, beam: Beam) -> Text { "OPENED {name} {progress(beam)}" }

pub fn recorded(name: Name, beam: Beam) -> Text { "OK {name} {progress(beam)}" }

pub fn finished(name: Name) -> Text { "FINISHED {name}" }

pub fn released(name: Name, step: Step) -> Text { "STEP {name} {describe_step(step)}" }

pub fn refused(name: Name, refusal: Refusal) -> Text {
  reason = match refusal {
    :not_open => "not-open : send OPEN first"
    :busy(station) => "busy station={station} : another station has this beam open"
    :outstanding(step) => "outstanding {identify(step)} : that operation isn't acknowledged yet"
    :already_done => "already-done : that ticket's operation was already recorded as done"
    :stale_ticket => "stale-ticket : that ticket isn't outstanding"
  }

  "REFUSED {name} {reason}"
}

pub fn no_job(name: Name) -> Text { "REFUSED {name} no-job : the shop has no {name}.json" }

pub fn bad_job(name: Name, problem: Str) -> Text { "REFUSED {name} bad-job : {problem}" }

fn progress(beam: Beam) -> Text { "done={beam.done.size} total={beam.job.operations.size}" }

fn identify(step: Step) -> Text { "ticket={step.ticket} step={step.number}" }

fn describe_step(step: Step) -> Text {
  operation = match step.operation {
    :cut(cut) => "op=cut datum={cut.datum} at={millimeters(cut.at_mm)} : {cut.instruction}"
    :flip(flip) => "op=flip : {flip.instruction}"
  }

  "{identify(step)} {operation}"
}

fn millimeters(length: job.Millimeters) -> Text { length.text().without_trailing_zeros() }
