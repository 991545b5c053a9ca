// Refuses a request before its command runs, from the state that's already saved. That spares the
// station a wait for a jobs folder that hangs, and still works while a failing disk lets no command
// run. There's a check for each command, and passing it allows nothing: the command checks again.
import ./beam { Beam, Refusal }
import ./commands { is_about_file, is_free, job_in }
import ./jobs_folder { Lookup }
import ./name { Name }
import ./presence { Present }
import ./protocol { Action }
import ./session { Session }
import ./state { State }

// Refuses an OPEN that has neither a job nor a question about a drop.
pub fn open(state: State, session: Session, name: Name, file: Lookup) fails Refusal {
  has_question = state.beams.get(name) is some(beam)
    and beam.has_question(session, is_holder_present(state, beam))
  if not has_question { _ = job_in(file) }
}

// Refuses a NEXT that's out of turn, which it is whatever the job file holds.
pub fn next(state: State, session: Session, name: Name) fails Refusal {
  spec row = state.beams.row(name)
  claim succeeds == (is_free(state, session, name) and row is some(was) and was.is_all_cleared())
  claim if fails refusal { not is_about_file(refusal) }
  claim if fails refusal and state.is_live(session) and row is some(was) {
    was.explains(refusal, session)
  }

  // When a flip is all that's in the way, the refusal is about that flip.
  claim if fails refusal and is_free(state, session, name) { refusal is :unconfirmed(_) }

  state.check_connected(session)  // It may have been replaced while its ACK was being saved.
  beam = state.beams.get(name) else fail Refusal.not_open
  beam.check_ready(session)
}

// Refuses a REVISE that's out of turn, which it is whatever the job file holds.
pub fn revise(state: State, session: Session, name: Name) fails Refusal {
  beam = state.beams.get(name) else fail Refusal.not_open
  beam.check_revisable(session, is_holder_present(state, beam))
}

// Refuses a mistyped reading that would change nothing, so that it's answered without the disk, as
// any other malformed line is.
pub fn work(state: State, session: Session, name: Name, action: Action) fails Refusal {
  :mistyped_reading(ticket) = action else return
  beam = state.beams.get(name) else fail Refusal.not_open
  _ = beam.flip_to_measure(session, ticket)
}

// The store hears of a drop only on the way to a command, so these checks ask the roster as well.
fn is_holder_present(state: State, beam: Beam) -> Bool {
  has_dropped = beam.holder is some(holder) and not Present.has(holder)
  state.is_holder_connected(beam) and not has_dropped
}
