// The requests that change a beam. Each edits a draft of the State and returns its reply, which is
// sent only once that draft is on disk.
import ./beam { Beam, Refusal }
import ./job { Job }
import ./name { Name }
import ./protocol { Action }
import ./replies
import ./session { Session }
import ./state { State }

pub fn open(edit state: State, session: Session, name: Name, job: Job) -> Text fails Refusal {
  // The station may have signed in again since this request was read.
  if not state.is_connected(session) { fail Refusal.not_open }

  var beam = state.beams.get(name) else Beam(job)
  beam.open(session, beam.holder is some(holder) and state.is_connected(holder))
  beam.use_job(job)
  reply = replies.opened(name, beam)
  state.beams.put(name, beam)
  reply
}

pub fn work(edit state: State, session: Session, name: Name, action: Action) -> Text fails Refusal {
  if not state.is_connected(session) { fail Refusal.not_open }

  edit beam = state.beams.get_to_edit(name) else fail Refusal.not_open
  match action {
    :close => {
      beam.close(session)
      replies.closed(name)
    }
    :next => {
      step = beam.release(session) else return replies.finished(name)
      replies.released(name, step)
    }
    :acknowledge(ticket) => {
      beam.acknowledge(session, ticket)
      replies.recorded(name, beam)
    }
    :measure(ticket, reading) => {
      beam.measure(session, ticket, reading)
      replies.measured(name, beam)
    }
    :report(ticket, outcome) => {
      beam.report(session, ticket, outcome)
      replies.recorded(name, beam)
    }
  }
}
