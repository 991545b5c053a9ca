// The requests that change a beam. Each edits a draft of the State and returns its reply, which is
// sent only once that draft is on disk.
import server/saved_state
import ./beam { Beam, Done, Outcome, Refusal, Revision }
import ./job { Job }
import ./jobs_folder { Lookup }
import ./name { Name }
import ./protocol { Action }
import ./replies
import ./session { Session }
import ./state { State }
import ./wording

pub fn open(edit state: State, session: Session, name: Name, file: Lookup) -> Text fails Refusal {
  spec before = (old state).beams.row(name)
  claim state.changes_only(old state, name)
  claim if fails { state.beams.row(name) == before }

  // Given a valid file, it's busy exactly when another connection has it and is still connected.
  spec is_live = (old state).is_live(session)
  spec is_busy =
    before?.holder is some(holder) and holder != session and (old state).is_live(holder)
  claim (fails :busy(_)) == (is_live and is_busy and file is :found(_))
  claim if fails :busy(station) { before?.holder?.station == station }

  // Whatever the file holds, an operator who could say what happened to a dropped cut is asked.
  spec is_dropped = before is some(left)
    and (left.phase is :in_doubt(_) or (left.phase is :outstanding and left.holder != session))
  spec is_asked = is_live and not is_busy and is_dropped
  claim if is_asked { succeeds and result.starts_with("ASK") }

  // Any other OPEN needs a valid file, whose job wasn't edited after work began.
  spec is_usable =
    file is :found(job) and not (before is some(was) and was.last_ticket > 0 and was.job != job)
  claim succeeds == (is_asked or (is_live and not is_busy and is_usable))
  claim if fails refusal and file is not :found(_) { is_fault_of(file, refusal) }

  claim if succeeds {
    state.beams.row(name) is some(now)
      and now.holder == session
      and (if is_asked { before?.job == now.job } else { file == :found(now.job) })
      and result.bytes == wording.opened_line(name, now)
  }

  // Opening a beam neither makes progress nor loses any.
  claim if succeeds and state.beams.row(name) is some(now) {
    if before is some(was) {
      now.done == was.done
        and now.last_ticket == was.last_ticket
        and now.is_next_begun == was.is_next_begun
        and if was.phase is :outstanding and was.holder is some(holder) and holder != session {
          now.phase == :in_doubt(holder.station)
        } else {
          now.phase == was.phase
        }
    } else {
      now.last_ticket == 0 and not now.is_next_begun
    }
  }

  // Nobody is handed a beam that another connection left mid-cut without being asked about it.
  claim if succeeds and before is some(was) and was.holder != session {
    result.starts_with("ASK") == (was.phase is :outstanding | :in_doubt(_))
  }

  saved = state.beams.get(name)
  is_holder_connected = saved is some(beam) and state.is_holder_connected(beam)
  has_question =
    state.is_connected(session) and saved?.has_question(session, is_holder_connected) == true
  job = if has_question and saved is some(beam) { beam.job } else { job_in(file) }
  state.check_connected(session)

  var beam = saved else Beam(job)
  beam.open(session, is_holder_connected)
  beam.use_job(job)
  reply = replies.opened(name, beam)
  state.put_beam(name, beam)
  reply
}

pub fn next(edit state: State, session: Session, name: Name, file: Lookup) -> Text fails Refusal {
  spec before = (old state).beams.row(name)
  claim state.changes_only(old state, name)
  claim if fails { state.beams.row(name) == before }

  // It goes ahead exactly when it's in turn, and the file describes the job that the beam has.
  spec is_ready = is_free(old state, session, name) and before?.is_all_cleared() == true
  claim succeeds == (is_ready and before is some(was) and file == :found(was.job))

  // The file is blamed only when nothing else is in the way, and then for what's wrong with it.
  claim if fails refusal { is_about_file(refusal) == is_ready }
  claim if fails refusal and is_ready { is_fault_of(file, refusal) }
  claim if is_free(old state, session, name) and not is_ready { fails :unconfirmed(_) }
  claim if fails refusal and (old state).is_live(session) and before is some(was) {
    was.explains(refusal, session)
  }

  // It releases one step if any remains, and the reply describes the record that's saved.
  claim if succeeds {
    before is some(was)
      and state.beams.row(name) is some(now)
      and is_release(was, now)
      and result.bytes == wording.next_line(name, now)
  }

  // No station is told to go on while a flip is unmeasured, another operation may be at a saw, or
  // the shop wants something else.
  claim if succeeds and state.beams.row(name) is some(now) and before is some(was) {
    now.is_all_cleared() and was.phase is :idle and file == :found(now.job)
  }

  state.check_connected(session)
  var beam = state.beams.get(name) else fail Refusal.not_open
  beam.check_ready(session)  // These refusals come before the file's.
  beam.check_job(job_in(file))
  step = beam.release(session) else return replies.finished(name)
  state.put_beam(name, beam)
  replies.released(name, step)
}

pub fn revise(
  edit state: State,
  edit tx: saved_state.Tx,
  session: Session,
  name: Name,
  file: Lookup,
) -> Text fails Refusal {
  spec before = (old state).beams.row(name)
  claim state.changes_only(old state, name)
  claim if fails { state.beams.row(name) == before }

  // It goes ahead exactly when it's in turn, and the file has a job that keeps the fixed steps.
  spec is_known = (old state).is_live(session) and before is not none
  spec is_busy =
    before?.holder is some(holder) and holder != session and (old state).is_live(holder)
  spec is_ready = is_known and not is_busy and before?.phase == :idle
  claim succeeds
    == (is_ready and before is some(was) and file is :found(job) and was.is_work_kept_by(job))

  // The refusal is the first that applies.
  claim if not is_known { fails :not_open }
  claim if fails refusal and is_known and before is some(was) {
    was.explains(refusal, session)
      and if is_busy { refusal is :busy(_) } else { stops_revision(was, session, file, refusal) }
  }

  // The file's job replaces the beam's, and the reply describes the change that's saved.
  claim if succeeds {
    before is some(was)
      and state.beams.row(name) is some(now)
      and file == :found(now.job)
      and now.holder == session
      and now.is_revision_of(was)
      and result.bytes == wording.revised_line(name, was, now)
  }

  // No job changes under an operation that may be at a saw, and no beam that was held is let go.
  claim if succeeds and state.beams.row(name) is some(now) and before is some(was) {
    was.phase is :idle and (was.is_all_cleared() or not now.is_all_cleared())
  }

  state.check_connected(session)
  var beam = state.beams.get(name) else fail Refusal.not_open
  is_holder_connected = state.is_holder_connected(beam)
  beam.check_revisable(session, is_holder_connected)  // These refusals come before the file's.
  revision = beam.revise(session, is_holder_connected, job_in(file))
  reply = replies.revised(name, beam, revision)
  state.put_beam(name, beam)
  log_revision(edit tx, name, session.station, revision)
  reply
}

fn log_revision(edit tx: saved_state.Tx, name: Name, station: Name, revision: Revision) {
  step = revision.changed else return
  discarded = revision.discarded.map(reading => replies.millimeters(reading)) else "none"
  tx.log_after_commit("revised beam={name} station={station} step={step} discarded={discarded}")
}

pub fn work(edit state: State, session: Session, name: Name, action: Action) -> Text fails Refusal {
  spec before = (old state).beams.row(name)
  claim state.changes_only(old state, name)
  claim if fails { state.beams.row(name) == before }

  // A request is carried out exactly when it's in turn, and from the connection that has the beam.
  claim succeeds
    == ((old state).is_live(session)
      and before is some(was)
      and was.holder == session
      and is_in_turn(was, action))

  claim if succeeds {
    before is some(was) and state.beams.row(name) is some(now) and is_effect_of(action, was, now)
  }

  // The reply describes the record that's saved.
  claim if succeeds and state.beams.row(name) is some(now) {
    match action {
      :close => result == "CLOSED {name}"
      :acknowledge(_) | :report(_, _) => result.bytes == wording.ok_line(name, now)
      :measure(_, _) => result.bytes == wording.measured_line(name, now)
      :mistyped_reading(_) => result.bytes == wording.mistyped_line()
    }
  }

  claim if fails refusal and (old state).is_live(session) and before is some(was) {
    was.explains(refusal, session)
  }

  // No station is told CONFIRMED while a flip holds the beam, and that answer settles nothing.
  claim if succeeds and state.beams.row(name) is some(now) and before is some(was) {
    if result.starts_with("CONFIRMED") { now.is_all_cleared() and now.phase == was.phase }
  }

  state.check_connected(session)
  var beam = state.beams.get(name) else fail Refusal.not_open
  reply = carry_out(edit beam, session, name, action)
  state.put_beam(name, beam)
  reply
}

fn carry_out(edit beam: Beam, session: Session, name: Name, action: Action) -> Text fails Refusal {
  match action {
    :close => {
      beam.close(session)
      replies.closed(name)
    }
    :acknowledge(ticket) => {
      beam.acknowledge(session, ticket)
      replies.recorded(name, beam)
    }
    :measure(ticket, reading) => {
      beam.measure(session, ticket, reading)
      replies.measured(name, beam)
    }
    :mistyped_reading(ticket) => {
      // It may have been meant as a bad reading, so the earlier one can't be relied on.
      beam.discard_reading(session, ticket)
      replies.reading_discarded
    }
    :report(ticket, outcome) => {
      beam.report(session, ticket, outcome)
      replies.recorded(name, beam)
    }
  }
}

// Returns the job in a file, for a request that can't do without it.
pub fn job_in(file: Lookup) -> read Job fails Refusal {
  match file {
    :found(job) => job
    :missing => fail Refusal.no_job
    :invalid(problem) => fail Refusal.bad_job(problem)
  }
}

// Whether this connection has the beam, and is between two of its operations.
pub spec fn is_free(state: State, session: Session, name: Name) -> Bool {
  beam = state.beams.row(name) else return false
  state.is_live(session) and beam.holder == session and beam.phase is :idle
}

pub spec fn is_about_file(refusal: Refusal) -> Bool {
  refusal is :no_job | :bad_job(_) | :job_corrected | :job_changed
}

// Whether this is the refusal for a file that doesn't describe the beam's job.
spec fn is_fault_of(file: Lookup, refusal: Refusal) -> Bool {
  match file {
    :found(_) => refusal is :job_corrected | :job_changed
    :missing => refusal is :no_job
    :invalid(problem) => refusal == :bad_job(problem)
  }
}

// Whether this is the refusal for a REVISE of a beam that isn't busy.
spec fn stops_revision(beam: Beam, session: Session, file: Lookup, refusal: Refusal) -> Bool {
  match beam.phase {
    :spoiled => refusal is :spoiled
    :outstanding if beam.holder == session => refusal is :outstanding(_)
    :outstanding | :in_doubt(_) => refusal is :unreported(_)
    :idle if file is :found(job) =>
      refusal is :rewrites_work(step) and beam.is_first_rewritten_at(job, step)
    :idle => is_fault_of(file, refusal)
  }
}

// Whether `now` is `was` with its next step released, or just `was` if no step remains.
spec fn is_release(was: Beam, now: Beam) -> Bool {
  if was.done.size == was.job.operations.size { return now == was }

  now.phase is :outstanding
    and now.last_ticket == was.last_ticket + 1
    and now.done == was.done
    and now.job == was.job
    and now.is_next_begun == was.is_next_begun
    and now.holder == was.holder
}

// Whether the connection that has a beam may ask for this now.
spec fn is_in_turn(beam: Beam, action: Action) -> Bool {
  match action {
    :close => beam.phase is not :outstanding
    :acknowledge(ticket) => beam.phase is :outstanding and ticket == beam.last_ticket
    :report(ticket, outcome) => beam.is_reportable(ticket, outcome)
    :measure(ticket, _) | :mistyped_reading(ticket) => beam.is_measurable(ticket)
  }
}

// Whether `now` is `was` with just this request carried out.
spec fn is_effect_of(action: Action, was: Beam, now: Beam) -> Bool {
  outcome: Outcome? = match action {
    :acknowledge(_) => :done
    :report(_, reported) => reported
    :close | :measure(_, _) | :mistyped_reading(_) => none
  }

  is_phase_right = match outcome {
    some(:spoiled) => now.phase is :spoiled
    some(_) => now.phase is :idle
    none => now.phase == was.phase
  }

  is_done_right = if action is :measure(ticket, reading) {
    replaces_last_flip(was, now, Done { ticket, reading })
  } else if action is :mistyped_reading(ticket) {
    replaces_last_flip(was, now, Done { ticket, reading: none })
  } else if outcome == :done {
    now.done == was.done + [Done { ticket: was.last_ticket, reading: none }]
  } else {
    now.done == was.done
  }

  is_phase_right
    and is_done_right
    and now.job == was.job
    and now.last_ticket == was.last_ticket
    and now.is_next_begun == (outcome == :partial or (was.is_next_begun and outcome != :done))
    and if action is :close { now.holder is none } else { now.holder == was.holder }
}

// Whether `now` has this record of its last datum flip, and every other record that `was` has.
spec fn replaces_last_flip(was: Beam, now: Beam, record: Done) -> Bool {
  step = was.flip_step()
  step > 0 and now.done == was.done[..step - 1] + [record] + was.done[step..]
}
