// One beam's progress through its job, and the rules for releasing its operations. Other modules
// can't write its fields, and a method that refuses changes nothing.
import server/store
import ./job { datum_after, DatumFlip, Job, last_flip_in, Length, Operation }
import ./name { Name }
import ./session { Session }

// Each release of an operation gets the beam's next ticket, starting from 1. A station names the
// ticket, and not the step, so what it says about one release can't be taken for another.
pub type Ticket = distinct Int

pub type Phase =
  | idle                     // No operation is outstanding.
  | outstanding              // The holder has been sent the next operation, under the last ticket.
  | in_doubt(dropped: Name)  // A station dropped with it, and the holder has been asked about it.
  | spoiled                  // A station reported that the beam is ruined.

// What a station says became of an operation.
pub type Outcome = done | untouched | partial | spoiled

// The record of an operation that has been carried out. Only a datum flip gets a reading.
pub data Done { ticket: Ticket, reading: Length? = none }

pub type Beam {
  pub readonly job: Job,
  pub readonly done: List<Done> = [],  // One for each of the job's first operations.
  pub readonly phase: Phase = :idle,
  pub readonly last_ticket: Ticket = 0,
  pub readonly is_next_begun: Bool = false,  // The next operation was reported partly done.
  pub readonly holder: Session? = none,      // The last session to open it, which may have ended.
}
  claim @done.size <= @job.operations.size and @last_ticket >= 0
  claim if @phase is not :idle { @last_ticket > 0 }
  claim if @phase is :outstanding | :in_doubt(_) { @done.size < @job.operations.size }

  // Each datum flip was confirmed before a later one was done or is out at a saw.
  claim every index in 0..@done.size {
    is_cleared(@job.operations[index], @done[index]) or {
      released = @done.size + if @phase is :outstanding | :in_doubt(_) { 1 } else { 0 }
      every later in index + 1..released { @job.operations[later] is not :datum_flip(_) }
    }
  }

  // An outstanding operation always has a session that answers for it.
  claim if @phase is :outstanding { @holder is not none }

  // A ticket that has been used up is never the outstanding one.
  claim every done in @done {
    0 < done.ticket <= @last_ticket and (@phase is :idle | :spoiled or done.ticket != @last_ticket)
  }

  // Work that's done is never forgotten.
  claim every method {
    @done.size >= old @done.size and @last_ticket >= old @last_ticket
  }

  // Once work starts, only a revision changes the job.
  claim every method except [revise] { old @last_ticket == 0 or @job == old @job }

  // Nothing but a report or an acknowledgment settles a release or advances the beam.
  claim every method except [acknowledge, report, record] {
    @done.size == old @done.size
      and (old @phase is :idle or (@phase is not :idle and @last_ticket == old @last_ticket))
  }

  // Nothing but a measurement, valid or not, or a revision changes the record of what's done.
  claim every method except [measure, discard_reading, revise] {
    @done[..old @done.size] == old @done
  }

  // The others can only take a reading away, so nothing but a valid measurement confirms a flip.
  claim every method except [measure] {
    every index in 0..old @done.size {
      @done[index].ticket == (old @done)[index].ticket
        and (@done[index].reading is none or @done[index].reading == (old @done)[index].reading)
    }
  }

  // Only a report answers the question about a drop.
  claim every method except [report, record] {
    old @phase is not :in_doubt(_) or @phase == old @phase
  }

  // An outstanding operation never passes from one session to another.
  claim every method {
    old @phase is not :outstanding or @phase is not :outstanding or @holder == old @holder
  }

  // Only a report or an acknowledgment marks a step as begun, or takes the mark off.
  claim every method except [acknowledge, report, record] { @is_next_begun == old @is_next_begun }

  // Only opening, revising or closing the beam changes who has it.
  claim every method except [open, revise, close] { @holder == old @holder }

  // Only a takeover raises a doubt, and the doubt names the station that was sent the operation.
  claim every method {
    if @phase is :in_doubt(dropped) and @phase != old @phase {
      old @phase is :outstanding and (old @holder)?.station == dropped and @holder != old @holder
    }
  }

  // A spoiled beam stays spoiled.
  claim every method { old @phase is not :spoiled or @phase is :spoiled }

// Whether the beam may go on past an operation. Only claims use this, and it doesn't share the
// code's arithmetic, so that one slip can't change both.
spec fn is_cleared(operation: Operation, done: Done) -> Bool {
  :datum_flip(flip) = operation else return true
  reading = done.reading else return false
  flip.expect_mm - flip.tolerance_mm <= reading <= flip.expect_mm + flip.tolerance_mm
}

pub spec fn Beam.is_all_cleared(self) -> Bool {
  every index in 0..@done.size { is_cleared(@job.operations[index], @done[index]) }
}

// The datum that the flips which are done have left the beam on.
pub spec fn Beam.datum(self) -> Name { datum_after(@job.datum, @job.operations[..@done.size]) }

// The number of the last datum flip that's done, or 0 if there's none.
pub spec fn Beam.flip_step(self) -> Int { last_flip_in(@job.operations[..@done.size]) }

// Whether a datum flip is outstanding or in doubt, so that the timber may be on either datum.
spec fn Beam.is_changing_datum(self) -> Bool {
  @phase is :outstanding | :in_doubt(_) and @job.operations.get(@done.size) is some(:datum_flip(_))
}

// Whether the connection that has the beam may measure under this ticket.
pub spec fn Beam.is_measurable(self, ticket: Ticket) -> Bool {
  @done.get(@flip_step() - 1)?.ticket == ticket
    and @phase is not :spoiled
    and not @is_changing_datum()
}

// Whether the connection that has the beam may report this outcome under this ticket.
pub spec fn Beam.is_reportable(self, ticket: Ticket, outcome: Outcome) -> Bool {
  match @phase {
    :idle => outcome is :spoiled and 0 < ticket <= @last_ticket
    :outstanding | :in_doubt(_) => ticket == @last_ticket
    :spoiled => false
  }
}

// How many of the job's first steps have been made or begun.
pub spec fn Beam.fixed_steps(self) -> Int {
  @done.size + if @is_next_begun { 1 } else { 0 }
}

// Whether this step is fixed, and `job` changes or lacks it without being allowed to.
pub spec fn Beam.is_rewritten_at(self, job: Job, step: Int) -> Bool {
  is_correctable = step == @done.size
    and not @is_next_begun
    and @job.operations.get(step - 1) is some(:datum_flip(made))
    and job.operations.get(step - 1) is some(:datum_flip(corrected))
    and corrected.datum == made.datum

  @fixed_steps() > 0
    and 0 <= step <= @fixed_steps()
    and @job.differs_at(job, step)
    and not is_correctable
}

pub spec fn Beam.is_first_rewritten_at(self, job: Job, step: Int) -> Bool {
  @is_rewritten_at(job, step) and every earlier in 0..step { not @is_rewritten_at(job, earlier) }
}

pub spec fn Beam.is_work_kept_by(self, job: Job) -> Bool {
  every step in 0..=@fixed_steps() { not @is_rewritten_at(job, step) }
}

// Whether this has the record that `was` has, less the reading of any flip that has changed.
pub spec fn Beam.is_revision_of(self, was: Beam) -> Bool {
  @phase == was.phase
    and @last_ticket == was.last_ticket
    and @is_next_begun == was.is_next_begun
    and @done.size == was.done.size
    and every index in 0..@done.size {
      is_changed = was.job.differs_at(@job, index + 1)
      @done[index].ticket == was.done[index].ticket
        and @done[index].reading == if is_changed { none } else { was.done[index].reading }
    }
}

// Whether `step` is the first operation that isn't done, under the latest ticket.
pub spec fn Beam.is_latest(self, step: Step) -> Bool {
  step.ticket == @last_ticket
    and step.number == @done.size + 1
    and @job.operations.get(@done.size) == step.operation
    and step.is_begun == @is_next_begun
}

// Whether `made` is the last datum flip that's done, with its reading.
pub spec fn Beam.is_last_flip(self, made: MadeFlip) -> Bool {
  made.number == @flip_step()
    and @job.operations.get(made.number - 1) == :datum_flip(made.flip)
    and @done.get(made.number - 1) == Done { ticket: made.ticket, reading: made.reading }
}

// Whether a refusal tells `session` the truth about this beam.
pub spec fn Beam.explains(self, refusal: Refusal, session: Session) -> Bool {
  match refusal {
    :not_open => @holder != session
    :busy(station) => @holder != session and @holder?.station == station
    :no_job | :bad_job(_) => true  // These say nothing about the beam.
    :job_corrected => @last_ticket == 0
    :job_changed => @last_ticket > 0
    :outstanding(step) => @phase is :outstanding and @is_latest(step)
    :in_doubt(step) => @phase is :in_doubt(_) and @is_latest(step)
    :unreported(step) => @is_latest(step)
      and (@phase is :in_doubt(_) or (@phase is :outstanding and @holder != session))
    :rewrites_work(step) => 0 <= step <= @fixed_steps() and @fixed_steps() > 0
    :spoiled => @phase is :spoiled
    :unconfirmed(made) => not @is_all_cleared() and @is_last_flip(made)
    :wrong_flip | :already_done | :stale_ticket => @holder == session
  }
}

pub Beam is store.Row

// An operation as it was released. Steps are numbered from 1.
pub data Step { ticket: Ticket, number: Int, operation: Operation, is_begun: Bool }

// A datum flip that has been made, with its latest reading.
pub data MadeFlip { ticket: Ticket, number: Int, flip: DatumFlip, reading: Length? }

pub fn MadeFlip.is_confirmed(self) -> Bool { @reading is some(reading) and @flip.accepts(reading) }

// `changed` is the first step that a revision changed, and `discarded` is a flip's lost reading.
pub data Revision { changed: Int?, discarded: Length? }

pub type Refusal =
  | not_open
  | busy(station: Name)
  | no_job
  | bad_job(problem: Text)
  | job_corrected  // The file has changed, and it's not too late for an OPEN to take that.
  | job_changed
  | outstanding(Step)
  | in_doubt(Step)
  | unreported(Step)  // It's in doubt, though this session may not have been asked yet.
  | rewrites_work(step: Int)
  | spoiled
  | unconfirmed(MadeFlip)
  | wrong_flip
  | already_done
  | stale_ticket

pub fn Beam.new(take job: Job) -> Beam {
  claim result.job == job and result.last_ticket == 0 and not result.is_next_begun

  Beam { job }
}

// Makes `session` the one that works on this beam. Nothing has to be saved when a station drops,
// since the drop is found here, before anyone else can do anything with the beam.
pub fn Beam.open(edit self, session: Session, is_holder_connected: Bool) fails Refusal {
  spec is_takeover = old @holder is not none and old @holder != session
  claim fails == (is_takeover and is_holder_connected)
  claim if fails { identical(self, old self) } else { @holder == session }
  claim if fails refusal { refusal is :busy(_) and @explains(refusal, session) }

  // An operation that was sent to one session is in doubt for any other.
  claim if succeeds and is_takeover and old @phase is :outstanding {
    @phase is :in_doubt(_)
  } else {
    @phase == old @phase
  }

  if @holder is some(holder) and holder != session {
    if is_holder_connected { fail Refusal.busy(holder.station) }
    if @phase is :outstanding { @phase = :in_doubt(holder.station) }
  }

  @holder = session
}

// Whether `open` would succeed, and leave `session` with a drop to answer for.
pub fn Beam.has_question(self, session: Session, is_holder_connected: Bool) -> Bool {
  if @holder == session { return @phase is :in_doubt(_) }
  @is_unsettled() and not is_holder_connected
}

// Takes the shop's latest version of the job. Once work has started, a different one is refused:
// it may not match what's been cut, and carrying on would ignore the shop's correction. It then
// takes a revision.
pub fn Beam.use_job(edit self, job: Job) fails Refusal {
  claim succeeds == (job == old @job or old @last_ticket == 0)
  claim if fails { identical(self, old self) } else { @job == job }

  if job == @job { return }
  if @last_ticket != 0 { fail Refusal.job_changed }
  @job = job
}

// Refuses unless the shop still wants the job that this beam has.
pub fn Beam.check_job(self, job: Job) fails Refusal {
  if job == @job { return }
  fail if @last_ticket == 0 { Refusal.job_corrected } else { Refusal.job_changed }
}

// Makes `job` the beam's job, and `session` the one that works on it.
pub fn Beam.revise(edit self, session: Session, is_holder_connected: Bool, job: Job) -> Revision
    fails Refusal {
  // It goes ahead exactly when the beam is free and between operations, and no work is rewritten.
  spec was = old self
  spec is_busy = was.holder is not none and was.holder != session and is_holder_connected
  spec is_in_turn = not is_busy and was.phase is :idle
  claim succeeds == (is_in_turn and was.is_work_kept_by(job))
  claim if fails refusal { identical(self, was) and @explains(refusal, session) }
  claim if fails refusal and is_in_turn {
    refusal is :rewrites_work(step) and was.is_first_rewritten_at(job, step)
  }

  claim if succeeds { @job == job and @holder == session and @is_revision_of(was) }
  claim if succeeds {
    result.changed == was.job.first_difference(job)
      and result.discarded == (if @done == was.done { none } else { was.done.last()?.reading })
      and (result.discarded is none) == (@done == was.done)
  }

  // The record still says what was done to the timber, and which datum that left it on.
  claim every index in 0..was.fixed_steps() {
    if was.job.operations.get(index) is some(:datum_flip(made)) {
      @job.operations.get(index) is some(:datum_flip(flip)) and flip.datum == made.datum
    } else {
      @job.operations.get(index) == was.job.operations.get(index)
    }
  }

  claim if was.fixed_steps() > 0 { @datum() == was.datum() }

  // No hold is lifted, and a flip keeps a reading only if it keeps the figures that it was read by.
  claim if not was.is_all_cleared() { not @is_all_cleared() }
  claim every index in 0..@done.size {
    @done[index].reading is none or @job.operations[index] == was.job.operations[index]
  }

  @check_revisable(session, is_holder_connected)

  var revision = Revision { changed: @job.first_difference(job), discarded: none }
  if revision.changed is some(step) and @is_fixed(step) {
    if not @is_flip_correction(step, job) { fail Refusal.rewrites_work(step) }

    // Even a reading that would pass has to go, or figures could be chosen to fit it. This flip is
    // the last fixed step, so there are no more to compare.
    revision.discarded = @done[step - 1].reading.take()
  }

  @job = job
  @holder = session
  revision
}

// Refuses as `revise` would, whatever the job.
pub fn Beam.check_revisable(self, session: Session, is_holder_connected: Bool) fails Refusal {
  if @holder is some(holder) and holder != session and is_holder_connected {
    fail Refusal.busy(holder.station)
  }

  match @phase {
    :idle => {}
    :spoiled => fail Refusal.spoiled
    :outstanding if @holder == session => fail Refusal.outstanding(@current_step())
    :outstanding | :in_doubt(_) => fail Refusal.unreported(@current_step())
  }
}

// Whether this step has been made or begun. The starting datum, step 0, is fixed with step 1.
fn Beam.is_fixed(self, step: Int) -> Bool {
  max(step, 1) <= @done.size + if @is_next_begun { 1 } else { 0 }
}

// Whether this step is the flip that was just made, with nothing begun since, and `job` has a flip
// to the same datum in its place.
fn Beam.is_flip_correction(self, step: Int, job: Job) -> Bool {
  step == @done.size
    and not @is_next_begun
    and @job.operations.get(step - 1) is some(:datum_flip(made))
    and job.operations.get(step - 1) is some(:datum_flip(corrected))
    and corrected.datum == made.datum
}

// Lets another station open the beam. One that can't answer the question may pass it on this way.
pub fn Beam.close(edit self, session: Session) fails Refusal {
  claim succeeds == (old @holder == session and old @phase is not :outstanding)
  claim if fails { identical(self, old self) } else { @holder is none }
  claim if fails refusal { @explains(refusal, session) }

  @check_holder(session)
  if @phase is :outstanding { fail Refusal.outstanding(@current_step()) }
  @holder = none
}

// Releases the next operation, or returns none if the beam is finished.
pub fn Beam.release(edit self, session: Session) -> Step? fails Refusal {
  // It goes ahead exactly when nothing is outstanding and every flip so far is confirmed.
  spec is_free = old @holder == session and old @phase is :idle
  claim succeeds == (is_free and (old self).is_all_cleared())
  claim if fails refusal { identical(self, old self) and @explains(refusal, session) }

  // If a flip is all that holds it, the refusal gives that flip and its latest reading.
  claim if is_free and not (old self).is_all_cleared() {
    fails :unconfirmed(made) and @is_last_flip(made)
  }

  // What's released is the job's first operation that isn't done, under a new ticket.
  claim if succeeds { (result is none) == (@done.size == @job.operations.size) }
  claim if succeeds and result is some(step) {
    @is_latest(step) and @last_ticket > old @last_ticket and @phase is :outstanding
  } else {
    identical(self, old self)
  }

  // A cut is measured from the datum that the beam is on.
  claim if succeeds and result is some(step) and step.operation is :cut(cut) {
    cut.datum == @datum()
  }

  // No cut is measured from a new datum unless a flip to it has been made and measured.
  claim if succeeds and result is some(step) and step.operation is :cut(cut) {
    cut.datum == @job.datum or any index in 0..@done.size {
      @job.operations[index] is :datum_flip(flip)
        and flip.datum == cut.datum
        and is_cleared(@job.operations[index], @done[index])
    }
  }

  @check_ready(session)
  if @done.size == @job.operations.size { return none }

  @last_ticket += 1
  @phase = :outstanding
  @current_step()
}

// Refuses as `release` would.
pub fn Beam.check_ready(self, session: Session) fails Refusal {
  @check_holder(session)
  if @phase_refusal() is some(refusal) { fail refusal }
  if @unconfirmed_flip() is some(flip) { fail Refusal.unconfirmed(flip) }
}

pub fn Beam.acknowledge(edit self, session: Session, ticket: Ticket) fails Refusal {
  claim succeeds
    == (old @holder == session and old @phase is :outstanding and ticket == old @last_ticket)
  claim if fails refusal { identical(self, old self) and @explains(refusal, session) }

  // A station is told that an operation was recorded only if it was.
  claim if fails :already_done { @done.any(done => done.ticket == ticket) }

  // It records one operation, with no reading, so it can't confirm a flip.
  claim if succeeds {
    @done == old @done + [Done { ticket, reading: none }] and @phase is :idle and not @is_next_begun
  }

  // No ticket advances the beam twice.
  claim if (old @done).any(done => done.ticket == ticket) { fails }

  @check_holder(session)
  @check_ticket(ticket)

  // This may be an old message that was sent again, so it can't stand in for an answer.
  if @phase is :in_doubt(_) { fail Refusal.in_doubt(@current_step()) }
  @record(:done)
}

// Answers the question about a dropped operation. A station may also report on its own, as when its
// saw jams, and may report the beam spoiled between operations.
pub fn Beam.report(edit self, session: Session, ticket: Ticket, outcome: Outcome) fails Refusal {
  claim succeeds == (old @holder == session and (old self).is_reportable(ticket, outcome))
  claim if fails refusal { identical(self, old self) and @explains(refusal, session) }
  claim if fails :already_done { @done.any(done => done.ticket == ticket) }
  claim if succeeds {
    if outcome is :spoiled { @phase is :spoiled } else { @phase is :idle }
  }

  claim if succeeds and outcome is :done {
    @done == old @done + [Done { ticket, reading: none }]
  } else {
    @done == old @done
  }

  // A step is marked as begun from when it's reported partial until it's done.
  claim if succeeds {
    @is_next_begun == (outcome is :partial or (old @is_next_begun and outcome is not :done))
  }

  // Once work has started, the station that has a beam can always stop it, under its latest ticket.
  spec is_condemned = old @holder == session and outcome is :spoiled
  claim if is_condemned and 0 < ticket and ticket == @last_ticket { @phase is :spoiled }
  claim (fails :spoiled) == (is_condemned and old @phase is :spoiled)

  @check_holder(session)
  if outcome is :spoiled { @check_spoilable(ticket) } else { @check_ticket(ticket) }
  @record(outcome)
}

// Timber can be found to be ruined at any time. So between operations any ticket that the beam has
// issued will do, and otherwise it has to be the one that's out, as for any other outcome.
fn Beam.check_spoilable(self, ticket: Ticket) fails Refusal {
  match @phase {
    :idle => if not (0 < ticket <= @last_ticket) { fail Refusal.stale_ticket }
    :outstanding | :in_doubt(_) => @check_ticket(ticket)
    :spoiled => fail Refusal.spoiled
  }
}

fn Beam.record(edit self, outcome: Outcome) {
  proved require @is_unsettled() or (outcome is :spoiled and @last_ticket > 0)

  match outcome {
    :done => {
      @done.push(Done { ticket: @last_ticket })
      @is_next_begun = false
    }
    :partial => @is_next_begun = true
    :untouched | :spoiled => {}
  }

  @phase = if outcome is :spoiled { :spoiled } else { :idle }
}

// Records a reading for the last datum flip, which was made under `ticket`. It replaces any earlier
// one, so a beam that has slipped since it was confirmed is held again.
pub fn Beam.measure(edit self, session: Session, ticket: Ticket, reading: Length) fails Refusal {
  claim succeeds == (old @holder == session and (old self).is_measurable(ticket))
  claim if fails refusal { identical(self, old self) and @explains(refusal, session) }

  // The reading goes to the operation that was done under that ticket, and to no other.
  claim if succeeds { @done[@flip_step() - 1] == Done { ticket, reading } }

  claim every index in 0..@done.size {
    @done[index] == (old @done)[index]
      or (index == @flip_step() - 1 and (old @done)[index].ticket == ticket)
  }

  // A bad reading for the beam's datum leaves it held or spoiled, unless it may already have been
  // flipped to another.
  claim if @holder == session and @done.get(@flip_step() - 1)?.ticket == ticket {
    is_cleared(@job.operations[@flip_step() - 1], Done { ticket, reading })
      or not @is_all_cleared()
      or @phase is :spoiled
      or @is_changing_datum()
  }

  // Only a reading within tolerance lifts a hold.
  claim if @is_all_cleared() and not (old self).is_all_cleared() {
    is_cleared(@job.operations[@flip_step() - 1], Done { ticket, reading })
  }

  // It neither advances the beam nor answers the question about a drop.
  claim @phase == old @phase and @done.size == old @done.size and @last_ticket == old @last_ticket

  made = @flip_to_measure(session, ticket)
  @done[made.number - 1].reading = reading
}

// Leaves the last datum flip, which was made under `ticket`, unmeasured.
pub fn Beam.discard_reading(edit self, session: Session, ticket: Ticket) fails Refusal {
  claim succeeds == (old @holder == session and (old self).is_measurable(ticket))
  claim if fails refusal { identical(self, old self) and @explains(refusal, session) }

  // The operation that was done under that ticket loses its reading, and no other does.
  claim if succeeds { @done[@flip_step() - 1] == Done { ticket, reading: none } }

  claim every index in 0..@done.size {
    @done[index] == (old @done)[index]
      or (index == @flip_step() - 1 and (old @done)[index].ticket == ticket)
  }

  // It stops the beam wherever a bad reading would, and never lifts a hold.
  claim if @holder == session and @done.get(@flip_step() - 1)?.ticket == ticket {
    not @is_all_cleared() or @phase is :spoiled or @is_changing_datum()
  }

  claim if not (old self).is_all_cleared() { not @is_all_cleared() }

  // It neither advances the beam nor answers the question about a drop.
  claim @phase == old @phase and @done.size == old @done.size and @last_ticket == old @last_ticket

  made = @flip_to_measure(session, ticket)
  @done[made.number - 1].reading = none
}

// Returns the flip that a reading under `ticket` is for, or refuses as `measure` would.
pub fn Beam.flip_to_measure(self, session: Session, ticket: Ticket) -> MadeFlip fails Refusal {
  @check_holder(session)
  if @measurable_flip() is some(made) and made.ticket == ticket { return made }

  // The reading is refused either way. If the beam is spoiled or has an operation out, that's given
  // as the reason, even where it's the ticket that's wrong.
  fail @phase_refusal() else Refusal.wrong_flip
}

// Returns the last datum flip that's done, unless the beam is spoiled or may be on a later datum.
fn Beam.measurable_flip(self) -> MadeFlip? {
  is_datum_flip_out = @unsettled_step()?.operation is some(:datum_flip(_))
  if is_datum_flip_out or @phase is :spoiled { none } else { @last_flip() }
}

// Returns the flip that's holding the beam, if any. No datum flip is released past such a flip, so
// it can only be the last one that was done.
pub fn Beam.unconfirmed_flip(self) -> MadeFlip? {
  claim (result is none) == @is_all_cleared()
  claim if result is some(made) { @is_last_flip(made) }

  made = try @last_flip()
  if made.is_confirmed() { none } else { made }
}

// Returns the last datum flip that's done.
fn Beam.last_flip(self) -> MadeFlip? {
  for index, done in reverse @done {
    if @job.operations[index] is :datum_flip(flip) {
      return MadeFlip { ticket: done.ticket, number: index + 1, flip, reading: done.reading }
    }
  }

  none
}

// Returns the latest release, if it hasn't been settled.
pub fn Beam.unsettled_step(self) -> Step? {
  if @is_unsettled() { @current_step() } else { none }
}

fn Beam.is_unsettled(self) -> Bool { @phase is :outstanding | :in_doubt(_) }

fn Beam.current_step(self) -> Step {
  Step {
    ticket: @last_ticket,
    number: @done.size + 1,
    operation: @job.operations[@done.size],
    is_begun: @is_next_begun,
  }
}

fn Beam.check_holder(self, session: Session) fails Refusal {
  if @holder != session { fail Refusal.not_open }
}

// Returns the refusal that says why the beam isn't idle, if it isn't.
fn Beam.phase_refusal(self) -> Refusal? {
  match @phase {
    :idle => none
    :outstanding => :outstanding(@current_step())
    :in_doubt(_) => :in_doubt(@current_step())
    :spoiled => :spoiled
  }
}

// Only the latest release can be settled, and only once.
fn Beam.check_ticket(self, ticket: Ticket) fails Refusal {
  if ticket == @last_ticket and @is_unsettled() { return }
  if @done.any(done => done.ticket == ticket) { fail Refusal.already_done }
  fail Refusal.stale_ticket
}
