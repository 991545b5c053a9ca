// How one save may change a beam's row. These checks read only the record's fields and call none of
// its methods, so a slip in one of those can't be in here too. They can't see the request.
import ./beam { Beam, Done }

pub type Fault =
  | forgotten
  | added_with_history
  | set_back
  | revised_out_of_turn
  | work_rewritten
  | wrong_revised_reading
  | revived
  | taken_from_holder
  | not_holders_work
  | wrong_doubt
  | released_out_of_turn
  | advanced_out_of_turn
  | measured_out_of_turn
  | wrong_begun_mark

// Returns the first thing that's wrong with this change, if anything is. `is_in_use` says that a
// station which is still connected had the beam open before it.
pub fn find_fault(old_row: Beam?, new_row: Beam?, is_in_use: Bool) -> Fault? {
  now = new_row else return :forgotten
  was = old_row else return if is_unstarted(now) { none } else { :added_with_history }
  if not keeps_progress(was, now) { return :set_back }
  if was.phase is :spoiled and not (now.phase is :spoiled and is_same_work(was, now)) {
    return :revived
  }

  is_same_holder = now.holder == was.holder
  if is_in_use and not is_same_holder and now.holder is not none { return :taken_from_holder }
  if was.last_ticket > 0 and now.job != was.job { return find_revision_fault(was, now) }
  if is_work(was, now) and not (is_in_use and is_same_holder) { return :not_holders_work }
  if not doubts_only_drops(was, now) { return :wrong_doubt }
  if not releases_in_turn(was, now) { return :released_out_of_turn }
  if not advances_in_turn(was, now) { return :advanced_out_of_turn }
  if not measures_in_turn(was, now) { return :measured_out_of_turn }
  if not keeps_begun_mark(was, now) { return :wrong_begun_mark }
  none
}

// Once work has begun, a save that changes the job has to be a revision, and nothing more.
fn find_revision_fault(was: Beam, now: Beam) -> Fault? {
  if not revises_in_turn(was, now) { return :revised_out_of_turn }
  if now.is_next_begun != was.is_next_begun { return :wrong_begun_mark }
  if not keeps_fixed_steps(was, now) { return :work_rewritten }
  if not discards_stale_readings(was, now) { return :wrong_revised_reading }
  none
}

fn revises_in_turn(was: Beam, now: Beam) -> Bool {
  was.phase is :idle
    and now.phase is :idle
    and now.last_ticket == was.last_ticket
    and now.done.size == was.done.size
    and now.holder is not none
}

fn keeps_fixed_steps(was: Beam, now: Beam) -> Bool {
  fixed = was.done.size + if was.is_next_begun { 1 } else { 0 }
  (fixed == 0 or now.job.datum == was.job.datum) and every index in 0..fixed {
    now.job.operations.get(index) == was.job.operations.get(index)
      or (index == was.done.size - 1
        and not was.is_next_begun
        and flips_to_same_datum(was, now, index))
  }
}

// Whether both jobs have a flip to the same datum here.
fn flips_to_same_datum(was: Beam, now: Beam, index: Int) -> Bool {
  was.job.operations.get(index) is some(:datum_flip(made))
    and now.job.operations.get(index) is some(:datum_flip(corrected))
    and corrected.datum == made.datum
}

// A reading stays if its flip is untouched, and goes if it isn't.
fn discards_stale_readings(was: Beam, now: Beam) -> Bool {
  every index, done in was.done {
    is_untouched = now.job.operations.get(index) == was.job.operations.get(index)
    now.done.get(index)?.reading == if is_untouched { done.reading } else { none }
  }
}

fn is_unstarted(now: Beam) -> Bool { now.last_ticket == 0 and not now.is_next_begun }

fn keeps_progress(was: Beam, now: Beam) -> Bool {
  now.last_ticket >= was.last_ticket
    and now.done.size >= was.done.size
    and every index in 0..was.done.size { now.done[index].ticket == was.done[index].ticket }
}

// Releasing, measuring and settling are work, even when what's settled is a doubt.
fn is_work(was: Beam, now: Beam) -> Bool {
  not is_same_work(was, now) or (now.phase != was.phase and not is_doubt_raised(was, now))
}

// An outstanding operation is put in doubt when it changes hands, and at no other time.
fn doubts_only_drops(was: Beam, now: Beam) -> Bool {
  if was.phase is :outstanding and now.holder != was.holder { return is_doubt_raised(was, now) }
  now.phase is not :in_doubt(_) or now.phase == was.phase
}

fn releases_in_turn(was: Beam, now: Beam) -> Bool {
  if now.last_ticket == was.last_ticket {
    return now.phase == was.phase
      or now.phase is :spoiled
      or (is_unsettled(was) and now.phase is not :outstanding)
  }

  was.phase is :idle
    and now.phase is :outstanding
    and now.last_ticket - 1 == was.last_ticket
    and now.done == was.done
}

fn advances_in_turn(was: Beam, now: Beam) -> Bool {
  now.done.size == was.done.size
    or (is_settled(was, now)
      and now.done.size == was.done.size + 1
      and now.done.last() == Done { ticket: was.last_ticket, reading: none })
}

// A save that gives a flip a reading, or takes one away, settles nothing.
fn measures_in_turn(was: Beam, now: Beam) -> Bool {
  every index, done in was.done {
    now.done.get(index)?.reading == done.reading
      or (now.phase == was.phase and is_last_datum_flip(was, index))
  }
}

// Whether the job has a datum flip here, and no later one is done, outstanding or in doubt.
fn is_last_datum_flip(beam: Beam, index: Int) -> Bool {
  released = beam.done.size + if is_unsettled(beam) { 1 } else { 0 }
  beam.job.operations[index] is :datum_flip(_)
    and every later in index + 1..released { beam.job.operations[later] is not :datum_flip(_) }
}

fn keeps_begun_mark(was: Beam, now: Beam) -> Bool {
  if now.done.size > was.done.size { return not now.is_next_begun }
  now.is_next_begun == was.is_next_begun or (now.is_next_begun and is_settled(was, now))
}

fn is_same_work(was: Beam, now: Beam) -> Bool {
  now.last_ticket == was.last_ticket
    and now.done == was.done
    and now.is_next_begun == was.is_next_begun
}

fn is_unsettled(beam: Beam) -> Bool { beam.phase is :outstanding | :in_doubt(_) }

fn is_settled(was: Beam, now: Beam) -> Bool { is_unsettled(was) and now.phase is :idle }

fn is_doubt_raised(was: Beam, now: Beam) -> Bool {
  was.phase is :outstanding and now.phase is :in_doubt(dropped) and was.holder?.station == dropped
}
