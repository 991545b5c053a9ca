import ./job { Cut, Flip }

const first = Session { station: "saw-1", id: "first" }
const second = Session { station: "saw-2", id: "second" }

const cut: Operation = :cut(Cut { datum: "end-a", at_mm: 150, instruction: "shoulder" })
const roll: Operation = :flip(Flip { instruction: "roll it over" })

const datum_flip: Operation =
  :datum_flip(DatumFlip { datum: "end-a", expect_mm: 3600, tolerance_mm: 1.5, instruction: "turn" })

// Returns a beam that `first` has open.
fn opened(operations: List<Operation>) -> Beam {
  var beam = Beam(Job("end-a", operations))
  beam.open(first, false)
  beam
}

fn Beam.carry_out_next(edit self) {
  step = @release(first) else panic("the beam is finished")
  @acknowledge(first, step.ticket)
}

// ## One operation at a time

test "operations are released in order, until the beam is finished" {
  var beam = opened([cut, roll])
  expect beam.release(first) is some(Step { ticket: 1, number: 1, operation: :cut(_), .. })
  beam.acknowledge(first, 1)
  expect beam.release(first) is some(Step { ticket: 2, number: 2, operation: :flip(_), .. })
  beam.acknowledge(first, 2)
  expect beam.release(first) is none
}

test "nothing is released while an operation is outstanding" {
  var beam = opened([cut, cut])
  _ = beam.release(first)
  expect beam.release(first) fails :outstanding(Step { ticket: 1, .. })
}

test "an acknowledgment that's repeated, late or early doesn't advance the beam" {
  var beam = opened([cut, cut, cut])
  expect beam.acknowledge(first, each(Ticket(0), Ticket(1))) fails :stale_ticket
  beam.carry_out_next()
  expect beam.acknowledge(first, 1) fails :already_done
  _ = beam.release(first)
  expect beam.acknowledge(first, 1) fails :already_done
  expect beam.acknowledge(first, 3) fails :stale_ticket
  expect beam.done.size == 1 and beam.phase is :outstanding
}

// ## One station at a time

test "only the station that has a beam open can work on it" {
  var beam = opened([cut])
  expect beam.open(second, true) fails :busy("saw-1")
  expect beam.release(second) fails :not_open
  _ = beam.release(first)
  expect beam.acknowledge(second, 1) fails :not_open
}

test "another station carries on where one left off between steps" {
  var beam = opened([cut, cut])
  beam.carry_out_next()
  beam.open(second, false)
  expect beam.release(first) fails :not_open
  expect beam.release(second)?.number == 2
}

// ## Flips that change the datum

test "an acknowledged flip holds whatever follows it, even the end of the job" {
  var beam = opened(
    each([datum_flip, cut], [datum_flip, roll, cut], [datum_flip, datum_flip, cut], [datum_flip])
  )
  beam.carry_out_next()
  expect beam.release(first) fails :unconfirmed(MadeFlip { ticket: 1, reading: none, .. })
}

test "a reading at either edge of the tolerance releases the cut" {
  var beam = opened([datum_flip, cut])
  beam.carry_out_next()
  beam.measure(first, 1, each<Length>(3598.5, 3600, 3601.5))
  expect beam.release(first)?.number == 2
}

test "a reading past the tolerance holds the beam, whatever came before, until a good one" {
  var beam = opened([datum_flip, cut])
  beam.carry_out_next()
  if each(false, true) { beam.measure(first, 1, 3600) }
  reading = each<Length>(3598.499, 3601.501, -3600, -1_000_000)
  beam.measure(first, 1, reading)
  expect beam.release(first) fails :unconfirmed(made) and made.reading == reading

  beam.measure(first, 1, 3600)
  expect beam.release(first)?.number == 2
}

test "a reading counts only for its own flip, once that's made, and from the beam's station" {
  var beam = opened([datum_flip, datum_flip, cut])
  expect beam.measure(first, 1, 3600) fails :wrong_flip
  beam.carry_out_next()
  beam.measure(first, 1, 3600)

  _ = beam.release(first)
  expect beam.measure(first, 2, 3600) fails :outstanding(_)
  beam.acknowledge(first, 2)
  expect beam.measure(first, 1, 3600) fails :wrong_flip
  expect beam.measure(second, 2, 3600) fails :not_open
  expect beam.release(first) fails :unconfirmed(MadeFlip { ticket: 2, reading: none, .. })
}

// ## Drops

// Returns a beam that `second` has open, after `first` dropped during its first operation.
fn after_drop(operations: List<Operation>) -> Beam {
  var beam = opened(operations)
  _ = beam.release(first)
  beam.open(second, false)
  beam
}

test "after a drop, only a report on that ticket lets the beam go on" {
  var beam = after_drop([cut, cut])
  expect beam.acknowledge(first, 1) fails :not_open
  expect beam.acknowledge(second, 1) fails :in_doubt(_)
  expect beam.report(second, 2, :done) fails :stale_ticket
  expect beam.release(second) fails :in_doubt(Step { ticket: 1, .. })

  beam.report(second, 1, :done)
  expect beam.report(second, 1, each<Outcome>(:done, :untouched, :partial)) fails :already_done
  expect beam.release(second)?.number == 2
}

test "the question outlasts a second drop, and still names the station that had the cut" {
  var beam = after_drop([cut])
  beam.open(Session { station: "saw-3", id: "third" }, false)
  expect beam.phase == :in_doubt("saw-1")
}

test "an operation that wasn't finished is released again, under a new ticket" {
  var beam = after_drop([cut, cut])
  outcome = each(Outcome.untouched, Outcome.partial)
  beam.report(second, 1, outcome)
  expect beam.acknowledge(second, 1) fails :stale_ticket
  expect beam.release(second)
    == Step { ticket: 2, number: 1, operation: cut, is_begun: outcome is :partial }
  expect beam.acknowledge(second, 1) fails :stale_ticket
}

test "a partial cut stays marked as begun until it's done" {
  var beam = after_drop([cut, cut])
  beam.report(second, 1, :partial)
  _ = beam.release(second)
  beam.report(second, 2, :untouched)
  expect beam.release(second)?.is_begun == true
  beam.acknowledge(second, 3)
  expect beam.release(second)?.is_begun == false
}

test "a flip that's reported done still has to be measured" {
  var beam = after_drop([datum_flip, cut])
  beam.report(second, 1, :done)
  expect beam.release(second) fails :unconfirmed(_)
}

test "a spoiled beam is never released again" {
  var beam = after_drop([cut, cut])
  beam.report(second, 1, :spoiled)
  expect beam.report(second, 1, :untouched) fails :stale_ticket
  beam.open(first, false)
  expect beam.release(first) fails :spoiled
}

test "a beam can be reported spoiled under a ticket that's been settled in any other way" {
  var beam = after_drop([cut, cut])
  beam.report(second, 1, each<Outcome>(:done, :untouched, :partial))
  beam.report(second, 1, :spoiled)
  expect beam.release(second) fails :spoiled
}

test "closing a beam passes its question on" {
  var beam = after_drop([cut])
  beam.close(second)
  beam.open(first, false)
  expect beam.release(first) fails :in_doubt(_)
}

// ## Revisions

const other_cut: Operation = :cut(Cut { datum: "end-a", at_mm: 510, instruction: "shoulder" })

// These differ from `datum_flip` in one field each, and would all accept a reading of 3600.
const corrected_flips: List<Operation> = [
  :datum_flip(DatumFlip {
    datum: "end-a",
    expect_mm: 3601,
    tolerance_mm: 1.5,
    instruction: "turn",
  }),
  :datum_flip(DatumFlip { datum: "end-a", expect_mm: 3600, tolerance_mm: 9, instruction: "turn" }),
  :datum_flip(DatumFlip {
    datum: "end-a",
    expect_mm: 3600,
    tolerance_mm: 1.5,
    instruction: "spin",
  }),
]

fn Beam.revise_to(edit self, operations: List<Operation>, datum: Name = "end-a") -> Revision {
  @revise(first, true, Job(datum, operations))
}

test "steps that aren't done can be changed, added, removed or reordered" {
  var beam = opened([cut, cut, roll])
  beam.carry_out_next()
  rest = each<List<Operation>>([other_cut, roll], [datum_flip, cut, roll], [], [roll, cut])
  expect beam.revise_to([cut] + rest) == Revision { changed: 2, discarded: none }
  expect beam.revise_to([cut] + rest) == Revision { changed: none, discarded: none }
  expect beam.release(first)?.operation == rest.first()
}

test "a step that's done or begun can't be changed, moved or removed" {
  var beam = opened([cut, roll, cut])
  beam.carry_out_next()
  _ = beam.release(first)
  beam.report(first, 2, each(Outcome.done, Outcome.partial))
  before = copy beam
  expect beam.revise_to(each([other_cut, roll], [roll, cut, roll])) fails :rewrites_work(1)
  expect beam.revise_to(each([cut], [cut, cut, roll])) fails :rewrites_work(2)
  expect beam == before
}

test "the first step and the starting datum are free until that step is begun, and then fixed" {
  var beam = opened([cut])
  _ = beam.release(first)
  beam.report(first, 1, :untouched)
  expect beam.revise_to([roll], "end-b").changed == 0

  for outcome in [Outcome.partial, Outcome.untouched] {
    step = beam.release(first) else panic("the beam is finished")
    beam.report(first, step.ticket, outcome)
    expect beam.revise_to([roll], "end-a") fails :rewrites_work(0)
    expect beam.revise_to([datum_flip], "end-b") fails :rewrites_work(1)
  }
}

test "any correction to the flip that was just made discards its reading" {
  var beam = opened([datum_flip, cut])
  beam.carry_out_next()
  reading = each<Length?>(none, 3600, 3602)
  if reading is some(length) { beam.measure(first, 1, length) }
  expect beam.revise_to([each(corrected_flips), cut]) == Revision { changed: 1, discarded: reading }
  expect beam.release(first) fails :unconfirmed(MadeFlip { ticket: 1, reading: none, .. })

  beam.measure(first, 1, 3600)
  expect beam.release(first) is some(Step { ticket: 2, number: 2, .. })
}

test "a revision that leaves a flip alone leaves its reading" {
  var beam = opened([datum_flip, cut])
  beam.carry_out_next()
  reading = each<Length>(3600, 3602)
  beam.measure(first, 1, reading)
  expect beam.revise_to(each([datum_flip], [datum_flip, other_cut])).discarded is none
  expect beam.done == [Done { ticket: 1, reading }]
}

test "a flip that was made can't be given another datum, or lose its need for a measurement" {
  var beam = opened([cut, datum_flip])
  for _ in 0..2 { beam.carry_out_next() }
  elsewhere = DatumFlip { datum: "end-b", expect_mm: 3600, tolerance_mm: 1.5, instruction: "turn" }
  operations = each<List<Operation>>([cut], [cut, roll], [cut, :datum_flip(elsewhere)])
  expect beam.revise_to(operations) fails :rewrites_work(2)
  expect beam.revise_to([other_cut, corrected_flips[0]]) fails :rewrites_work(1)
}

test "a flip can be corrected until a later step is done or begun" {
  var beam = opened([datum_flip, datum_flip])
  beam.carry_out_next()
  beam.measure(first, 1, 3600)
  _ = beam.release(first)
  outcome = each(Outcome.untouched, Outcome.partial, Outcome.done)
  beam.report(first, 2, outcome)

  operations: List<Operation> = [each(corrected_flips), datum_flip]
  if outcome is :untouched {
    expect beam.revise_to(operations).discarded == 3600
  } else {
    expect beam.revise_to(operations) fails :rewrites_work(1)
  }
}

test "a revision takes the beam, but only between operations and from a station that's gone" {
  var beam = opened([cut])
  job = Job("end-a", [each(cut, other_cut)])
  _ = beam.release(first)
  expect beam.revise(first, true, job) fails :outstanding(Step { ticket: 1, .. })
  expect beam.revise(second, true, job) fails :busy("saw-1")
  expect beam.revise(second, false, job) fails :unreported(Step { ticket: 1, .. })

  beam.open(second, false)
  expect beam.revise(second, true, job) fails :unreported(Step { ticket: 1, .. })
  if each(true, false) {
    beam.report(second, 1, :spoiled)
    expect beam.revise(first, true, job) fails :busy("saw-2")
    expect beam.revise(first, false, job) fails :spoiled
  } else {
    beam.report(second, 1, :untouched)
    _ = beam.revise(first, false, job)
    expect beam.holder == first and beam.job == job
  }
}
