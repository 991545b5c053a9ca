import ./job { Cut, Flip }

const first = Session { station: "saw-1", id: "first" }
const second = Session { station: "saw-2", id: "second" }

const cut: Operation = :cut(Cut { datum: "end-a", at_mm: 150, instruction: "shoulder" })
const roll: Operation = :flip(Flip { instruction: "roll it over" })

// Returns a beam that `first` has open.
fn opened(operations: List<Operation>) -> Beam {
  var beam = Beam(Job { datum: "end-a", operations })
  beam.open(first, false)
  beam
}

fn Beam.carry_out_next(edit self) {
  step = @release(first) else panic("the beam is finished")
  @acknowledge(first, step.ticket)
}

// ## One operation at a time

test "operations are released in order, until the beam is finished" {
  var beam = opened([cut, roll])
  expect beam.release(first) is some(Step { ticket: 1, number: 1, operation: :cut(_), .. })
  beam.acknowledge(first, 1)
  expect beam.release(first) is some(Step { ticket: 2, number: 2, operation: :flip(_), .. })
  beam.acknowledge(first, 2)
  expect beam.release(first) is none
}

test "nothing is released while an operation is outstanding" {
  var beam = opened([cut, cut])
  _ = beam.release(first)
  expect beam.release(first) fails :outstanding(Step { ticket: 1, .. })
}

test "an acknowledgment that's repeated, late or early doesn't advance the beam" {
  var beam = opened([cut, cut, cut])
  expect beam.acknowledge(first, each(Ticket(0), Ticket(1))) fails :stale_ticket
  beam.carry_out_next()
  expect beam.acknowledge(first, 1) fails :already_done
  _ = beam.release(first)
  expect beam.acknowledge(first, 1) fails :already_done
  expect beam.acknowledge(first, 3) fails :stale_ticket
  expect beam.done.size == 1 and beam.phase is :outstanding
}

// ## One station at a time

test "only the station that has a beam open can work on it" {
  var beam = opened([cut])
  expect beam.open(second, true) fails :busy("saw-1")
  expect beam.release(second) fails :not_open
  _ = beam.release(first)
  expect beam.acknowledge(second, 1) fails :not_open
}

test "another station carries on where one left off between steps" {
  var beam = opened([cut, cut])
  beam.carry_out_next()
  beam.open(second, false)
  expect beam.release(first) fails :not_open
  expect beam.release(second)?.number == 2
}
