// These tests break the rules in `State.rules` on purpose, which the commands never do. A Beam's
// fields can't be written from here, so each swaps a row for one that has a different history.
import ./beam { Outcome }
import ./job { Cut, DatumFlip, Job, Length, Operation }

const east = Session { station: "east", id: "first" }
const west = Session { station: "west", id: "second" }

const cut: Operation = :cut(Cut { datum: "a", at_mm: 150, instruction: "shoulder" })

const datum_flip: Operation =
  :datum_flip(DatumFlip { datum: "a", expect_mm: 3600, tolerance_mm: 1, instruction: "turn" })

type Move = next | report(Outcome) | measure(Length) | discard_reading | open(Session) | close

// Returns a beam that `east` opened, after these moves by whoever had it.
fn beam_after(
  moves: [Move],
  operations: [Operation] = [datum_flip, cut, cut],
  datum: Name = "a",
) -> Beam {
  var beam = Beam(Job(datum, operations))
  beam.open(east, false)
  for move in moves {
    holder = beam.holder else east
    match move {
      :next => _ = beam.release(holder)
      :report(outcome) => beam.report(holder, beam.last_ticket, outcome)
      :measure(reading) => beam.measure(holder, beam.done[0].ticket, reading)
      :discard_reading => beam.discard_reading(holder, beam.done[0].ticket)
      :open(session) => beam.open(session, false)
      :close => beam.close(holder)
    }
  }

  beam
}

// Returns why the store would refuse this change to a row, if it would.
fn fault_in(from: Beam?, to: Beam?, connected: [Session] = [east, west]) -> changes.Fault? {
  var before = State.new(), tx = saved_state.fake_tx("", Moment.epoch())
  for session in connected { before.connect(session) }
  if from is some(beam) { before.beams.put("post", beam) }
  var after = copy before
  if to is some(beam) { after.beams.put("post", beam) } else { after.beams.remove("post") }
  saved_state.run_rules(before, after, edit tx)
  fault = changes.find_fault(from, to, before.is_in_use(from))
  expect (tx.broken_rule is none) == (fault is none)
  fault
}

fn fault_between(from: [Move], to: [Move], connected: [Session] = [east, west]) -> changes.Fault? {
  fault_in(beam_after(from), beam_after(to), connected)
}

const flipped: List<Move> = [:next, :report(:done)]
const dropped: List<Move> = [:next, :open(west)]

test "a beam can be added and can advance, one request at a time" {
  moves: List<Move> = dropped
    + [:report(:partial), :next, :report(:done), :measure(0), :measure(3600), :close]
    + [:open(east), :next, :report(:untouched), :next, :report(:spoiled)]
  expect fault_in(none, beam_after([])) is none
  for count, move in moves {
    connected: List<Session> = if move is :open(session) { [session] } else { [east, west] }
    expect fault_between(moves[..count], moves[..count + 1], connected) is none
  }
}

test "a beam can't be forgotten, set back, or added with a history" {
  expect fault_in(beam_after(flipped), none) == :forgotten
  expect fault_in(none, beam_after([:next])) == :added_with_history

  expect fault_between(flipped, [:next]) == :set_back
  expect fault_between([:next], []) == :set_back
  expect fault_between(flipped, [:next, :report(:untouched)] + flipped) == :set_back
}

const wider_flip: Operation =
  :datum_flip(DatumFlip { datum: "a", expect_mm: 3600, tolerance_mm: 5, instruction: "turn" })

const flip_to_b: Operation =
  :datum_flip(DatumFlip { datum: "b", expect_mm: 3600, tolerance_mm: 1, instruction: "turn" })

const confirmed: List<Move> = flipped + [:measure(3600)]

test "a job can be swapped before its first release, and then only for one that keeps its work" {
  expect fault_in(beam_after([]), beam_after([], [cut])) is none
  expect fault_in(beam_after(flipped), beam_after(flipped, [datum_flip])) is none
  expect fault_in(beam_after(flipped), beam_after(flipped, [cut, cut, cut])) == :work_rewritten
  expect fault_in(beam_after(flipped), beam_after(flipped, [flip_to_b])) == :work_rewritten
  expect fault_in(beam_after(flipped), beam_after(flipped, [datum_flip], "b")) == :work_rewritten

  begun = confirmed + [:next, :report(each(Outcome.partial, Outcome.done))]
  expect fault_in(beam_after(begun), beam_after(begun, [datum_flip, cut])) is none
  rewritten = each<List<Operation>>([datum_flip, datum_flip], [wider_flip, cut])
  expect fault_in(beam_after(begun), beam_after(begun, rewritten)) == :work_rewritten
}

test "a job is revised only between operations, in a save that does nothing else" {
  untouched: List<Move> = [:next, :report(:untouched)]
  (from, to) = each<(List<Move>, List<Move>)>(
    ([:next], [:next]),
    (dropped, dropped),
    ([:next], untouched),
    ([:next, :report(:spoiled)], [:next, :report(:spoiled)]),
    (confirmed, confirmed + [:next]),
    (untouched, untouched + untouched),
    (untouched, flipped),
    (flipped, flipped + [:close]),
  )
  expect fault_in(beam_after(from), beam_after(to, [datum_flip, cut])) == :revised_out_of_turn

  begun = beam_after([:next, :report(:partial)])
  expect fault_in(begun, beam_after(untouched, [datum_flip])) == :wrong_begun_mark
}

test "a revision takes a beam only from a station that's gone" {
  taken = beam_after(flipped + [:open(west)], [datum_flip])
  expect fault_in(beam_after(flipped), taken, [west]) is none
  expect fault_in(beam_after(flipped), taken) == :taken_from_holder
}

test "a revision discards the reading of a flip that it changes, and touches no other" {
  was = beam_after(confirmed)
  expect fault_in(was, beam_after(flipped, [wider_flip])) is none
  expect fault_in(was, beam_after(confirmed, [datum_flip])) is none

  expect fault_in(was, beam_after(confirmed, [wider_flip])) == :wrong_revised_reading
  expect fault_in(was, beam_after(flipped, [datum_flip])) == :wrong_revised_reading
  expect fault_in(beam_after(flipped), beam_after(confirmed, [datum_flip]))
    == :wrong_revised_reading
}

test "a spoiled beam can't be revived" {
  revived = each<List<Move>>([:next], [:next, :report(:untouched)], flipped)
  expect fault_between([:next, :report(:spoiled)], revived) == :revived
}

test "only its connected holder spoils a beam between operations, in a save that does no more" {
  spoiled = flipped + [:report(:spoiled)]
  expect fault_between(flipped, spoiled) is none
  expect fault_between(flipped, spoiled, [west]) == :not_holders_work
  expect fault_between([:next], spoiled) == :advanced_out_of_turn
  expect fault_between(confirmed, spoiled) == :measured_out_of_turn
  expect fault_between(spoiled, flipped) == :revived
}

test "a beam can't be taken from a station that's connected" {
  expect fault_between([], [:open(west)]) == :taken_from_holder
  expect fault_between([], [:open(west)], [west]) is none
}

test "a doubt can't be cleared, except by the connection that was asked" {
  answer: List<Move> = [:report(each(Outcome.all))]
  expect fault_between(dropped, dropped + answer) is none
  expect fault_between(dropped, dropped + answer, [east]) == :not_holders_work
  expect fault_between(dropped, dropped + [:open(east)] + answer, [east]) == :not_holders_work
  expect fault_between(dropped + [:close], dropped + answer) == :not_holders_work
}

test "a doubt can't be passed over, made up or blamed on another station" {
  expect fault_between([:next], [:open(west), :next], [west]) == :wrong_doubt
  expect fault_between([:next], dropped + [:report(:untouched)], [west]) == :not_holders_work
  expect fault_between([:next], dropped + [:open(east)]) == :wrong_doubt
  expect fault_between(dropped, [:open(west), :next, :open(east), :open(west)]) == :wrong_doubt
  expect fault_between(dropped, [:open(west), :next]) == :released_out_of_turn
}

test "an operation can't be released over another, or done without being released" {
  expect fault_between([:next], [:next, :report(:untouched), :next]) == :released_out_of_turn
  expect fault_between([:next, :report(:untouched)], [:next]) == :released_out_of_turn
  expect fault_between([], flipped) == :released_out_of_turn
  expect fault_between([:next, :report(:untouched)], flipped) == :advanced_out_of_turn
}

test "a flip's reading can't be changed, except by its connected holder and by itself" {
  measured = flipped + [:measure(3600)]
  expect fault_between(flipped, measured) is none
  expect fault_between(flipped, measured, [west]) == :not_holders_work
  expect fault_between(flipped, measured + [:open(west)], [west]) == :not_holders_work
  expect fault_between([:next], measured) == :advanced_out_of_turn
  expect fault_between(flipped, measured + [:next]) == :released_out_of_turn

  expect fault_between(measured, flipped) is none
  expect fault_between(measured, flipped, [west]) == :not_holders_work
  remeasure = each<Move>(:measure(3601), :discard_reading)
  settled: List<Move> = [:next, remeasure, :report(each(Outcome.all))]
  expect fault_between(measured + [:next], measured + settled) == :measured_out_of_turn
}

test "a flip can be given a reading after a cut is released, but not after another datum flip is" {
  later = each<List<Move>>([:next], dropped, [:next, :report(:done)])
  (from, to) = (confirmed + later, flipped + [:measure(3601)] + later)
  expect fault_between(from, to) is none
  expect fault_in(
    beam_after(from, [datum_flip, datum_flip]),
    beam_after(to, [datum_flip, datum_flip]),
  ) == :measured_out_of_turn
}

test "the mark on a begun step can't be lost or made up" {
  partial: List<Move> = [:next, :report(:partial)]
  untouched: List<Move> = [:next, :report(:untouched)]
  expect fault_between(partial, untouched) == :wrong_begun_mark
  expect fault_between(untouched, partial) == :wrong_begun_mark
}
