// These tests break the rule in `State.rules` on purpose, which the commands never do.
import ./job { Flip, Job }

const saw = Session { station: "saw-1", id: "first" }

fn new_beam() -> Beam {
  Beam(Job("end-a", [:flip(Flip { instruction: "roll it over" })]))
}

fn started_beam() -> Beam {
  var beam = new_beam()
  beam.open(saw, false)
  _ = beam.release(saw)
  beam
}

fn finished_beam() -> Beam {
  var beam = started_beam()
  beam.acknowledge(saw, 1)
  beam
}

fn is_allowed(from: Beam?, to: Beam?) -> Bool {
  var before = State.new(), tx = saved_state.fake_tx("", Moment.epoch())
  if from is some(beam) { before.beams.put("post", beam) }
  var after = copy before
  if to is some(beam) { after.beams.put("post", beam) } else { after.beams.remove("post") }
  saved_state.run_rules(before, after, edit tx)
  tx.broken_rule is none
}

test "a beam can be added and can advance" {
  expect is_allowed(none, new_beam())
  expect is_allowed(started_beam(), finished_beam())
}

test "a beam can't be forgotten or set back" {
  expect not is_allowed(finished_beam(), none)
  expect not is_allowed(finished_beam(), started_beam())
  expect not is_allowed(started_beam(), new_beam())
}
