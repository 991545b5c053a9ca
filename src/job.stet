// A job is the list of operations that the shop wants done to one beam. These are its rules.
import bytes { Bytes }
import json { Json }
import ./name { Name }

const max_operations = 1_000  // This is far beyond any real beam.

// A length is rounded once, as it's read. From then on it's exact, even at the edge of a tolerance.
pub type Millimeters = Decimal(3)
pub type Length = Millimeters where -1_000_000 <= it <= 1_000_000
pub type Tolerance = Millimeters where 0 <= it <= 1_000_000

// Words for the operator. They're sent as the end of a line, so they mustn't be able to start one.
pub type Instruction = Text where is_instruction(it), "must be one line of 1 to 200 bytes"

fn is_instruction(text: Str) -> Bool {
  1 <= text.size <= 200 and not text.chars.any(c => c < ' ' or c.is_unsafe_to_print())
}

pub data Cut { datum: Name, at_mm: Length, instruction: Instruction }
pub data Flip { instruction: Instruction }

// A flip that makes `datum` the beam's datum, and has to be confirmed by a measurement.
pub data DatumFlip {
  datum: Name,
  expect_mm: Length,
  tolerance_mm: Tolerance,
  instruction: Instruction,
}

pub type Operation = cut(Cut) | flip(Flip) | datum_flip(DatumFlip)

// Only tests use this, to write job files, but it has to be beside its type.
pub Operation is Json { tag = :member("op") }

// `datum` is the one that the beam starts on.
pub type Job { pub readonly datum: Name, pub readonly operations: List<Operation> }
  // This means `cuts_from_its_datums`. It's tested on each saved job at startup, so it has to be
  // worked out in one pass.
  claim find_wrong_cut(@datum, @operations) is none

pub Job is Bytes
pub Job is Equal

// The datum that a beam is on once these operations are done.
pub spec fn datum_after(start: Name, operations: [Operation]) -> Name {
  claim result == start or any index in 0..operations.size {
    operations[index] is :datum_flip(flip) and flip.datum == result
  }

  last = operations.last() else return start
  if last is :datum_flip(flip) { return flip.datum }
  datum_after(start, operations[..operations.size - 1])
}

// The number of the last datum flip among these operations, or 0 if they have none.
pub spec fn last_flip_in(operations: [Operation]) -> Int {
  claim 0 <= result <= operations.size
  claim result == 0 or operations[result - 1] is :datum_flip(_)
  claim every index in result..operations.size { operations[index] is not :datum_flip(_) }

  last = operations.last() else return 0
  if last is :datum_flip(_) { return operations.size }
  last_flip_in(operations[..operations.size - 1])
}

pub spec fn cuts_from_its_datums(start: Name, operations: [Operation]) -> Bool {
  every index in 0..operations.size {
    if operations[index] is :cut(cut) { cut.datum == datum_after(start, operations[..index]) }
  }
}

// Whether this step differs, or only one of the jobs has it. The starting datum counts as step 0.
pub spec fn Job.differs_at(self, other: Job, step: Int) -> Bool {
  if step == 0 { return @datum != other.datum }
  @operations.get(step - 1) != other.operations.get(step - 1)
}

// Returns the number of the first step at which the jobs differ.
pub fn Job.first_difference(self, other: Job) -> Int? {
  claim (result is none) == (self == other)
  claim if result is some(step) {
    @differs_at(other, step) and every earlier in 0..step { not @differs_at(other, earlier) }
  }

  if @datum != other.datum { return 0 }
  for index, operation in @operations {
    if other.operations.get(index) != operation { return index + 1 }
  }

  if other.operations.size > @operations.size { @operations.size + 1 } else { none }
}

pub fn DatumFlip.accepts(self, reading: Length) -> Bool {
  (reading - @expect_mm).abs() <= @tolerance_mm
}

pub data InvalidJob { problem: Text }

pub fn Job.new(take datum: Name, take operations: List<Operation>) -> Job fails InvalidJob {
  claim succeeds == (1 <= operations.size <= 1_000 and cuts_from_its_datums(datum, operations))
  claim if succeeds { result.datum == datum and result.operations == operations }

  if not (1 <= operations.size <= max_operations) {
    fail InvalidJob { problem: "a job has 1 to {max_operations} operations" }
  }

  if find_wrong_cut(datum, operations) is some(wrong) {
    fail InvalidJob {
      problem: "step {wrong.step} cuts from {wrong.from}, but the datum then is {wrong.datum}",
    }
  }

  Job { datum, operations }
}

data WrongCut { step: Int, from: Name, datum: Name }

// A cut from some other datum means that the job leaves out the flip that leads to it.
fn find_wrong_cut(start: Name, operations: [Operation]) -> WrongCut? {
  claim (result is none) == cuts_from_its_datums(start, operations)

  var datum = start
  for index, operation in operations {
    invariant datum == datum_after(start, operations[..index])

    if operation is :datum_flip(flip) { datum = flip.datum }
    if operation is :cut(cut) and cut.datum != datum {
      return WrongCut { step: index + 1, from: cut.datum, datum }
    }
  }

  none
}
