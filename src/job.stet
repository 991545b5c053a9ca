// A job is the list of operations that the shop wants done to one beam. README.md shows its file.
import io
import json { Json }
import ./name { Name }

// These limits are far beyond any real beam.
const max_operations = 1_000
const max_file_size = 1 << 20

// Lengths are exact, so a measurement at the very edge of a tolerance is never rounded either way.
pub type Millimeters = Decimal(3)
pub type Length = Millimeters where -1_000_000 <= it <= 1_000_000
pub type Tolerance = Millimeters where 0 <= it <= 1_000_000

// Words for the operator. They're sent as the end of a line, so they mustn't be able to start one.
pub type Instruction = Text where is_instruction(it), "must be one line of 1 to 200 bytes"

fn is_instruction(text: Str) -> Bool {
  1 <= text.size <= 200 and not text.chars.any(c => c < ' ' or c.is_unsafe_to_print())
}

pub data Cut { datum: Name, at_mm: Length, instruction: Instruction }
pub data Flip { instruction: Instruction }

// A flip that makes `datum` the beam's datum, and has to be confirmed by a measurement.
pub data DatumFlip {
  datum: Name,
  expect_mm: Length,
  tolerance_mm: Tolerance,
  instruction: Instruction,
}

pub type Operation = cut(Cut) | flip(Flip) | datum_flip(DatumFlip)
pub Operation is Json { tag = :member("op") }

// `datum` is the one that the beam starts on.
pub data Job { datum: Name, operations: List<Operation> }
pub Job is Json

pub fn DatumFlip.accepts(self, reading: Length) -> Bool {
  (reading - @expect_mm).abs() <= @tolerance_mm
}

pub data InvalidJob { problem: Text }

// Reads the job for a beam from the shop's folder, or returns none if there's no such file.
pub fn load(folder: Path, beam: Name) -> Job? fails InvalidJob {
  file = io.read("{folder}/{beam}.json", max_file_size) catch e {
    if e.reason is :missing { return none }
    fail InvalidJob { problem: "the file can't be read ({e.reason})" }
  }

  parse(file)
}

fn parse(file: [u8]) -> Job fails InvalidJob {
  // A misspelled field is refused, since skipping it could drop something that the shop relies on.
  job = json.decode_strict<Job>(file) catch e { fail InvalidJob { problem: "{e}" } }
  if not (1 <= job.operations.size <= max_operations) {
    fail InvalidJob { problem: "a job has 1 to {max_operations} operations" }
  }

  check_datums(job)
  job
}

// A cut from some other datum means that the job leaves out the flip that leads to it.
fn check_datums(job: Job) {
  var datum = job.datum
  for index, operation in job.operations {
    if operation is :datum_flip(flip) { datum = flip.datum }
    if operation is :cut(cut) and cut.datum != datum {
      fail InvalidJob {
        problem: "step {index + 1} cuts from {cut.datum}, but the datum then is {datum}",
      }
    }
  }
}
