// The format of a job file, which README.md describes.
import json { Json }
import ./job { Cut, DatumFlip, Flip, Instruction, InvalidJob, Job, Millimeters, Operation }
import ./name { Name }
import ./rounding { Rounded }

pub fn parse(file: [u8]) -> Job fails InvalidJob {
  // A misspelled field is refused, since skipping it could drop something that the shop relies on.
  contents = json.decode_strict<JobFile>(file) catch e { fail InvalidJob { problem: "{e}" } }
  Job(contents.datum, contents.operations.map(written => written.to_operation()))
}

// What a job file holds, before it's checked. It has types of its own so that reading its lengths
// has no bearing on the ones that are saved.
data JobFile { datum: Name, operations: List<FileOperation> }
JobFile is Json

type FileOperation = cut(FileCut) | flip(Flip) | datum_flip(FileDatumFlip)
FileOperation is Json { tag = :member("op") }

type FileLength = Rounded where -1_000_000 <= it <= 1_000_000
type FileTolerance = Rounded where 0 <= it <= 1_000_000

data FileCut { datum: Name, at_mm: FileLength, instruction: Instruction }

data FileDatumFlip {
  datum: Name,
  expect_mm: FileLength,
  tolerance_mm: FileTolerance,
  instruction: Instruction,
}

fn FileOperation.to_operation(self) -> Operation {
  match self {
    :cut(cut) => :cut(Cut {
      datum: cut.datum,
      at_mm: Millimeters.units(cut.at_mm.units),
      instruction: cut.instruction,
    })
    :flip(flip) => :flip(flip)
    :datum_flip(flip) => :datum_flip(DatumFlip {
      datum: flip.datum,
      expect_mm: Millimeters.units(flip.expect_mm.units),
      tolerance_mm: Millimeters.units(flip.tolerance_mm.units),
      instruction: flip.instruction,
    })
  }
}
