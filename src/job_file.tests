import ./protocol

pub const cut_from_a = `{"op":"cut","datum":"end-a","at_mm":150.5,"instruction":"tenon, 38 × 100"}`
pub const roll = `{"op":"flip","instruction":"roll it over"}`

pub const flip_to_b =
  `{"op":"datum_flip","datum":"end-b","expect_mm":3600,"tolerance_mm":1.5,"instruction":"turn"}`

pub fn file_of(operations: [Str]) -> Text {
  `{"datum":"end-a","operations":[` + operations.join(",") + "]}"
}

pub fn problem_with(operations: [Str]) -> Text {
  _ = parse(file_of(operations)) catch e { return e.problem }
  "none"
}

test "a job keeps its operations in order" {
  expect parse(file_of([cut_from_a, roll])).operations == [
    :cut(Cut { datum: "end-a", at_mm: 150.5, instruction: "tenon, 38 × 100" }),
    :flip(Flip { instruction: "roll it over" }),
  ]
}

test "any operation that's written to a file is read back whole" (operation: Operation) {
  start = if operation is :cut(cut) { cut.datum } else { "end-a" }
  file = `{"datum":"` + start + `","operations":[` + json.encode(operation) + "]}"
  expect parse(file).operations == [operation]
}

test "a flip that changes the datum can't lose its measurement to a slip in the file" {
  expect problem_with([flip_to_b.replace("datum_flip", "flip")]).ends_with("isn't allowed here")
  expect problem_with([flip_to_b.replace(`"expect_mm":3600,`, "")]).ends_with("is needed")
  expect problem_with([flip_to_b.replace(`"tolerance_mm":1.5,`, "")]).ends_with("is needed")
  expect problem_with([flip_to_b.replace("1.5", "-1.5")]).ends_with("must be 0 to 1000000")
}

test "a field that's unknown, repeated or out of range is refused, with where it is" {
  (right, wrong, problem) = each(
    (`"at_mm"`, `"depth":1,"at_mm"`, `": line 1: the name at column 60 isn't allowed here`),
    (`"at_mm"`, `"at_mm":1,"at_mm"`, `.at_mm": appears twice`),
    ("150.5", "150.000000000000000000005", `.at_mm": must have at most 20 digits after the point`),
    ("150.5", "1000000.001", `.at_mm": must be -1000000 to 1000000`),
    ("tenon", `\nSTEP`, `.instruction": must be one line of 1 to 200 bytes`),
    ("tenon", `\u2028STEP`, `.instruction": must be one line of 1 to 200 bytes`),
  )
  expect problem_with([cut_from_a.replace(right, wrong)]) == `"operations[0]` + problem
}

test "a problem fits on one line, whatever the file holds" {
  problem = problem_with([each(`{"op":"flip","a\nb":1}`, `{"op":"a\nb"}`, "\{\n\n")])
  expect problem != "none" and not problem.has('\n')
}

test "a file that's cut short is refused" {
  file = file_of([cut_from_a, roll])
  expect parse(file.bytes[..each(0..file.size)]) fails InvalidJob { .. }
}

// ## Lengths

// Returns what this text means as a reading, a cut, an expected measurement and a tolerance.
fn meanings(written: Str) -> List<Millimeters?> {
  [as_reading(written), as_field(cut_from_a, "150.5", written)]
    + [as_field(flip_to_b, "3600", written), as_field(flip_to_b, "1.5", written)]
}

fn as_reading(written: Str) -> Millimeters? {
  request = protocol.parse("MEASURE post 1 {written}") catch :bad_arguments { return none }
  if request is :work(_, :mistyped_reading(_)) { return none }
  :work(_, :measure(_, reading)) = request else panic("that's a MEASURE")
  reading
}

fn as_field(operation: Str, field: Str, written: Str) -> Millimeters? {
  job = parse(file_of([operation.replace(field, written)])) catch _ { return none }
  match job.operations[0] {
    :cut(cut) => cut.at_mm
    :datum_flip(flip) => if field == "3600" { flip.expect_mm } else { flip.tolerance_mm }
    :flip(_) => panic("a flip has no length")
  }
}

type Thousandths = Int where 0 <= it <= 1_000_000_001
type Digit = Int where 0 <= it <= 9
type Shift = Int where 0 <= it <= 3

// Places 5 to 20.
type LaterDigits = List<Digit> where it.size <= 16

test "every length is rounded by its fourth place alone, and then held to its limits" (
  thousandths: Thousandths,
  fourth: Digit,
  later: LaterDigits,
  is_negative: Bool,
  shift: Shift,
) {
  magnitude = thousandths + (if fourth >= 5 { 1 } else { 0 })
  rounded = Millimeters.units(if is_negative { -magnitude } else { magnitude })
  length: Millimeters? = if magnitude <= 1_000_000_000 { rounded } else { none }
  tolerance = if rounded >= 0 { length } else { none }

  // The point is moved `shift` places to the left, and an exponent makes up for that.
  scale = 10.pow(3 + shift)
  start = "{if is_negative { "-" } else { "" }}{thousandths / scale}."
    + "{(thousandths % scale).zero_pad(3 + shift)}{fourth}"
  exponent = if shift == 0 { "" } else { "e{shift}" }
  for rest in [later.map(digit => "{digit}").join(""), "9".repeat(16), "0".repeat(16)] {
    expect meanings(start + rest + exponent) == [length, length, length, tolerance]
  }
}

test "a length's limits apply once it's rounded" {
  most: Millimeters = 1_000_000
  expect meanings("1000000.00049999999999999999") == [most, most, most, most]
  expect meanings("-1000000.0004") == [-most, -most, -most, none]
  expect meanings("-0.0004") == [0, 0, 0, 0]
  expect meanings("-0.0005") == [-0.001, -0.001, -0.001, none]
  expect meanings(each("1000000.0005", "-1000000.0005")) == [none, none, none, none]
}

test "zeros at the end aren't decimal places, and an exponent moves the point first" {
  expect meanings(each("1.5" + "0".repeat(40), "15000e-4", "0.15E+1")) == [1.5, 1.5, 1.5, 1.5]
  expect meanings("1.0005" + "0".repeat(40)) == [1.001, 1.001, 1.001, 1.001]
  expect meanings(each("1e-20", "0e999")) == [0, 0, 0, 0]
  expect meanings(each("1e-21", "5.551115123125783e-17")) == [none, none, none, none]
}

test "a length that's malformed or huge is refused, however many places it has" {
  written = each(
    "1,0005",
    "1.0005x",
    "1.0.0005",
    "--1.0005",
    "1_0.0005",
    "1.0005e",
    "NaN",
    "-",
    "1e999",
    "1e-999",
    "9".repeat(15) + ".9995",
    "9".repeat(40) + ".0005",
    "1e" + "9".repeat(30),
  )
  expect meanings(written) == [none, none, none, none]
}

test "MEASURE and JSON each have their own ways to spell a number" {
  fraction = each("5", "50004")
  expect meanings(each("+0.{fraction}", "00.{fraction}", ".{fraction}")) == [0.5, none, none, none]
  expect meanings(each("0.{fraction}e0000", `"0.` + fraction + `"`)) == [none, 0.5, 0.5, 0.5]

  in_quotes = each("+0.{fraction}", "00.{fraction}", " 0.{fraction}", "0.{fraction}e0")
  expect as_field(cut_from_a, "150.5", json.quote(in_quotes)) is none
}

test "a length in a job is refused with what's wrong with it" {
  (wrong, problem) = each(
    ("true", "must be a number"),
    (`"long"`, "must be a number"),
    ("null", "is null"),
    ("1e99", "is out of range"),
  )
  expect problem_with([cut_from_a.replace("150.5", wrong)]) == `"operations[0].at_mm": ` + problem
}
