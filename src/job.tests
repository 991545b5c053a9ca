const cut_from_a = `{"op":"cut","datum":"end-a","at_mm":150.5,"instruction":"tenon, 38 × 100"}`
const roll = `{"op":"flip","instruction":"roll it over"}`

const turn_to_b =
  `{"op":"datum_flip","datum":"end-b","expect_mm":3600,"tolerance_mm":1.5,"instruction":"turn"}`

fn file_of(operations: [Str]) -> Text {
  `{"datum":"end-a","operations":[` + operations.join(",") + "]}"
}

fn problem_with(operations: [Str]) -> Text {
  _ = parse(file_of(operations)) catch e { return e.problem }
  "none"
}

test "a job keeps its operations in order" {
  expect parse(file_of([cut_from_a, roll])).operations == [
    :cut(Cut { datum: "end-a", at_mm: 150.5, instruction: "tenon, 38 × 100" }),
    :flip(Flip { instruction: "roll it over" }),
  ]
}

test "a job has 1 to 1,000 operations" {
  expect problem_with(List.filled(each(0, 1_001), roll)) == "a job has 1 to 1000 operations"
  expect problem_with(List.filled(each(1, 1_000), roll)) == "none"
}

test "a cut has to be measured from the datum that the beam is on" {
  expect problem_with([roll, cut_from_a.replace("end-a", "end-b")])
    == "step 2 cuts from end-b, but the datum then is end-a"
  expect problem_with([turn_to_b, cut_from_a])
    == "step 2 cuts from end-a, but the datum then is end-b"
  expect problem_with([cut_from_a, turn_to_b, roll, cut_from_a.replace("end-a", "end-b")]) == "none"
}

test "a flip that changes the datum can't lose its measurement to a slip in the file" {
  expect problem_with([turn_to_b.replace("datum_flip", "flip")]).ends_with("isn't allowed here")
  expect problem_with([turn_to_b.replace(`"expect_mm":3600,`, "")]).ends_with("is needed")
  expect problem_with([turn_to_b.replace(`"tolerance_mm":1.5,`, "")]).ends_with("is needed")
  expect problem_with([turn_to_b.replace("1.5", "-1.5")]).ends_with("must be 0 to 1000000")
}

test "a field that's unknown, repeated or out of range is refused, with where it is" {
  (right, wrong, problem) = each(
    (`"at_mm"`, `"depth":1,"at_mm"`, `": line 1: the name at column 60 isn't allowed here`),
    (`"at_mm"`, `"at_mm":1,"at_mm"`, `.at_mm": appears twice`),
    ("150.5", "150.000000000000000000005", `.at_mm": must have at most 20 digits after the point`),
    ("150.5", "1000000.001", `.at_mm": must be -1000000 to 1000000`),
    ("tenon", `\nSTEP`, `.instruction": must be one line of 1 to 200 bytes`),
    ("tenon", `\u2028STEP`, `.instruction": must be one line of 1 to 200 bytes`),
  )
  expect problem_with([cut_from_a.replace(right, wrong)]) == `"operations[0]` + problem
}

test "a problem fits on one line, whatever the file holds" {
  problem = problem_with([each(`{"op":"flip","a\nb":1}`, `{"op":"a\nb"}`, "\{\n\n")])
  expect problem != "none" and not problem.has('\n')
}

test "a file that's cut short is refused" {
  file = file_of([cut_from_a, roll])
  expect parse(file.bytes[..each(0..file.size)]) fails InvalidJob { .. }
}
