import ./job_file { cut_from_a, file_of, flip_to_b, parse, problem_with, roll }

test "a job has 1 to 1,000 operations" {
  expect problem_with(List.filled(each(0, 1_001), roll)) == "a job has 1 to 1000 operations"
  expect problem_with(List.filled(each(1, 1_000), roll)) == "none"
}

test "a cut has to be measured from the datum that the beam is on" {
  expect problem_with([roll, cut_from_a.replace("end-a", "end-b")])
    == "step 2 cuts from end-b, but the datum then is end-a"
  expect problem_with([flip_to_b, cut_from_a])
    == "step 2 cuts from end-a, but the datum then is end-b"
  expect problem_with([cut_from_a, flip_to_b, roll, cut_from_a.replace("end-a", "end-b")]) == "none"
}

test "two jobs first differ at a step that's changed, moved, added or removed" {
  (operations, step) = each<(List<Str>, Int?)>(
    ([cut_from_a, roll], none),
    ([roll, cut_from_a], 1),
    ([cut_from_a, flip_to_b], 2),
    ([cut_from_a], 2),
    ([cut_from_a, roll, roll], 3),
  )
  (job, other) = (parse(file_of([cut_from_a, roll])), parse(file_of(operations)))
  expect job.first_difference(other) == step and other.first_difference(job) == step
}

test "a starting datum is step 0, and every field counts once it's rounded" {
  file = file_of([cut_from_a])
  job = parse(file)
  expect job.first_difference(parse(file.replace("end-a", "end-b"))) == 0
  expect job.first_difference(parse(file.replace("tenon", "Tenon"))) == 1
  expect job.first_difference(parse(file.replace("150.5", "150.5005"))) == 1
  expect job.first_difference(parse(file.replace("150.5", "150.5004"))) is none
}
