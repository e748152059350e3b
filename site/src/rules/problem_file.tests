import ./ids { ProblemId }
import ./sample { sample_problem }

test "a problem reads back from its file" {
  var problem = sample_problem(ProblemId(1))
  problem.name = "등불 \"축제\""
  problem.pin_test(problem.tests[0].id, true)
  expect read_problem(write(problem)) == problem
}

test "a file that has been damaged is refused" {
  (part, damaged) = each(
    ("bank/1", "bank/2"),
    (`"points": 11`, `"points": 0`),
    (`"id": 15`, `"id": 14`),
    (`"id": 13`, `"id": 0`),
    (`"last_id": 25`, `"last_id": 24`),
    (`"last_id": 25`, `"last_id": 9223372036854775807`),
    (`"02-one-lantern"`, `"01-SAMPLE"`),
    (`"Lantern Festival"`, `" "`),
  )
  text = write(sample_problem(ProblemId(1)))
  expect text.contains(part) and read_problem(text.replace(part, damaged)) is none
}
