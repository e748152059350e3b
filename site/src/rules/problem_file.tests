import ./ids { DimensionId, ProblemId }
import ./problem { NamedDimension }
import ./refusal { Refusal }
import ./sample { sample_problem }
import ./test_case { Input }

test "a problem reads back from its file" {
  var problem = sample_problem(ProblemId(1))
  problem.rename("등불 \"축제\"")
  problem.pin_test(problem.tests[0].id, true)
  expect read_problem(write(problem)) == problem
}

test "a file that has been damaged is refused" {
  (part, damaged) = each(
    ("bank/1", "bank/2"),
    (`"points": 11`, `"points": 0`),
    (`"id": 15`, `"id": 14`),
    (`"id": 13`, `"id": 0`),
    (`"last_id": 25`, `"last_id": 24`),
    (`"last_id": 25`, `"last_id": 9223372036854775807`),
    (`"02-one-lantern"`, `"01-SAMPLE"`),
    (`"Lantern Festival"`, `" "`),
  )
  text = write(sample_problem(ProblemId(1)))
  expect text.contains(part) and read_problem(text.replace(part, damaged)) is none
}

test "a size or a limit that the problem doesn't have stays out of its file" {
  var problem = sample_problem(ProblemId(1))
  (n, unknown) = (problem.dimensions[0].id, DimensionId(99))
  problem.add_group(5, Map.of_pairs([(unknown, 1), (n, 7)]))
  problem.change_group(copy problem.groups[0], 11, Map.of_pairs([(unknown, 1)]))
  expect problem.groups.map(group => group.limits.size) == [0, 2, 2, 2, 1]
  rows = [NamedDimension { id: n, name: "N" }, NamedDimension { id: each(unknown, n), name: "M" }]
  expect problem.set_dimensions(rows) fails Refusal.gone
  expect read_problem(write(problem)) == problem
}

test "a file that has nearly the highest id can't be taken past it" {
  text = write(sample_problem(ProblemId(1))).replace(`"last_id": 25`, `"last_id": 4294967294`)
  var problem = read_problem(text) else panic("that id is allowed")
  problem.add_test("last", Input {})
  expect problem.add_test("one more", Input {}) fails Refusal.out_of_ids
  expect read_problem(write(problem)) == problem
}
