import ./ids { ProblemId }
import ./solution { Intent }
import ./test_case { Input }

test "a test that catches nothing can still have a reason to stay or go" {
  var problem = Problem(ProblemId(1), "Sums")
  n = problem.add_dimension("N")
  problem.add_group(100, Map.of_pairs([(n, 10)]))
  model = problem.add_solution("Model", Intent { kind: :correct })
  for size in [1, 2, 11] {
    problem.add_test("n{size}", Input { sizes: Map.of_pairs([(n, size)]) })
  }

  problem.record(problem.tests[0].id, model, :accepted)
  tests = problem.tests
  expect why_kept(problem, tests[0], tests[..1]) == "Without it, group 1 would have no tests."
  expect why_kept(problem, tests[1], tests) == "May yet catch Model."
  expect why_kept(problem, tests[2], tests) == "It fits no group, so check its sizes."
  expect why_dropped(problem, tests[1], tests[..1]) == "Its missing results can't change a score."
}
