import ./ids { ProblemId }
import ./report { report_on }
import ./sample { sample_problem }
import ./test_case { Input }

fn said_of(problem: Problem) -> List<Text> {
  findings(problem, problem.solutions.map(solution => report_on(problem, solution)))
    .map(finding => "{finding.title}: {finding.detail}")
}

test "the sample has one slip, one missing result and tests to spare" {
  expect said_of(sample_problem(ProblemId(1))) == [
    "32-bit sums slips through group 2, for 23 points: Add a test that it fails, with N ≤ 5,000, Q ≤ 5,000. 08-long-bright catches it, but isn't in this group (N = 200,000, Q = 1).",
    "Slow input is undecided in group 4: Run it on 11-large-wide.",
    "8 tests add nothing: Every solution here would score the same on just 4 of the 12 tests.",
  ]
}

test "a correct solution that fails a test is reported first" {
  var problem = sample_problem(ProblemId(1))
  problem.record(problem.tests[4].id, problem.solutions[0].id, :crashed)
  expect said_of(problem)[0]
    == "Prefix sums fails groups 2 and 4, which it should pass: It fails 05-mid-random. Check the solution, the test and its sizes."
}

test "a solution that gets the right total from the wrong groups isn't as deserved" {
  var problem = sample_problem(ProblemId(1))
  third = copy problem.groups[2]
  problem.change_group(third, 23, third.limits)
  var solution = copy problem.solutions[3]
  solution.intent.earns.push(problem.groups[2].id)
  report = report_on(problem, solution)
  expect (report.score.least, report.score.most, report.deserved) == (34, 34, 34)
  expect report.standings == [:earned, :slips_through, :wrongly_failed, :stopped]
  expect not report.is_as_deserved()
}

test "weak groups, stray tests and an odd total are pointed out" {
  var problem = sample_problem(ProblemId(1))
  n = problem.dimensions[0].id
  for solution in copy problem.solutions { problem.remove_solution(solution.id) }
  problem.add_group(5, Map.of_pairs([(n, 70)]))
  problem.add_group(5, Map.of_pairs([(n, 0)]))
  problem.add_test("stray", Input { sizes: Map.of_pairs([(n, 200_001)]) })
  expect said_of(problem) == [
    "Group 6 has no tests: It can't award its points until there's a test with N ≤ 0.",
    "No test reaches the limits of group 5: N may be 70, but its tests stop at 60.",
    "1 test fits no group: No score depends on stray. A size is too large.",
    "The groups add up to 110 points: A problem is usually worth 100.",
  ]
}

test "tests that are out of a group only for want of a size are pointed out" {
  var problem = sample_problem(ProblemId(1))
  var limits = copy problem.groups[2].limits
  limits[problem.add_dimension("max A")] = 1_000
  problem.change_group(copy problem.groups[2], 19, limits)
  expect said_of(problem).has(
    "3 tests may be missing from group 3: Fill in the sizes of 02-one-lantern, 07-long-random and 08-long-bright. Scores may change when you do."
  )
}

test "a test with no sizes is in no group, but isn't said to make no difference" {
  var problem = sample_problem(ProblemId(1))
  bare = problem.add_test("bare", Input {})
  for solution in copy problem.solutions { problem.accept_missing(solution.id) }
  problem.record(bare, problem.solutions[0].id, :crashed)
  expect said_of(problem).filter(it => it.contains("bare")) == [
    "Prefix sums is undecided in groups 1, 2, 3 and 4: Fill in the N of bare. Fill in the Q of bare.",
    "1 test may be missing from groups 1, 2, 3 and 4: Fill in the sizes of bare. Scores may change when you do.",
  ]
}

test "a size is asked for only if an undecided group that the test may join limits it" {
  var problem = sample_problem(ProblemId(1))
  for (at, name) in [(0, "max A"), (2, "K")] {
    var limits = copy problem.groups[at].limits
    limits[problem.add_dimension(name)] = 100
    problem.change_group(copy problem.groups[at], problem.groups[at].points, limits)
  }

  expect said_of(problem).has(
    "Short array is undecided in groups 1 and 3: Fill in the K of 07-long-random and 08-long-bright."
  )
  expect said_of(problem).has(
    "Off by one is undecided in groups 1 and 3: Fill in the max A of 02-one-lantern. Fill in the K of 02-one-lantern and 08-long-bright."
  )
}
