import ./helpers { Timed, change_limit, race, rerun, timed_problem }
import ./ids { ProblemId }
import ./report { report_on }
import ./sample { sample_problem }
import ./test_case { Input, Verdict }

fn said_of(problem: Problem) -> List<Text> {
  findings(problem, problem.solutions.map(solution => report_on(problem, solution)))
    .map(finding => "{finding.title}: {finding.detail}")
}

test "the sample has one slip, one missing result and tests to spare" {
  expect said_of(sample_problem(ProblemId(1))) == [
    "32-bit sums slips through group 2, for 23 points: Add a test that it fails, with N ≤ 5,000, Q ≤ 5,000. 08-long-bright catches it, but isn't in this group (N = 200,000, Q = 1).",
    "Slow input is undecided in group 4: Run it on 11-large-wide.",
    "7 tests add nothing: Every solution here would score the same on just 5 of the 12 tests.",
  ]
}

test "a correct solution that fails a test is reported first" {
  var problem = sample_problem(ProblemId(1))
  problem.record(problem.tests[4].id, problem.solutions[0].id, :crashed)
  expect said_of(problem)[0]
    == "Prefix sums fails groups 2 and 4, which it should pass: It fails 05-mid-random. Check the solution, the test and its sizes."
}

test "a solution that gets the right total from the wrong groups isn't as deserved" {
  var problem = sample_problem(ProblemId(1))
  third = copy problem.groups[2]
  problem.change_group(third, 23, third.limits)
  var solution = copy problem.solutions[3]
  solution.intent.earns.push(problem.groups[2].id)
  report = report_on(problem, solution)
  expect (report.score.least, report.score.most, report.deserved) == (34, 34, 34)
  expect report.standings == [:earned, :slips_through, :wrongly_failed, :stopped]
  expect not report.is_as_deserved()
}

test "weak groups, stray tests and an odd total are pointed out" {
  var problem = sample_problem(ProblemId(1))
  n = problem.dimensions[0].id
  for solution in copy problem.solutions { problem.remove_solution(solution.id) }
  problem.add_group(5, Map.of_pairs([(n, 70)]))
  problem.add_group(5, Map.of_pairs([(n, 0)]))
  problem.add_test("stray", Input { sizes: Map.of_pairs([(n, 200_001)]) })
  expect said_of(problem) == [
    "Group 6 has no tests: It can't award its points until there's a test with N ≤ 0.",
    "No test reaches the limits of group 5: N may be 70, but its tests stop at 60.",
    "1 test fits no group: No score depends on stray. A size is too large.",
    "The groups add up to 110 points: A problem is usually worth 100.",
  ]
}

test "tests that are out of a group only for want of a size are pointed out" {
  var problem = sample_problem(ProblemId(1))
  var limits = copy problem.groups[2].limits
  limits[problem.add_dimension("max A")] = 1_000
  problem.change_group(copy problem.groups[2], 19, limits)
  expect said_of(problem).has(
    "3 tests may be missing from group 3: Fill in the sizes of 02-one-lantern, 07-long-random and 08-long-bright. Scores may change when you do."
  )
}

test "a test with no sizes is in no group, but isn't said to make no difference" {
  var problem = sample_problem(ProblemId(1))
  bare = problem.add_test("bare", Input {})
  for solution in copy problem.solutions { problem.accept_missing(solution.id) }
  problem.record(bare, problem.solutions[0].id, :crashed)
  expect said_of(problem).filter(it => it.contains("bare")) == [
    "Prefix sums is undecided in groups 1, 2, 3 and 4: Fill in the N of bare. Fill in the Q of bare.",
    "1 test may be missing from groups 1, 2, 3 and 4: Fill in the sizes of bare. Scores may change when you do.",
  ]
}

test "a size is asked for only if an undecided group that the test may join limits it" {
  var problem = sample_problem(ProblemId(1))
  for (at, name) in [(0, "max A"), (2, "K")] {
    var limits = copy problem.groups[at].limits
    limits[problem.add_dimension(name)] = 100
    problem.change_group(copy problem.groups[at], problem.groups[at].points, limits)
  }

  expect said_of(problem).has(
    "Short array is undecided in groups 1 and 3: Fill in the K of 07-long-random and 08-long-bright."
  )
  expect said_of(problem).has(
    "Off by one is undecided in groups 1 and 3: Fill in the max A of 02-one-lantern. Fill in the K of 02-one-lantern and 08-long-bright."
  )
}

fn said_of_times(problem: Problem) -> List<Text> {
  said_of(problem).filter(it => it.contains("time limit"))
}

fn said_of_race_at(limit: Int) -> List<Text> {
  var problem = race()
  change_limit(edit problem, limit)
  said_of_times(problem)
}

test "a pass in over half the limit, and a failure within twice the limit, are pointed out" {
  expect said_of_race_at(799) == [
    "Fast takes over half the time limit on c: It needs 400 ms of the 799 ms allowed, so a student with the same idea may not pass.",
  ]
  expect said_of_race_at(each(800, 899)).is_empty()
  expect said_of_race_at(each(900, 1_000)) == [
    "Square would pass group 2 at twice the time limit: Its longest time there is 1,800 ms, on e. Add a harder test, or lower the limit.",
  ]
}

test "a solution that the limit wrongly stops points to the limit" {
  expect said_of_race_at(399) == [
    "Fast fails group 2, which it should pass: It fails c. Check the time limit, the solution, the test and its sizes.",
  ]
}

test "twice the limit may be over 60 s, but a stopped run isn't known to pass there" {
  verdict = each(Verdict.accepted, Verdict.too_slow)
  var problem = race()
  change_limit(edit problem, 60_000)
  rerun(edit problem, "Square", "e", verdict, 120_000)
  expect said_of_times(problem).size == if verdict == :accepted { 1 } else { 0 }
}

test "the advice about times is given just when the standings at other limits call for it" (
  drawn: Timed,
) {
  problem = timed_problem(drawn)
  (limit, said) = (drawn.limit + 1, said_of(problem))
  var doubled = copy problem
  change_limit(edit doubled, 2 * limit)
  for solution in problem.solutions {
    (now, later) = (report_on(problem, solution).standings, report_on(doubled, solution).standings)
    var is_close = false
    for at, group in problem.groups {
      times = problem.tests
        .filter(test => group.holds(test))
        .filter_map(test => test.time_of(solution.id))
      if now[at] == :earned and times.any(time => 2 * time > limit) { is_close = true }
      expect said.any(it => it.starts_with("{solution.name} would pass group {at + 1}"))
        == (now[at] == :stopped and later[at] == :slips_through)
    }

    expect said.any(it => it.starts_with("{solution.name} takes over half")) == is_close
  }
}
