part of proposal

// A dropped test isn't needed in any set that has all of the kept ones.
proof fn is_not_needed(test: TestCase, kept: [TestCase], left: [TestCase], problem: Problem) {
  require trimming.includes(problem.tests, test) and not has_id(kept, test.id)
  require not trimming.is_protected(test, problem.groups)
  require trimming.is_spent(
    test, problem.tests, problem.groups, problem.solutions, problem.time_limit,
  )
  require trimming.has_same_outcomes(
    kept, problem.tests, problem.groups, problem.solutions, problem.time_limit,
  )
  require every group in problem.groups {
    kept.any(other => group.holds(other)) == problem.tests.any(other => group.holds(other))
  }

  require hardest.keeps_hardest(kept, problem.tests, problem.groups, problem.solutions)
  require every other in kept { trimming.includes(left, other) }

  claim not trimming.is_needed(test, left, problem.groups, problem.solutions, problem.time_limit)

  hardest.is_not_hardest(test, problem.tests, kept, left, problem.groups, problem.solutions)
}
