// The lemmas that `trim` uses.
part of trimming

// One pass is enough, since dropping other tests never makes a needed one spare.
proof fn stays_needed(
  test: TestCase,
  tests: [TestCase],
  fewer: [TestCase],
  groups: [Group],
  solutions: [Solution],
  time_limit: Time?,
) {
  require every other in fewer { includes(tests, other) }

  claim not is_needed(test, tests, groups, solutions, time_limit)
    or is_needed(test, fewer, groups, solutions, time_limit)
}

proof fn was_spent(
  test: TestCase,
  kept: [TestCase],
  tests: [TestCase],
  groups: [Group],
  solutions: [Solution],
  time_limit: Time?,
) {
  require has_same_outcomes(kept, tests, groups, solutions, time_limit)

  claim not is_spent(test, kept, groups, solutions, time_limit)
    or is_spent(test, tests, groups, solutions, time_limit)
}

// A TLE that counts as missing keeps its test, unless another catches that solution in each group.
pub proof fn spent_tests_are_covered(
  test: TestCase,
  kept: [TestCase],
  tests: [TestCase],
  groups: [Group],
  solutions: [Solution],
  time_limit: Time?,
) {
  require has_same_outcomes(kept, tests, groups, solutions, time_limit)

  claim is_protected(test, groups)
    or not is_spent(test, tests, groups, solutions, time_limit)
    or is_covered(test, kept, groups, solutions, time_limit, [])
}

proof fn stays_in_order(tests: [TestCase], kept: [TestCase], at: Size, rest: [TestCase]) {
  require at < kept.size and have_own_ids(kept)
  require identical(kept, tests.filter(test => has_id(kept, test.id)))
  require identical(rest, kept.without(at))

  claim identical(rest, tests.filter(test => has_id(rest, test.id)))

  spec id = kept[at].id

  filter_twice(
    tests,
    test => has_id(kept, test.id),
    test => test.id != id,
    test => has_id(rest, test.id),
  )
}

proof fn filter_twice(
  tests: [TestCase],
  first: fn(TestCase) -> Bool,
  second: fn(TestCase) -> Bool,
  both: fn(TestCase) -> Bool,
) {
  require every test in tests { both(test) == (first(test) and second(test)) }

  claim identical(tests.filter(first).filter(second), tests.filter(both))

  if tests.size > 0 { filter_twice(tests[..tests.size - 1], first, second, both) }
}
