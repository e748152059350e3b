part of hardest

// A test that was left out is no harder than those that were kept.
pub proof fn is_not_hardest(
  test: TestCase,
  tests: [TestCase],
  kept: [TestCase],
  left: [TestCase],
  groups: [Group],
  solutions: [Solution],
) {
  require any it in tests { identical(it, test) }
  require keeps_hardest(kept, tests, groups, solutions)
  require every other in kept {
    other.id != test.id and any it in left { identical(it, other) }
  }

  claim not is_hardest(test, left, groups, solutions)
}
