part of hardest

// A test that was left out is no harder than those that were kept.
pub proof fn is_not_hardest(
  test: TestCase,
  tests: [TestCase],
  kept: [TestCase],
  left: [TestCase],
  groups: [Group],
  solutions: [Solution],
) {
  require any it in tests { identical(it, test) }
  require keeps_hardest(kept, tests, groups, solutions)
  require every other in kept {
    other.id != test.id and any it in left { identical(it, other) }
  }

  claim not is_hardest(test, left, groups, solutions)

  prove every solution in solutions { not is_slowest_deserved(test, left, groups, solution) }
  prove every solution in solutions {
    every group in groups { not is_slowest_undeserved(test, left, group, solution) }
  }

  prove every group in groups {
    every dimension, _ in group.limits { not is_alone_at_limit(test, left, group, dimension) }
  }
}
