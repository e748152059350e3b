// Drops tests without changing any score. A search suggests which to try first, and only the check
// here decides whether one can go.
import ./group { Group }
import ./ids { SolutionId, TestId }
import ./scoring { outcome, score }
import ./solution { Solution }
import ./test_case { TestCase }

// A test in no group has more likely got the wrong sizes than nothing to offer, so it's kept too.
pub fn is_protected(test: TestCase, groups: [Group]) -> Bool {
  test.is_pinned or not groups.any(group => group.holds(test))
}

// A missing result counts as a possible failure, since it may turn out to be one.
pub fn matters_to(test: TestCase, others: [TestCase], group: Group, solution: SolutionId) -> Bool {
  not test.accepts(solution) and outcome(others, group, solution) != :failed
}

fn is_needed_by(group: Group, test: TestCase, others: [TestCase], solutions: [Solution]) -> Bool {
  if not group.holds(test) { return false }
  not others.any(other => group.holds(other))
    or solutions.any(solution => matters_to(test, others, group, solution.id))
}

pub fn can_drop(
  test: TestCase,
  others: [TestCase],
  groups: [Group],
  solutions: [Solution],
) -> Bool {
  claim if result {
    not test.is_pinned and is_spent(test, others, groups, solutions)
  }

  claim every group in groups {
    not result or not group.holds(test) or others.any(other => group.holds(other))
  }

  not is_protected(test, groups)
    and not groups.any(group => is_needed_by(group, test, others, solutions))
}

pub spec fn includes(tests: [TestCase], test: TestCase) -> Bool {
  any other in tests { identical(other, test) }
}

pub spec fn has_same_outcomes(
  kept: [TestCase],
  tests: [TestCase],
  groups: [Group],
  solutions: [Solution],
) -> Bool {
  every solution in solutions {
    every group in groups {
      outcome(kept, group, solution.id) == outcome(tests, group, solution.id)
    }
  }
}

// Whether nothing could be learned from a test: each solution has either passed it, or already
// fails all of its groups.
pub spec fn is_spent(
  test: TestCase,
  tests: [TestCase],
  groups: [Group],
  solutions: [Solution],
) -> Bool {
  every solution in solutions {
    every group in groups {
      not group.holds(test)
        or test.accepts(solution.id)
        or outcome(tests, group, solution.id) == :failed
    }
  }
}

fn drop_if_spare(edit tests: List<TestCase>, at: Size, groups: [Group], solutions: [Solution]) {
  require at < tests.size
  spec chosen = (old tests)[at]
  claim has_same_outcomes(tests, old tests, groups, solutions)
  claim every test in tests { includes(old tests, test) }
  claim every test in old tests {
    includes(tests, test)
      or (identical(test, chosen)
        and not test.is_pinned
        and is_spent(test, tests, groups, solutions))
  }

  claim every group in groups {
    tests.any(test => group.holds(test)) == (old tests).any(test => group.holds(test))
  }

  candidate = tests.remove(at)
  if not can_drop(candidate, tests, groups, solutions) { tests.insert(at, candidate) }
}

// Drops each of the `candidates` in turn, if the tests that are left can do without it.
pub fn trim(
  tests: [TestCase],
  candidates: [TestId],
  groups: [Group],
  solutions: [Solution],
) -> List<TestCase> {
  claim has_same_outcomes(result, tests, groups, solutions)
  claim every solution in solutions {
    score(result, groups, solution.id) == score(tests, groups, solution.id)
  }

  claim every test in result { includes(tests, test) }
  claim every test in tests {
    includes(result, test)
      or (candidates.has(test.id)
        and not test.is_pinned
        and is_spent(test, tests, groups, solutions))
  }

  claim every group in groups {
    result.any(test => group.holds(test)) == tests.any(test => group.holds(test))
  }

  var kept: List<TestCase> = copy tests
  for id in candidates {
    invariant has_same_outcomes(kept, tests, groups, solutions)
    invariant every test in kept { includes(tests, test) }
    invariant every test in tests {
      includes(kept, test) or (candidates.has(test.id) and not test.is_pinned)
    }

    invariant every test in tests {
      includes(kept, test) or is_spent(test, tests, groups, solutions)
    }

    invariant every group in groups {
      kept.any(test => group.holds(test)) == tests.any(test => group.holds(test))
    }

    at = kept.find_where(test => test.id == id) else continue
    drop_if_spare(edit kept, at, groups, solutions)
  }

  kept
}
