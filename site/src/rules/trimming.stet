// Drops tests without changing any score, or losing the hardest. A search suggests which to try
// first, and only the check here decides whether one can go.
import ./catches { is_covered }
import ./group { Group }
import ./hardest { is_hardest, keeps_hardest }
import ./ids { SolutionId, TestId }
import ./scoring { outcome, score }
import ./solution { Solution }
import ./test_case { TestCase, has_id, have_own_ids }
import ./times { Time }

part proofs/trimming

// A test in no group has more likely got the wrong sizes than nothing to offer, so it's kept too.
// So is one that may join another group once its sizes are filled in.
pub fn is_protected(test: TestCase, groups: [Group]) -> Bool {
  claim result
    == (test.is_pinned
      or not is_placed(test, groups)
      or every group in groups { not group.holds(test) })

  test.is_pinned
    or groups.any(group => group.awaits_size_of(test))
    or not groups.any(group => group.holds(test))
}

// A missing result counts as a possible failure, since it may turn out to be one.
pub fn matters_to(
  test: TestCase,
  others: [TestCase],
  group: Group,
  solution: SolutionId,
  time_limit: Time?,
) -> Bool {
  not test.accepts(solution, time_limit) and outcome(others, group, solution, time_limit) != :failed
}

fn is_needed_by(
  group: Group,
  test: TestCase,
  others: [TestCase],
  solutions: [Solution],
  time_limit: Time?,
) -> Bool {
  if not group.holds(test) { return false }
  not others.any(other => group.holds(other))
    or solutions.any(solution => matters_to(test, others, group, solution.id, time_limit))
}

pub fn can_drop(
  test: TestCase,
  others: [TestCase],
  groups: [Group],
  solutions: [Solution],
  time_limit: Time?,
) -> Bool {
  claim if result {
    not test.is_pinned and is_spent(test, others, groups, solutions, time_limit)
  }

  claim every group in groups {
    not result or not group.holds(test) or others.any(other => group.holds(other))
  }

  not is_protected(test, groups)
    and not groups.any(group => is_needed_by(group, test, others, solutions, time_limit))
    and not is_hardest(test, others, groups, solutions)
}

// Whether a test would be in the same groups whatever its unrecorded sizes turned out to be.
pub spec fn is_placed(test: TestCase, groups: [Group]) -> Bool {
  every group in groups {
    group.holds(test) or any dimension, limit in group.limits {
      test.input.sizes.has(dimension) and test.input.sizes[dimension] > limit
    }
  }
}

pub spec fn includes(tests: [TestCase], test: TestCase) -> Bool {
  any other in tests { identical(other, test) }
}

pub spec fn has_same_outcomes(
  kept: [TestCase],
  tests: [TestCase],
  groups: [Group],
  solutions: [Solution],
  time_limit: Time?,
) -> Bool {
  every solution in solutions {
    every group in groups {
      outcome(kept, group, solution.id, time_limit)
        == outcome(tests, group, solution.id, time_limit)
    }
  }
}

// Whether nothing could be learned from a test: each solution has either passed it, or already
// fails all of its groups.
pub spec fn is_spent(
  test: TestCase,
  tests: [TestCase],
  groups: [Group],
  solutions: [Solution],
  time_limit: Time?,
) -> Bool {
  every solution in solutions {
    every group in groups {
      not group.holds(test)
        or test.accepts(solution.id, time_limit)
        or outcome(tests, group, solution.id, time_limit) == :failed
    }
  }
}

// Whether one of `tests` has a reason to stay. It's pinned, or in no group, or may join another,
// or it's a group's only test, or it may be a group's only one to catch some solution, or it's
// harder in some way than the rest.
pub spec fn is_needed(
  test: TestCase,
  tests: [TestCase],
  groups: [Group],
  solutions: [Solution],
  time_limit: Time?,
) -> Bool {
  if test.is_pinned or not is_placed(test, groups) { return true }
  if is_hardest(test, tests, groups, solutions) { return true }
  (every group in groups { not group.holds(test) }) or any group in groups {
    group.holds(test)
      and ((every other in tests { other.id == test.id or not group.holds(other) })
        or any solution in solutions {
          not test.accepts(solution.id, time_limit) and every other in tests {
            other.id == test.id
              or not (group.holds(other) and other.catches(solution.id, time_limit))
          }
        })
  }
}

fn drop_if_spare(
  edit tests: List<TestCase>,
  at: Size,
  groups: [Group],
  solutions: [Solution],
  time_limit: Time?,
) {
  require at < tests.size
  spec chosen = (old tests)[at]
  claim identical(tests, (old tests).without(at))
    or (identical(tests, old tests) and is_needed(chosen, tests, groups, solutions, time_limit))
  claim has_same_outcomes(tests, old tests, groups, solutions, time_limit)
  claim keeps_hardest(tests, old tests, groups, solutions)
  claim every test in tests { includes(old tests, test) }
  claim every test in old tests {
    includes(tests, test)
      or (identical(test, chosen)
        and not is_protected(test, groups)
        and is_spent(test, tests, groups, solutions, time_limit))
  }

  claim every group in groups {
    tests.any(test => group.holds(test)) == (old tests).any(test => group.holds(test))
  }

  candidate = tests.remove(at)
  if not can_drop(candidate, tests, groups, solutions, time_limit) { tests.insert(at, candidate) }
}

// Drops each of the `candidates` in turn, if the tests that are left can do without it.
pub fn trim(
  tests: [TestCase],
  candidates: [TestId],
  groups: [Group],
  solutions: [Solution],
  time_limit: Time?,
) -> List<TestCase> {
  proved require have_own_ids(tests)
  claim have_own_ids(result)
  claim identical(result, tests.filter(test => has_id(result, test.id)))
  claim every test in result {
    not candidates.has(test.id) or is_needed(test, result, groups, solutions, time_limit)
  }

  claim keeps_hardest(result, tests, groups, solutions)
  claim has_same_outcomes(result, tests, groups, solutions, time_limit)
  claim every solution in solutions {
    score(result, groups, solution.id, time_limit) == score(tests, groups, solution.id, time_limit)
  }

  claim every test in result { includes(tests, test) }
  claim every test in tests {
    includes(result, test)
      or (candidates.has(test.id)
        and not is_protected(test, groups)
        and is_spent(test, tests, groups, solutions, time_limit))
  }

  claim every group in groups {
    result.any(test => group.holds(test)) == tests.any(test => group.holds(test))
  }

  var kept: List<TestCase> = copy tests
  for tried, id in candidates {
    invariant have_own_ids(kept)
    invariant identical(kept, tests.filter(test => has_id(kept, test.id)))
    invariant every test in kept {
      not candidates[..tried].has(test.id) or is_needed(test, kept, groups, solutions, time_limit)
    }

    invariant keeps_hardest(kept, tests, groups, solutions)
    invariant has_same_outcomes(kept, tests, groups, solutions, time_limit)
    invariant every test in kept { includes(tests, test) }
    invariant every test in tests {
      includes(kept, test) or (candidates.has(test.id) and not is_protected(test, groups))
    }

    invariant every test in tests {
      includes(kept, test) or is_spent(test, tests, groups, solutions, time_limit)
    }

    invariant every group in groups {
      kept.any(test => group.holds(test)) == tests.any(test => group.holds(test))
    }

    at = kept.find_where(test => test.id == id) else continue
    spec before = kept
    drop_if_spare(edit kept, at, groups, solutions, time_limit)
    prove has_same_outcomes(kept, tests, groups, solutions, time_limit)
    prove every test in tests {
      not is_spent(test, kept, groups, solutions, time_limit)
        or is_spent(test, tests, groups, solutions, time_limit)
    } by {
      was_spent(test, kept, tests, groups, solutions, time_limit)
    }

    proof stays_in_order(tests, before, at, before.without(at))
    prove every test in kept {
      not is_needed(test, before, groups, solutions, time_limit)
        or is_needed(test, kept, groups, solutions, time_limit)
    } by {
      stays_needed(test, before, kept, groups, solutions, time_limit)
    }
  }

  kept
}
