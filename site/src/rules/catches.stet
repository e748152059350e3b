// Which mistakes would go unnoticed without some of the tests.
import ./group { Group }
import ./ids { GroupId, SolutionId }
import ./scoring { outcome }
import ./solution { Solution }
import ./test_case { TestCase }
import ./times { Time }

// A solution's failure in one group, or with no group, in the problem as a whole. The second kind
// covers a test that isn't in any group yet.
pub data Catch { solution: SolutionId, group: GroupId? }

// A test shows a mistake if it has any failure on record, whatever that counts as, or a pass that
// took longer than the limit.
pub spec fn shows_mistake(test: TestCase, solution: SolutionId, time_limit: Time?) -> Bool {
  claim result
    == (test.catches(solution, time_limit) or test.has_uncounted_tle(solution, time_limit))
  claim not (result and test.accepts(solution, time_limit))

  test.results.get(solution) is some(verdict)
    and (verdict != :accepted
      or (test.time_of(solution) is some(time) and time_limit is some(limit) and time > limit))
}

pub spec fn is_shown(tests: [TestCase], solution: SolutionId, time_limit: Time?) -> Bool {
  any test in tests { shows_mistake(test, solution, time_limit) }
}

pub spec fn is_shown_in(
  tests: [TestCase],
  group: Group,
  solution: SolutionId,
  time_limit: Time?,
) -> Bool {
  claim if outcome(tests, group, solution, time_limit) == :failed { result }

  any test in tests {
    group.holds(test) and shows_mistake(test, solution, time_limit)
  }
}

// Whether each mistake that a test shows is also shown by one of those `left`, both at all and in
// each group that the test is in or may join, unless the person was `warned` of it.
pub spec fn is_covered(
  test: TestCase,
  left: [TestCase],
  groups: [Group],
  solutions: [Solution],
  time_limit: Time?,
  warned: [Catch],
) -> Bool {
  every solution in solutions {
    if shows_mistake(test, solution.id, time_limit) {
      (warned.has(Catch { solution: solution.id, group: none })
          or is_shown(left, solution.id, time_limit))
        and every group in groups {
          not group.may_hold(test)
            or warned.has(Catch { solution: solution.id, group: group.id })
            or is_shown_in(left, group, solution.id, time_limit)
        }
    }
  }
}

// Whether some test that's in a group, or may join it, catches a solution.
fn may_catch_in(tests: [TestCase], group: Group, solution: SolutionId, time_limit: Time?) -> Bool {
  claim result
    == (any test in tests { test.catches(solution, time_limit) and group.may_hold(test) })

  tests.any(test => test.catches(solution, time_limit) and group.may_hold(test))
}

// The catches that the `leaving` tests make of one solution, or may once their sizes are filled in,
// and that none of the `others` does.
fn sole_catches_of(
  leaving: [TestCase],
  others: [TestCase],
  groups: [Group],
  solution: SolutionId,
  time_limit: Time?,
) -> List<Catch> {
  spec is_last = leaving.any(test => test.catches(solution, time_limit))
    and not others.any(other => other.catches(solution, time_limit))
  claim if is_last { result.has(Catch { solution, group: none }) }
  claim every group in groups {
    if may_catch_in(leaving, group, solution, time_limit)
        and outcome(others, group, solution, time_limit) != :failed {
      result.has(Catch { solution, group: group.id })
    }
  }

  claim every lost in result {
    lost.solution == solution
      and if lost.group is some(id) {
        any group in groups {
          group.id == id
            and may_catch_in(leaving, group, solution, time_limit)
            and outcome(others, group, solution, time_limit) != :failed
        }
      } else {
        is_last
      }
  }

  if not leaving.any(test => test.catches(solution, time_limit)) { return [] }
  var found = groups
    .filter(
      group => may_catch_in(leaving, group, solution, time_limit)
        and outcome(others, group, solution, time_limit) != :failed
    )
    .map(group => Catch { solution, group: group.id })
  if not others.any(other => other.catches(solution, time_limit)) {
    found.push(Catch { solution, group: none })
  }

  found
}

pub fn sole_catches(
  leaving: [TestCase],
  others: [TestCase],
  groups: [Group],
  solutions: [Solution],
  time_limit: Time?,
) -> List<Catch> {
  claim every solution in solutions {
    every group in groups {
      if may_catch_in(leaving, group, solution.id, time_limit)
          and outcome(others, group, solution.id, time_limit) != :failed {
        result.has(Catch { solution: solution.id, group: group.id })
      }
    }
  }

  claim every solution in solutions {
    if leaving.any(test => test.catches(solution.id, time_limit))
        and not others.any(other => other.catches(solution.id, time_limit)) {
      result.has(Catch { solution: solution.id, group: none })
    }
  }

  // There's no warning for a catch that one of the others makes too.
  claim every lost in result {
    if lost.group is some(id) {
      any group in groups {
        group.id == id
          and may_catch_in(leaving, group, lost.solution, time_limit)
          and outcome(others, group, lost.solution, time_limit) != :failed
      }
    } else {
      leaving.any(test => test.catches(lost.solution, time_limit))
        and not others.any(other => other.catches(lost.solution, time_limit))
    }
  }

  solutions.flat_map(solution => sole_catches_of(leaving, others, groups, solution.id, time_limit))
}

// Whether a test makes a catch, or may once its sizes are filled in, and none of the `others` does.
pub spec fn is_last_catch(
  lost: Catch,
  test: TestCase,
  others: [TestCase],
  groups: [Group],
  time_limit: Time?,
) -> Bool {
  opaque

  test.catches(lost.solution, time_limit)
    and if lost.group is some(id) {
      any group in groups {
        group.id == id
          and group.may_hold(test)
          and outcome(others, group, lost.solution, time_limit) != :failed
      }
    } else {
      every other in others { not other.catches(lost.solution, time_limit) }
    }
}

// Whether a test has an uncounted TLE for a catch, and none of the `others` shows that mistake.
pub spec fn is_last_tle(
  lost: Catch,
  test: TestCase,
  others: [TestCase],
  groups: [Group],
  time_limit: Time?,
) -> Bool {
  opaque

  test.has_uncounted_tle(lost.solution, time_limit)
    and if lost.group is some(id) {
      any group in groups {
        group.id == id
          and group.may_hold(test)
          and not is_shown_in(others, group, lost.solution, time_limit)
      }
    } else {
      not is_shown(others, lost.solution, time_limit)
    }
}

fn may_catch(test: TestCase, solution: SolutionId, time_limit: Time?) -> Bool {
  claim result == shows_mistake(test, solution, time_limit)

  test.catches(solution, time_limit) or test.has_uncounted_tle(solution, time_limit)
}

fn has_last_tle_in(
  leaving: [TestCase],
  others: [TestCase],
  group: Group,
  solution: SolutionId,
  time_limit: Time?,
) -> Bool {
  claim result
    == (not is_shown_in(others, group, solution, time_limit) and any test in leaving {
      test.has_uncounted_tle(solution, time_limit) and group.may_hold(test)
    })

  leaving.any(test => test.has_uncounted_tle(solution, time_limit) and group.may_hold(test))
    and not others.any(other => may_catch(other, solution, time_limit) and group.holds(other))
}

// The catches of one solution that the `leaving` tests may make by an uncounted TLE, where none of
// the `others` catches it or has such a TLE.
fn last_tles_of(
  leaving: [TestCase],
  others: [TestCase],
  groups: [Group],
  solution: SolutionId,
  time_limit: Time?,
) -> List<Catch> {
  claim every test in leaving {
    if test.has_uncounted_tle(solution, time_limit) {
      (is_shown(others, solution, time_limit) or result.has(Catch { solution, group: none }))
        and every group in groups {
          not group.may_hold(test)
            or is_shown_in(others, group, solution, time_limit)
            or result.has(Catch { solution, group: group.id })
        }
    }
  }

  claim every lost in result {
    any test in leaving { is_last_tle(lost, test, others, groups, time_limit) }
  }

  if not leaving.any(test => test.has_uncounted_tle(solution, time_limit)) { return [] }
  var found = groups
    .filter(group => has_last_tle_in(leaving, others, group, solution, time_limit))
    .map(group => Catch { solution, group: group.id })
  if not others.any(other => may_catch(other, solution, time_limit)) {
    found.push(Catch { solution, group: none })
  }

  found
}

// The sole catches, and those that may go with the last uncounted TLE. One may be listed as both.
pub fn losses(
  leaving: [TestCase],
  others: [TestCase],
  groups: [Group],
  solutions: [Solution],
  time_limit: Time?,
) -> List<Catch> {
  spec sole = sole_catches(leaving, others, groups, solutions, time_limit)
  claim every lost in sole { result.has(lost) }
  claim every test in leaving {
    is_covered(test, others, groups, solutions, time_limit, result)
  }

  claim every lost in result {
    any test in leaving {
      is_last_catch(lost, test, others, groups, time_limit)
        or is_last_tle(lost, test, others, groups, time_limit)
    }
  }

  tles =
    solutions.flat_map(solution => last_tles_of(leaving, others, groups, solution.id, time_limit))
  prove every lost in tles {
    any test in leaving { is_last_tle(lost, test, others, groups, time_limit) }
  }

  found = sole_catches(leaving, others, groups, solutions, time_limit) + tles
  prove every solution in solutions {
    every lost in last_tles_of(leaving, others, groups, solution.id, time_limit) { found.has(lost) }
  }

  prove every lost in sole {
    any test in leaving { is_last_catch(lost, test, others, groups, time_limit) }
  }

  found
}
