// Which mistakes would go unnoticed without some of the tests.
import ./group { Group }
import ./ids { GroupId, SolutionId }
import ./scoring { outcome }
import ./solution { Solution }
import ./test_case { TestCase, has_id }
import ./times { Time }

// A solution's failure in one group, or with no group, in the problem as a whole. The second kind
// covers a test that isn't in any group yet.
pub data Catch { solution: SolutionId, group: GroupId? }

// A test shows a mistake if it has any failure on record, whatever that counts as, or a pass that
// took longer than the limit.
pub spec fn shows_mistake(test: TestCase, solution: SolutionId, time_limit: Time?) -> Bool {
  test.results.get(solution) is some(verdict)
    and (verdict != :accepted
      or (test.time_of(solution) is some(time) and time_limit is some(limit) and time > limit))
}

// Whether each mistake that one of `tests` shows is still shown by one of those `left`, both at all
// and in each group that the test is in or may join, unless the person was `warned` of it.
pub spec fn keeps_mistakes_shown(
  left: [TestCase],
  tests: [TestCase],
  groups: [Group],
  solutions: [Solution],
  time_limit: Time?,
  warned: [Catch],
) -> Bool {
  every test in tests {
    every solution in solutions {
      if not has_id(left, test.id) and shows_mistake(test, solution.id, time_limit) {
        (warned.has(Catch { solution: solution.id, group: none })
            or any other in left { shows_mistake(other, solution.id, time_limit) })
          and every group in groups {
            not group.may_hold(test)
              or warned.has(Catch { solution: solution.id, group: group.id })
              or any other in left {
                group.holds(other) and shows_mistake(other, solution.id, time_limit)
              }
          }
      }
    }
  }
}

// Whether some test that's in a group, or may join it, catches a solution.
fn may_catch_in(tests: [TestCase], group: Group, solution: SolutionId, time_limit: Time?) -> Bool {
  claim result
    == (any test in tests { test.catches(solution, time_limit) and group.may_hold(test) })

  tests.any(test => test.catches(solution, time_limit) and group.may_hold(test))
}

// The catches that the `leaving` tests make of one solution, or may once their sizes are filled in,
// and that none of the `others` does.
fn sole_catches_of(
  leaving: [TestCase],
  others: [TestCase],
  groups: [Group],
  solution: SolutionId,
  time_limit: Time?,
) -> List<Catch> {
  spec is_last = leaving.any(test => test.catches(solution, time_limit))
    and not others.any(other => other.catches(solution, time_limit))
  claim if is_last { result.has(Catch { solution, group: none }) }
  claim every group in groups {
    if may_catch_in(leaving, group, solution, time_limit)
        and outcome(others, group, solution, time_limit) != :failed {
      result.has(Catch { solution, group: group.id })
    }
  }

  claim every lost in result {
    lost.solution == solution
      and if lost.group is some(id) {
        any group in groups {
          group.id == id
            and may_catch_in(leaving, group, solution, time_limit)
            and outcome(others, group, solution, time_limit) != :failed
        }
      } else {
        is_last
      }
  }

  if not leaving.any(test => test.catches(solution, time_limit)) { return [] }
  var found = groups
    .filter(
      group => may_catch_in(leaving, group, solution, time_limit)
        and outcome(others, group, solution, time_limit) != :failed
    )
    .map(group => Catch { solution, group: group.id })
  if not others.any(other => other.catches(solution, time_limit)) {
    found.push(Catch { solution, group: none })
  }

  found
}

pub fn sole_catches(
  leaving: [TestCase],
  others: [TestCase],
  groups: [Group],
  solutions: [Solution],
  time_limit: Time?,
) -> List<Catch> {
  claim every solution in solutions {
    every group in groups {
      if may_catch_in(leaving, group, solution.id, time_limit)
          and outcome(others, group, solution.id, time_limit) != :failed {
        result.has(Catch { solution: solution.id, group: group.id })
      }
    }
  }

  claim every solution in solutions {
    if leaving.any(test => test.catches(solution.id, time_limit))
        and not others.any(other => other.catches(solution.id, time_limit)) {
      result.has(Catch { solution: solution.id, group: none })
    }
  }

  // There's no warning for a catch that one of the others makes too.
  claim every lost in result {
    if lost.group is some(id) {
      any group in groups {
        group.id == id
          and may_catch_in(leaving, group, lost.solution, time_limit)
          and outcome(others, group, lost.solution, time_limit) != :failed
      }
    } else {
      leaving.any(test => test.catches(lost.solution, time_limit))
        and not others.any(other => other.catches(lost.solution, time_limit))
    }
  }

  solutions.flat_map(solution => sole_catches_of(leaving, others, groups, solution.id, time_limit))
}
