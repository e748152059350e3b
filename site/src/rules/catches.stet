// Which mistakes would go unnoticed without a test.
import ./group { Group }
import ./ids { GroupId, SolutionId }
import ./scoring { outcome }
import ./solution { Solution }
import ./test_case { TestCase }
import ./times { Time }

// A solution's failure in one group, or with no group, in the problem as a whole. The second kind
// covers a test that isn't in any group yet.
pub data Catch { solution: SolutionId, group: GroupId? }

// The catches that `test` makes of one solution, or may once its sizes are filled in, and that none
// of the `others` does.
fn sole_catches_of(
  test: TestCase,
  others: [TestCase],
  groups: [Group],
  solution: SolutionId,
  time_limit: Time?,
) -> List<Catch> {
  if not test.catches(solution, time_limit) { return [] }
  var found = groups
    .filter(
      group => group.may_hold(test) and outcome(others, group, solution, time_limit) != :failed
    )
    .map(group => Catch { solution, group: group.id })
  if not others.any(other => other.catches(solution, time_limit)) {
    found.push(Catch { solution, group: none })
  }

  found
}

pub fn sole_catches(
  test: TestCase,
  others: [TestCase],
  groups: [Group],
  solutions: [Solution],
  time_limit: Time?,
) -> List<Catch> {
  claim every solution in solutions {
    every group in groups {
      if test.catches(solution.id, time_limit)
          and group.may_hold(test)
          and outcome(others, group, solution.id, time_limit) != :failed {
        result.has(Catch { solution: solution.id, group: group.id })
      }
    }
  }

  claim every solution in solutions {
    if test.catches(solution.id, time_limit)
        and not others.any(other => other.catches(solution.id, time_limit)) {
      result.has(Catch { solution: solution.id, group: none })
    }
  }

  // There's no warning for a test that's merely one of several.
  claim every lost in result {
    test.catches(lost.solution, time_limit)
      and if lost.group is some(id) {
        any group in groups {
          group.id == id
            and group.may_hold(test)
            and outcome(others, group, lost.solution, time_limit) != :failed
        }
      } else {
        not others.any(other => other.catches(lost.solution, time_limit))
      }
  }

  solutions.flat_map(solution => sole_catches_of(test, others, groups, solution.id, time_limit))
}
