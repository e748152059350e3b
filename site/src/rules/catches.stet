// Which mistakes would go unnoticed without a test.
import ./group { Group }
import ./ids { GroupId, SolutionId }
import ./scoring { outcome }
import ./solution { Solution }
import ./test_case { TestCase }

// A solution's failure in one group, or with no group, in the problem as a whole. The second kind
// covers a test that isn't in any group yet.
pub data Catch { solution: SolutionId, group: GroupId? }

// The catches that `test` makes of one solution, or may once its sizes are filled in, and that none
// of the `others` does.
fn sole_catches_of(
  test: TestCase,
  others: [TestCase],
  groups: [Group],
  solution: SolutionId,
) -> List<Catch> {
  if not test.catches(solution) { return [] }
  var found = groups
    .filter(group => group.may_hold(test) and outcome(others, group, solution) != :failed)
    .map(group => Catch { solution, group: group.id })
  if not others.any(other => other.catches(solution)) {
    found.push(Catch { solution, group: none })
  }

  found
}

pub fn sole_catches(
  test: TestCase,
  others: [TestCase],
  groups: [Group],
  solutions: [Solution],
) -> List<Catch> {
  claim every solution in solutions {
    every group in groups {
      if test.catches(solution.id)
          and group.may_hold(test)
          and outcome(others, group, solution.id) != :failed {
        result.has(Catch { solution: solution.id, group: group.id })
      }
    }
  }

  claim every solution in solutions {
    if test.catches(solution.id) and not others.any(other => other.catches(solution.id)) {
      result.has(Catch { solution: solution.id, group: none })
    }
  }

  // There's no warning for a test that's merely one of several.
  claim every lost in result {
    test.catches(lost.solution)
      and if lost.group is some(id) {
        any group in groups {
          group.id == id
            and group.may_hold(test)
            and outcome(others, group, lost.solution) != :failed
        }
      } else {
        not others.any(other => other.catches(lost.solution))
      }
  }

  solutions.flat_map(solution => sole_catches_of(test, others, groups, solution.id))
}
