// The smaller test set that the page proposes.
import ./hitting_set { Need }
import ./problem { Problem }
import ./scoring { score }
import ./test_case { TestCase }
import ./trimming

pub data Proposal { kept: List<TestCase>, dropped: List<TestCase>, is_smallest: Bool }

pub fn propose(problem: Problem) -> Proposal {
  claim every solution in problem.solutions {
    score(result.kept, problem.groups, solution.id)
      == score(problem.tests, problem.groups, solution.id)
  }

  claim trimming.has_same_outcomes(result.kept, problem.tests, problem.groups, problem.solutions)
  claim every test in result.kept { trimming.includes(problem.tests, test) }
  claim every test in problem.tests {
    trimming.includes(result.kept, test)
      or (not test.is_pinned
        and trimming.is_spent(test, problem.tests, problem.groups, problem.solutions))
  }

  choice = hitting_set.smallest(needs(problem))
  chosen = choice.items.map(at => problem.tests[at].id)

  // The chosen tests are tried too, since a search that was cut short may have one to spare.
  candidates = problem.tests.map(test => test.id).filter(id => not chosen.has(id)) + chosen
  kept = trimming.trim(problem.tests, candidates, problem.groups, problem.solutions)
  dropped = problem.tests.filter(test => not kept.any(other => other.id == test.id))
  Proposal { kept, dropped, is_smallest: choice.is_smallest }
}

// What a smaller set has to have, as lists of positions from which it needs at least one each.
fn needs(problem: Problem) -> List<Need> {
  var found = List<Need>(), positions = List<Size>()
  for at, test in problem.tests {
    if trimming.is_protected(test, problem.groups) { found.push([at]) }
    positions.push(at)
  }

  // Of two tests that are as useful as each other, the search takes the first, and a larger test
  // is likelier to catch a mistake that hasn't been recorded.
  positions.sort_by(
    at => problem.dimensions.map(it => -(problem.tests[at].input.sizes.get(it.id) else 0))
  )

  for group in problem.groups {
    members = positions.filter(at => group.holds(problem.tests[at]))
    if not members.is_empty() { found.push(members) }
    for solution in problem.solutions {
      catchers = members.filter(at => problem.tests[at].catches(solution.id))
      if catchers.is_empty() {
        for at in members {
          if problem.tests[at].awaits(solution.id) { found.push([at]) }
        }
      } else {
        found.push(catchers)
      }
    }
  }

  found
}
