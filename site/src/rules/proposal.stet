// The smaller test set that the page proposes.
import ./hardest
import ./hitting_set { Need }
import ./problem { Problem }
import ./scoring { score }
import ./test_case { TestCase, has_id }
import ./times { Time }
import ./trimming

part proofs/proposal

pub data Proposal { kept: List<TestCase>, dropped: List<TestCase>, is_smallest: Bool }

pub fn propose(problem: Problem) -> Proposal {
  claim every solution in problem.solutions {
    score(result.kept, problem.groups, solution.id, problem.time_limit)
      == score(problem.tests, problem.groups, solution.id, problem.time_limit)
  }

  claim trimming.has_same_outcomes(
    result.kept, problem.tests, problem.groups, problem.solutions, problem.time_limit,
  )
  claim hardest.keeps_hardest(result.kept, problem.tests, problem.groups, problem.solutions)
  claim every test in result.kept { trimming.includes(problem.tests, test) }
  claim every test in problem.tests {
    trimming.includes(result.kept, test)
      or (not test.is_pinned
        and trimming.is_spent(
          test, problem.tests, problem.groups, problem.solutions, problem.time_limit,
        ))
  }

  // Every test is in one list or the other, and in just one.
  claim identical(result.kept, problem.tests.filter(test => has_id(result.kept, test.id)))
  claim is_permutation(result.kept + result.dropped, problem.tests)
  claim every test in result.dropped { not has_id(result.kept, test.id) }
  claim every test in result.dropped {
    not trimming.is_protected(test, problem.groups)
      and trimming.is_spent(
        test, problem.tests, problem.groups, problem.solutions, problem.time_limit,
      )
  }

  // No test is said to add nothing while some group may yet turn out to need it.
  claim every test in result.dropped { trimming.is_placed(test, problem.groups) }

  claim every group in problem.groups {
    result.kept.any(test => group.holds(test)) == problem.tests.any(test => group.holds(test))
  }

  // Even if the search was cut short, no one test that's kept could go.
  claim every test in result.kept {
    trimming.is_needed(test, result.kept, problem.groups, problem.solutions, problem.time_limit)
  }

  choice = hitting_set.smallest(needs(problem))
  chosen = choice.items.map(at => problem.tests[at].id)

  // The chosen tests are tried too, since a search that was cut short may have one to spare.
  candidates = problem.tests.map(test => test.id).filter(id => not chosen.has(id)) + chosen
  kept =
    trimming.trim(problem.tests, candidates, problem.groups, problem.solutions, problem.time_limit)
  dropped = problem.tests.filter(test => not kept.any(other => other.id == test.id))
  proof permutation_partition(
    problem.tests,
    test => has_id(kept, test.id),
    test => not kept.any(other => other.id == test.id),
  )
  Proposal { kept, dropped, is_smallest: choice.is_smallest }
}

// The page proposes, and then passes the dropped tests' ids to `trim`. That leaves just the set
// that was shown.
pub fn adopting_leaves_what_was_kept(problem: Problem) -> ProofOnly<Bool> {
  claim result

  proposal = propose(problem)
  var trimmed = copy problem
  count = trimmed.trim(proposal.dropped.map(test => test.id))
  prove every test in proposal.kept { has_id(trimmed.tests, test.id) }
  prove every test in proposal.dropped {
    not trimming.is_needed(
      test, trimmed.tests, problem.groups, problem.solutions, problem.time_limit,
    )
  } by {
    is_not_needed(test, proposal.kept, trimmed.tests, problem)
  }

  proof_only(identical(trimmed.tests, proposal.kept) and count == proposal.dropped.size)
}

// What a smaller set has to have, as lists of positions from which it needs at least one each.
fn needs(problem: Problem) -> List<Need> {
  var found = List<Need>(), positions = List<Size>()
  for at, test in problem.tests {
    if trimming.is_protected(test, problem.groups) { found.push([at]) }
    positions.push(at)
  }

  // Of two tests that are as useful as each other, the search takes the first, and a larger test
  // is likelier to catch a mistake that hasn't been recorded.
  positions.sort_by(
    at => problem.dimensions.map(it => -(problem.tests[at].input.sizes.get(it.id) else 0))
  )

  for group in problem.groups {
    members = positions.filter(at => group.holds(problem.tests[at]))
    if not members.is_empty() { found.push(members) }
    for solution in problem.solutions {
      catchers = members.filter(at => problem.tests[at].catches(solution.id, problem.time_limit))
      if catchers.is_empty() {
        for at in members {
          if problem.tests[at].awaits(solution.id, problem.time_limit) { found.push([at]) }
        }
      } else {
        found.push(catchers)
      }
    }
  }

  found + hardest_needs(problem, positions)
}

fn hardest_needs(problem: Problem, positions: [Size]) -> List<Need> {
  (tests, groups) = (problem.tests, problem.groups)
  var found = problem.solutions.map(
    solution => longest(positions, at => hardest.deserved_time(tests[at], groups, solution))
  )
  for group in groups {
    for solution in problem.solutions.filter(it => hardest.is_meant_to_time_out(it, group)) {
      found.push(longest(positions, at => hardest.time_in(tests[at], group, solution.id)))
    }

    for dimension, _ in group.limits {
      found.push(positions.filter(at => hardest.reaches(tests[at], group, dimension)))
    }
  }

  found.filter(need => not need.is_empty())
}

// The positions that tie for the longest time, if any has one.
fn longest(positions: [Size], time_at: fn(Size) -> Time?) -> Need {
  most = positions.filter_map(time_at).max() else return []
  positions.filter(at => time_at(at) == most)
}
