import ./helpers { verdict_for }
import ./ids { ProblemId }
import ./sample { sample_problem }
import ./solution { Intent }
import ./test_case { Input }

test "the sample needs only four of its tests, and of two twins it keeps the larger" {
  found = propose(sample_problem(ProblemId(1)))
  expect found.kept.map(test => test.name[..2]) == ["02", "06", "08", "11"]
  expect found.dropped.size == 8 and found.is_smallest
}

test "a problem with no tests has nothing to propose" {
  expect propose(Problem(ProblemId(1), "Empty"))
    == Proposal { kept: [], dropped: [], is_smallest: true }
}

type Small = Int where 0 <= it <= 3
type Letter = u8 where it is 'A' | 'W' | 'T' | '.'
data DrawnTest { n: Small, q: Small, results: (Letter, Letter, Letter) }

fn problem_of(limits: [(Small, Small)], tests: [DrawnTest]) -> Problem {
  var problem = Problem(ProblemId(1), "Drawn")
  (n, q) = (problem.add_dimension("N"), problem.add_dimension("Q"))
  for (max_n, max_q) in limits {
    problem.add_group(10, Map.of_pairs([(n, max_n), (q, max_q)]))
  }

  solutions = ["a", "b", "c"].map(name => problem.add_solution(name, Intent { kind: :wrong }))
  for i, drawn in tests {
    id = problem.add_test("{i}", Input { sizes: Map.of_pairs([(n, drawn.n), (q, drawn.q)]) })
    (a, b, c) = drawn.results
    for j, letter in [a, b, c] { problem.record(id, solutions[j], verdict_for(letter)) }
  }

  problem
}

// A plain statement of what a smaller set may leave out, which shares no code with the search.
fn may_keep_only(kept: [TestCase], problem: Problem) -> Bool {
  dropped = problem.tests.filter(test => not kept.has(test))
  dropped.all(test => problem.groups.any(group => group.holds(test)))
    and problem.groups.all(group => {
      (stay, go) =
        (kept.filter(test => group.holds(test)), dropped.filter(test => group.holds(test)))
      (go.is_empty() or not stay.is_empty())
        and problem.solutions.all(
          solution => go.all(test => test.accepts(solution.id))
            or stay.any(test => test.catches(solution.id))
        )
    })
}

test "the proposal is the smallest of all the sets that would do" (
  limits: [(Small, Small); 3],
  tests: [DrawnTest; 6],
) {
  problem = problem_of(limits, tests)
  found = propose(problem)
  expect may_keep_only(found.kept, problem) and found.is_smallest
  expect found.kept.size + found.dropped.size == 6
  for bits in 0..64 {
    var subset = List<TestCase>()
    for i, test in problem.tests {
      if (bits >> i) & 1 == 1 { subset.push(test) }
    }

    expect subset.size >= found.kept.size or not may_keep_only(subset, problem)
  }

  var trimmed = copy problem
  expect trimmed.trim(found.dropped.map(test => test.id)) == found.dropped.size
  expect trimmed.tests == found.kept
}
