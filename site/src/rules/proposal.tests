import ./helpers { Timed, change_limit, race, rerun, timed_problem, verdict_for }
import ./ids { DimensionId, ProblemId }
import ./reasons { why_dropped, why_kept }
import ./sample { sample_problem }
import ./solution { Intent }
import ./test_case { Amount, Input }

test "the sample needs only five of its tests" {
  found = propose(sample_problem(ProblemId(1)))
  expect found.kept.map(test => test.name[..2]) == ["02", "04", "06", "08", "11"]
  expect found.dropped.size == 7 and found.is_smallest
}

test "of two twins it keeps the larger" {
  var problem = sample_problem(ProblemId(1))
  limits = Map.of(problem.dimensions, it => (it.id, Amount(6_000)))
  problem.change_group(copy problem.groups[1], 23, limits)
  expect propose(problem).kept.map(test => test.name[..2]) == ["02", "04", "06", "08", "11"]
}

test "a test isn't dropped while a size that it lacks keeps it out of a group" {
  var problem = sample_problem(ProblemId(1))
  var limits = copy problem.groups[0].limits
  limits[problem.add_dimension("max A")] = 1_000
  problem.change_group(copy problem.groups[0], 11, limits)

  // It's the only one of group 1's size that catches Off by one.
  kept = propose(problem).kept
  expect kept.any(test => test.name == "02-one-lantern")
  expect why_kept(problem, problem.tests[1], kept)
    == "It may belong in group 1, so fill in its sizes."
}

test "a problem with no tests has nothing to propose" {
  expect propose(Problem(ProblemId(1), "Empty"))
    == Proposal { kept: [], dropped: [], is_smallest: true }
}

type Small = Int where 0 <= it <= 3
type Letter = u8 where it is 'A' | 'W' | 'T' | '.'

// A size of none hasn't been recorded, and a limit of none is no limit.
data Amounts { n: Small?, q: Small? }
data DrawnTest { sizes: Amounts, results: [Letter; 4], is_pinned: Bool = false }

fn amounts_of(drawn: Amounts, n: DimensionId, q: DimensionId) -> Map<DimensionId, Amount> {
  var amounts = Map<DimensionId, Amount>()
  if drawn.n is some(amount) { amounts[n] = amount }
  if drawn.q is some(amount) { amounts[q] = amount }
  amounts
}

fn problem_of(limits: [Amounts], tests: [DrawnTest]) -> Problem {
  var problem = Problem(ProblemId(1), "Drawn")
  (n, q) = (problem.add_dimension("N"), problem.add_dimension("Q"))
  for drawn in limits { problem.add_group(10, amounts_of(drawn, n, q)) }

  solutions = ["a", "b", "c", "d"].map(name => problem.add_solution(name, Intent { kind: :wrong }))
  for i, drawn in tests {
    id = problem.add_test("{i}", Input { sizes: amounts_of(drawn.sizes, n, q) })
    problem.pin_test(id, drawn.is_pinned)
    for j, letter in drawn.results { problem.record(id, solutions[j], verdict_for(letter)) }
  }

  problem
}

fn is_in_same_groups_if_small(test: TestCase, problem: Problem) -> Bool {
  sizes = Map.of(problem.dimensions, it => (it.id, test.input.sizes.get(it.id) else Amount(0)))
  filled = TestCase(test.id, test.name, Input { sizes })
  problem.groups.all(group => group.holds(filled) == group.holds(test))
}

// The longest times and the reached limits that a smaller set has to keep.
fn peaks(tests: [TestCase], problem: Problem) -> List<Int?> {
  var found = List<Int?>()
  for solution in problem.solutions.filter(it => it.intent.kind != :wrong) {
    (due, undue) = (
      problem.groups.filter(it => solution.intent.deserves(it)),
      problem.groups.filter(it => not solution.intent.deserves(it)),
    )
    for groups in [due] + undue.map(group => List.filled(1, group)) {
      members = tests.filter(test => groups.any(group => group.holds(test)))
      found.push(members.filter_map(test => test.time_of(solution.id)).max())
    }
  }

  for group in problem.groups {
    for dimension, limit in group.limits {
      is_reached = tests.any(test => group.holds(test) and test.input.sizes[dimension] == limit)
      found.push(if is_reached { limit } else { none })
    }
  }

  found
}

// A plain statement of what a smaller set may leave out, which shares no code with the search.
fn may_keep_only(kept: [TestCase], problem: Problem) -> Bool {
  dropped = problem.tests.filter(test => not kept.any(other => other.id == test.id))
  peaks(kept, problem) == peaks(problem.tests, problem)
    and dropped.all(test => not test.is_pinned and problem.groups.any(group => group.holds(test)))
    and dropped.all(test => is_in_same_groups_if_small(test, problem))
    and problem.groups.all(group => {
      (stay, go) =
        (kept.filter(test => group.holds(test)), dropped.filter(test => group.holds(test)))
      (go.is_empty() or not stay.is_empty())
        and problem.solutions.all(
          solution => go.all(test => test.accepts(solution.id, problem.time_limit))
            or stay.any(test => test.catches(solution.id, problem.time_limit))
        )
    })
}

fn expect_smallest(problem: Problem) {
  found = propose(problem)
  expect may_keep_only(found.kept, problem) and found.is_smallest
  expect found.kept.size + found.dropped.size == problem.tests.size
  for bits in 0..(1 << problem.tests.size) {
    var subset = List<TestCase>()
    for i, test in problem.tests {
      if (bits >> i) & 1 == 1 { subset.push(test) }
    }

    expect subset.size >= found.kept.size or not may_keep_only(subset, problem)
  }

  var trimmed = copy problem
  expect trimmed.trim(found.dropped.map(test => test.id)) == found.dropped.size
  expect trimmed.tests == found.kept
}

test "the proposal is the smallest of all the sets that would do" (
  limits: [(Small, Small); 3],
  tests: [(Small, Small, [Letter; 4]); 6],
) {
  expect_smallest(
    problem_of(
      limits.map(((n, q)) => Amounts { n, q }),
      tests.map(((n, q, results)) => DrawnTest { sizes: Amounts { n, q }, results }),
    )
  )
}

type DrawnLimits = List<Amounts> where it.size <= 3

test "it's still the smallest with pinned tests, unrecorded sizes and groups with no limit" (
  limits: DrawnLimits,
  tests: [DrawnTest; 6],
) {
  expect_smallest(problem_of(limits, tests))
}

test "it's still the smallest with times, a time limit, and correct and slow solutions" (
  drawn: Timed,
) {
  expect_smallest(timed_problem(drawn))
}

test "the slowest tests are kept, and so are those that have to be run again" {
  var problem = race()
  expect propose(problem).kept.map(test => test.name) == ["b", "c", "e"]
  for (test, time) in [("c", some(Time(1_000))), ("d", none), ("e", some(Time(1_500)))] {
    rerun(edit problem, "Square", test, :too_slow, time)
  }

  change_limit(edit problem, 1_501)
  expect propose(problem).kept.map(test => test.name) == ["b", "c", "d", "e"]
}

test "a proposal that's out of date doesn't delete a test that has become the slowest" {
  var problem = race()
  spare = propose(problem).dropped.map(test => test.id)
  rerun(edit problem, each("Fast", "Square"), "d", :accepted, 1_900)
  expect problem.trim(spare) == 1 and problem.tests.any(test => test.name == "d")
}

// A search that overlooked the last test would choose the first two, and end up with three.
test "a test that has to stay, for its pin or its missing result, makes its catches for free" {
  is_pinned = each(true, false)
  sizes = Amounts { n: none, q: none }
  tests = [
    DrawnTest { sizes, results: ['W', 'W', 'A', 'A'] },
    DrawnTest { sizes, results: ['A', 'A', 'W', 'A'] },
    DrawnTest { sizes, results: ['A', 'W', 'W', 'A'] },
    DrawnTest { sizes, results: ['W', 'A', 'A', if is_pinned { 'A' } else { '.' }], is_pinned },
  ]
  expect propose(problem_of([sizes], tests)).kept.map(test => test.name) == ["2", "3"]
}

test "every test has a reason to stay or go" (limits: DrawnLimits, tests: [DrawnTest; 6]) {
  expect_reasons(problem_of(limits, tests))
}

test "every test has a reason to stay or go when there are times" (drawn: Timed) {
  expect_reasons(timed_problem(drawn))
}

fn expect_reasons(problem: Problem) {
  found = propose(problem)
  for test in found.kept {
    reason = why_kept(problem, test, found.kept)
    expect reason.contains("You pinned it.") == test.is_pinned

    // The last reason is what's given when there's no other, and then it has to name a group.
    expect not reason.starts_with("Without it") or reason.bytes.any(byte => byte.is_digit())
  }

  for test in found.dropped {
    reason = why_dropped(problem, test, found.kept)
    catches = problem.solutions.any(solution => test.catches(solution.id, problem.time_limit))
    expect found.kept.any(other => reason.contains(other.name)) == catches
  }
}
