// What a solution would score on a set of tests.
import ./group { Group }
import ./ids { SolutionId }
import ./test_case { TestCase }
import ./times { Time }

pub type Outcome = passed | failed | undecided

// One failure settles a group, whatever is missing. A group with no tests has shown nothing about
// any solution, so it's undecided, and doesn't hand out its points for free. Nor does it hand them
// out while a test that may join it hasn't been passed.
pub fn outcome(
  tests: [TestCase],
  group: Group,
  solution: SolutionId,
  time_limit: Time?,
) -> Outcome {
  spec has_tests = any test in tests { group.holds(test) }
  spec all_pass = every test in tests {
    not group.may_hold(test) or test.accepts(solution, time_limit)
  }

  claim (result == :passed) == (has_tests and all_pass)
  claim (result == :failed)
    == (any test in tests { group.holds(test) and test.catches(solution, time_limit) })

  if tests.any(test => test.catches(solution, time_limit) and group.holds(test)) { return :failed }
  if tests.any(test => not test.accepts(solution, time_limit) and group.may_hold(test)) {
    return :undecided
  }

  if tests.any(test => group.holds(test)) { :passed } else { :undecided }
}

// The least and the most that a solution can end up with, once the missing sizes and results are
// in.
pub data Score { least: Int, most: Int }

pub fn Score.is_decided(self) -> Bool { @least == @most }

fn points_won(group: Group, result: Outcome) -> Int {
  if result == :passed { group.points } else { 0 }
}

fn points_in_reach(group: Group, result: Outcome) -> Int {
  if result == :failed { 0 } else { group.points }
}

pub fn score(tests: [TestCase], groups: [Group], solution: SolutionId, time_limit: Time?) -> Score {
  claim result.least
    == groups.sum(group => if outcome(tests, group, solution, time_limit) == :passed {
      group.points
    } else {
      0
    })

  claim result.most
    == groups.sum(group => if outcome(tests, group, solution, time_limit) == :failed {
      0
    } else {
      group.points
    })

  claim result.least <= result.most
  claim result.is_decided()
    == (every group in groups { outcome(tests, group, solution, time_limit) != :undecided })

  Score {
    least: groups.sum(group => points_won(group, outcome(tests, group, solution, time_limit))),
    most: groups.sum(group => points_in_reach(group, outcome(tests, group, solution, time_limit))),
  }
}

// Whether `later` has every size that `tests` have, and each of a solution's results that counts.
pub spec fn fills_in(
  later: [TestCase],
  tests: [TestCase],
  solution: SolutionId,
  time_limit: Time?,
) -> Bool {
  later.size == tests.size and every i in 0..tests.size {
    (every dimension, size in tests[i].input.sizes { later[i].input.sizes.get(dimension) == size })
      and (tests[i].awaits(solution, time_limit)
        or later[i].run_of(solution) == tests[i].run_of(solution))
  }
}

// The page never promises a score that a missing size or result could take away, or rules out one
// that it could bring.
pub proof fn scores_stay_in_range(
  tests: [TestCase],
  later: [TestCase],
  groups: [Group],
  solution: SolutionId,
  time_limit: Time?,
) {
  require fills_in(later, tests, solution, time_limit)

  claim score(tests, groups, solution, time_limit).least
    <= score(later, groups, solution, time_limit).least
  claim score(later, groups, solution, time_limit).most
    <= score(tests, groups, solution, time_limit).most

  prove every group in groups {
    outcome(tests, group, solution, time_limit) == :undecided
      or outcome(later, group, solution, time_limit) == outcome(tests, group, solution, time_limit)
  } by {
    decided_groups_stay_decided(tests, later, group, solution, time_limit)
  }

  sum_le(
    groups,
    group => points_won(group, outcome(tests, group, solution, time_limit)),
    group => points_won(group, outcome(later, group, solution, time_limit)),
  )
  sum_le(
    groups,
    group => points_in_reach(group, outcome(later, group, solution, time_limit)),
    group => points_in_reach(group, outcome(tests, group, solution, time_limit)),
  )
}

proof fn decided_groups_stay_decided(
  tests: [TestCase],
  later: [TestCase],
  group: Group,
  solution: SolutionId,
  time_limit: Time?,
) {
  require fills_in(later, tests, solution, time_limit)

  claim outcome(tests, group, solution, time_limit) == :undecided
    or outcome(later, group, solution, time_limit) == outcome(tests, group, solution, time_limit)
}

// A group is passed or failed only if that's what a judge would find at this limit, whatever the
// runs leave unknown. `needed` and `is_right` are the truth about the solution on each test.
pub proof fn outcomes_are_true(
  tests: [TestCase],
  needed: [Time],
  is_right: [Bool],
  group: Group,
  solution: SolutionId,
  limit: Time,
) {
  require needed.size == tests.size and is_right.size == tests.size
  require every i, test in tests {
    if test.run_of(solution) is some(run) { run.could_be_of(needed[i], is_right[i]) }
  }

  spec would_pass = every i, test in tests {
    not group.holds(test) or (is_right[i] and needed[i] <= limit)
  }

  claim if outcome(tests, group, solution, limit) == :passed { would_pass }
  claim if outcome(tests, group, solution, limit) == :failed { not would_pass }
}

pub proof fn raising_the_limit_lowers_no_score(
  tests: [TestCase],
  groups: [Group],
  solution: SolutionId,
  low: Time,
  high: Time,
) {
  require low <= high

  claim score(tests, groups, solution, low).least <= score(tests, groups, solution, high).least
  claim score(tests, groups, solution, low).most <= score(tests, groups, solution, high).most

  sum_le(
    groups,
    group => points_won(group, outcome(tests, group, solution, low)),
    group => points_won(group, outcome(tests, group, solution, high)),
  )
  sum_le(
    groups,
    group => points_in_reach(group, outcome(tests, group, solution, low)),
    group => points_in_reach(group, outcome(tests, group, solution, high)),
  )
}
