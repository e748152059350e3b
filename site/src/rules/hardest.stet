// The hardest tests: those that take a solution longest, and those at a group's limits.
import ./group { Group }
import ./ids { DimensionId, SolutionId }
import ./solution { Solution }
import ./test_case { TestCase }
import ./times { Time, is_longer }

part proofs/hardest

// A test with a solution's longest recorded time in a group, if it has any time there.
pub fn slowest_in(tests: [TestCase], group: Group, solution: SolutionId) -> TestCase? {
  claim (result is none)
    == (every test in tests { not group.holds(test) or test.time_of(solution) is none })
  claim if result is some(slowest) {
    tests.has(slowest)
      and group.holds(slowest)
      and slowest.time_of(solution) is some(longest)
      and every test in tests {
        if group.holds(test) and test.time_of(solution) is some(time) { time <= longest }
      }
  }

  hardest = try tests.max_by(test => time_in(test, group, solution) else -1)
  if time_in(hardest, group, solution) is none { none } else { hardest }
}

// A solution's time on a test, if that's in the group.
pub fn time_in(test: TestCase, group: Group, solution: SolutionId) -> Time? {
  time = try test.time_of(solution)
  if group.holds(test) { time } else { none }
}

// A correct or slow solution's time on a test, if that's in a group which it deserves.
pub fn deserved_time(test: TestCase, groups: [Group], solution: Solution) -> Time? {
  if solution.intent.kind == :wrong { return none }
  time = try test.time_of(solution.id)
  if groups.any(group => solution.intent.deserves(group) and group.holds(test)) {
    time
  } else {
    none
  }
}

pub fn is_meant_to_time_out(solution: Solution, group: Group) -> Bool {
  solution.intent.kind == :slow and not solution.intent.deserves(group)
}

pub fn reaches(test: TestCase, group: Group, dimension: DimensionId) -> Bool {
  test.input.sizes.get(dimension) is some(size)
    and group.limits.get(dimension) == size
    and group.holds(test)
}

// Each of these three says whether a test is harder in one way than all the rest of `tests`.
pub fn is_slowest_deserved(
  test: TestCase,
  tests: [TestCase],
  groups: [Group],
  solution: Solution,
) -> Bool {
  time = deserved_time(test, groups, solution)
  time is not none
    and tests.all(
      other => other.id == test.id or is_longer(time, deserved_time(other, groups, solution))
    )
}

pub fn is_slowest_undeserved(
  test: TestCase,
  tests: [TestCase],
  group: Group,
  solution: Solution,
) -> Bool {
  if not is_meant_to_time_out(solution, group) { return false }
  time = time_in(test, group, solution.id)
  time is not none
    and tests.all(
      other => other.id == test.id or is_longer(time, time_in(other, group, solution.id))
    )
}

pub fn is_alone_at_limit(
  test: TestCase,
  tests: [TestCase],
  group: Group,
  dimension: DimensionId,
) -> Bool {
  reaches(test, group, dimension)
    and tests.all(other => other.id == test.id or not reaches(other, group, dimension))
}

pub fn is_hardest(
  test: TestCase,
  tests: [TestCase],
  groups: [Group],
  solutions: [Solution],
) -> Bool {
  groups.any(
    group => group.limits.any((dimension, _) => is_alone_at_limit(test, tests, group, dimension))
  )
    or solutions.any(
      solution => is_slowest_deserved(test, tests, groups, solution)
        or groups.any(group => is_slowest_undeserved(test, tests, group, solution))
    )
}

// Whether, in each way that one of `tests` is hard, one of those `kept` is at least as hard.
pub spec fn keeps_hardest(
  kept: [TestCase],
  tests: [TestCase],
  groups: [Group],
  solutions: [Solution],
) -> Bool {
  every test in tests {
    every group in groups {
      (every dimension, limit in group.limits {
        if group.holds(test) and test.input.sizes.get(dimension) == limit {
          any other in kept {
            group.holds(other) and other.input.sizes.get(dimension) == limit
          }
        }
      })
        and every solution in solutions {
          if group.holds(test) and test.time_of(solution.id) is some(time) {
            if solution.intent.deserves(group) {
              solution.intent.kind == :wrong or any other in kept {
                other.time_of(solution.id) is some(as_long)
                  and as_long >= time
                  and any due in groups { solution.intent.deserves(due) and due.holds(other) }
              }
            } else {
              solution.intent.kind != :slow or any other in kept {
                other.time_of(solution.id) is some(as_long)
                  and as_long >= time
                  and group.holds(other)
              }
            }
          }
        }
    }
  }
}
