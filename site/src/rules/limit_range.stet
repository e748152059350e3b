// The time limits at which every correct or slow solution is known to get just what it deserves.
import ./group { Group }
import ./ids { SolutionId }
import ./problem { Problem }
import ./scoring { Outcome, outcome }
import ./solution { Solution }
import ./test_case { TestCase }
import ./times { Time, TimeLimit, max_time_limit }

// The limits at which one solution is known to get its due in one group. An end comes with the test
// that sets it.
pub type Demand = any_limit | at_least(Time, TestCase) | at_most(Time, TestCase) | no_limit

spec fn Demand.allows(self, limit: TimeLimit) -> Bool {
  match self {
    :any_limit => true
    :at_least(least, _) => least <= limit
    :at_most(most, _) => limit <= most
    :no_limit => false
  }
}

// The shortest limit at which a test is known to be passed.
pub fn passes_from(test: TestCase, solution: SolutionId) -> Time? {
  claim every limit: TimeLimit {
    test.accepts(solution, limit) == (result is some(least) and least <= limit)
  }

  run = try test.run_of(solution)
  if run.verdict == :accepted { run.bound() } else { none }
}

pub fn always_fails(test: TestCase, solution: SolutionId) -> Bool {
  test.results.get(solution) is some(verdict) and verdict is not :accepted | :too_slow
}

// The longest limit for which a run is known to be too slow, or 0 if there's none.
fn too_slow_up_to(test: TestCase, solution: SolutionId) -> Time {
  claim every limit: TimeLimit {
    test.catches(solution, limit) == (always_fails(test, solution) or limit <= result)
  }

  match test.run_of(solution) {
    some(run) if run.verdict == :too_slow => run.bound() else 0
    some(run) if run.verdict == :accepted => max(0, (run.time() else 0) - 1)
    else => 0
  }
}

fn to_pass(tests: [TestCase], group: Group, solution: SolutionId) -> Demand {
  claim every limit: TimeLimit {
    result.allows(limit) == (outcome(tests, group, solution, limit) == :passed)
  }

  if not tests.any(test => group.holds(test)) { return :no_limit }
  var longest = Time(0), slowest = 0
  for at, test in tests {
    invariant every limit: TimeLimit {
      (longest <= limit)
        == (every it in tests[..at] { not group.may_hold(it) or it.accepts(solution, limit) })
    }

    if not group.may_hold(test) { continue }
    least = passes_from(test, solution) else return :no_limit
    if least > longest { (longest, slowest) = (least, at) }
  }

  if longest == 0 { :any_limit } else { :at_least(longest, tests[slowest]) }
}

fn to_fail(tests: [TestCase], group: Group, solution: SolutionId) -> Demand {
  claim every limit: TimeLimit {
    result.allows(limit) == (outcome(tests, group, solution, limit) == :failed)
  }

  var longest = Time(0), slowest = 0
  for at, test in tests {
    if not group.holds(test) { continue }
    if always_fails(test, solution) { return :any_limit }
    most = too_slow_up_to(test, solution)
    if most > longest { (longest, slowest) = (most, at) }
  }

  if longest == 0 { :no_limit } else { :at_most(longest, tests[slowest]) }
}

// One end of the range, and what sets it. `group` is a position.
pub data End { limit: Time, solution: Solution, group: Size, test: TestCase }

// A solution that isn't known to get its due in the group at this position, at any limit.
pub data Obstacle { solution: Solution, group: Size }

// There's no range if there's an obstacle, or if the ends have crossed.
pub data LimitRange { lowest: End? = none, highest: End? = none, obstacles: List<Obstacle> = [] }

pub spec fn LimitRange.has(self, limit: TimeLimit) -> Bool {
  @obstacles.is_empty()
    and (if @lowest is some(end) { end.limit <= limit })
    and (if @highest is some(end) { limit <= end.limit })
}

pub fn LimitRange.is_empty(self) -> Bool {
  claim result == (every limit: TimeLimit { not @has(limit) })

  least = max(1, @lowest?.limit else 1)
  prove if least <= max_time_limit {
    @has(least) == (@obstacles.is_empty() and least <= (@highest?.limit else max_time_limit))
  }

  not @obstacles.is_empty() or least > min(max_time_limit, @highest?.limit else max_time_limit)
}

pub type Place = below | within | above

// Where a limit lies, if there's a range.
pub fn LimitRange.place_of(self, limit: TimeLimit) -> Place? {
  claim (result is none) == (every other: TimeLimit { not @has(other) })
  claim (result == :within) == @has(limit)
  claim every other: TimeLimit {
    if @has(other) {
      (if result == :below { limit < other }) and (if result == :above { limit > other })
    }
  }

  if @is_empty() { return none }
  if @lowest is some(end) and limit < end.limit { return :below }
  if @highest is some(end) and limit > end.limit { :above } else { :within }
}

fn LimitRange.narrow(edit self, solution: Solution, group: Size, demand: Demand) {
  claim every limit: TimeLimit {
    @has(limit) == ((old self).has(limit) and demand.allows(limit))
  }

  match demand {
    :any_limit => {}
    :at_least(limit, test) => if not (@lowest is some(end) and end.limit >= limit) {
      @lowest = End { limit, solution, group, test }
    }
    :at_most(limit, test) => if not (@highest is some(end) and end.limit <= limit) {
      @highest = End { limit, solution, group, test }
    }
    :no_limit => @obstacles.push(Obstacle { solution, group })
  }
}

spec fn gets_its_due(
  solution: Solution,
  limit: TimeLimit,
  tests: [TestCase],
  groups: [Group],
) -> Bool {
  every group in groups {
    outcome(tests, group, solution.id, limit)
      == if solution.intent.deserves(group) { Outcome.passed } else { :failed }
  }
}

spec fn is_fair_at(
  limit: TimeLimit,
  tests: [TestCase],
  groups: [Group],
  solutions: [Solution],
) -> Bool {
  every solution in solutions {
    solution.intent.kind == :wrong or gets_its_due(solution, limit, tests, groups)
  }
}

pub fn limit_range(problem: Problem) -> LimitRange {
  claim every limit: TimeLimit {
    result.has(limit) == is_fair_at(limit, problem.tests, problem.groups, problem.solutions)
  }

  var range = LimitRange {}
  for done, solution in problem.solutions {
    // The range so far is just the limits that are fair to the solutions so far.
    invariant every limit: TimeLimit {
      range.has(limit)
        == is_fair_at(limit, problem.tests, problem.groups, problem.solutions[..done])
    }

    if solution.intent.kind == :wrong { continue }
    spec before = range
    for at, group in problem.groups {
      invariant every limit: TimeLimit {
        range.has(limit)
          == (before.has(limit)
            and gets_its_due(solution, limit, problem.tests, problem.groups[..at]))
      }

      demand = if solution.intent.deserves(group) {
        to_pass(problem.tests, group, solution.id)
      } else {
        to_fail(problem.tests, group, solution.id)
      }

      range.narrow(solution, at, demand)
    }
  }

  range
}
