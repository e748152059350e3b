// Short ways to write tests and groups, for a problem that has one dimension.
import ./group { Group, Points }
import ./ids { DimensionId, GroupId, ProblemId, SolutionId, TestId }
import ./problem { Problem }
import ./run { Run }
import ./solution { Intent, Kind }
import ./test_case { Amount, Input, TestCase, Verdict }
import ./times { Time, TimeLimit }

pub const n = DimensionId(1)

pub fn input_of(size: Amount) -> Input { Input { sizes: Map.of_pairs([(n, size)]) } }

pub fn group_up_to(limit: Amount, points: Points) -> Group {
  Group { id: GroupId(limit), points, limits: Map.of_pairs([(n, limit)]) }
}

pub table verdict_for(letter: u8) -> Verdict? {
  'A'  => :accepted
  'W'  => :wrong_answer
  'T'  => :too_slow
  'M'  => :out_of_memory
  'R'  => :crashed
  'O'  => :too_much_output
  'P'  => :badly_presented
  else => none
}

// `results` has a letter for each solution, from the one whose id is 0, and "." where it's missing.
pub fn test_of(size: Amount, results: Str) -> TestCase {
  var test = TestCase(TestId(size), "n{size}", input_of(size))
  for i, letter in results.bytes {
    test.record(SolutionId(i), verdict_for(letter).map(verdict => Run { verdict }))
  }

  test
}

// Two groups, the tests a to e, a correct solution and a slow one, with no limit and no results.
pub fn unrun_race() -> Problem {
  var problem = Problem(ProblemId(1), "Race")
  size = problem.add_dimension("N")
  small = problem.add_group(30, Map.of_pairs([(size, 1_000)]))
  problem.add_group(70, Map.of_pairs([(size, 100_000)]))
  problem.add_solution("Fast", Intent { kind: :correct })
  problem.add_solution("Square", Intent { kind: :slow, earns: [small] })
  for (name, amount) in [("a", 10), ("b", 1_000), ("c", 50_000), ("d", 100_000), ("e", 100_000)] {
    problem.add_test(name, input_of(amount))
  }

  problem
}

// The same at a limit of 1 s, with an AC and a time in every cell.
pub fn race() -> Problem {
  var problem = unrun_race()
  change_limit(edit problem, 1_000)
  for i, (fast, square) in [(1, 1), (5, 120), (400, 1_100), (310, 1_200), (300, 1_800)] {
    name = copy problem.tests[i].name
    rerun(edit problem, "Fast", name, :accepted, fast)
    rerun(edit problem, "Square", name, :accepted, square)
  }

  problem
}

pub fn change_limit(edit problem: Problem, limit: TimeLimit) {
  problem.set_time_limit(problem.time_limit, limit)
}

pub fn rerun(edit problem: Problem, solution: Str, test: Str, verdict: Verdict?, time: Time?) {
  problem.record(
    problem.tests.first_where(it => it.name == test)?.id else panic("no such test"),
    problem.solutions.first_where(it => it.name == solution)?.id else panic("no such solution"),
    verdict,
    time: time,
  )
}

// Few enough times that they often tie, or fall on a limit.
pub type Brief = Int where 0 <= it <= 4
pub type Letter = u8 where it is 'A' | 'T' | 'W' | '.'
pub type Small = Int where 0 <= it <= 2

// Most results are passes, or few problems would have a range. A size of none is unrecorded.
pub data DrawnRun { odd: Letter?, time: Brief?, under: Brief }
pub data TimedTest { size: Small?, runs: [DrawnRun; 3] }

pub data Timed {
  limits: [Small; 2],
  intents: [(Kind, Bool, Bool); 3],
  tests: [TimedTest; 4],
  limit: Brief,
}

pub fn timed_problem(drawn: Timed) -> Problem {
  var problem = Problem(ProblemId(1), "Timed")
  size = problem.add_dimension("N")
  groups = drawn.limits.map(limit => problem.add_group(50, Map.of_pairs([(size, limit)])))
  for i, (kind, first, second) in drawn.intents {
    earns = groups.filter(id => if id == groups[0] { first } else { second })
    problem.add_solution("s{i}", Intent { kind, earns })
  }

  for i, test in drawn.tests {
    problem.add_test("t{i}", test.size.map(it => input_of(it)) else Input {})
    for j, run in test.runs {
      change_limit(edit problem, run.under + 1)
      rerun(edit problem, "s{j}", "t{i}", verdict_for(run.odd else 'A'), run.time)
    }
  }

  change_limit(edit problem, drawn.limit + 1)
  problem
}
