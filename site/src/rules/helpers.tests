// Short ways to write tests and groups, for a problem that has one dimension.
import ./group { Group, Points }
import ./ids { DimensionId, GroupId, ProblemId, SolutionId, TestId }
import ./problem { Problem }
import ./run { Run }
import ./solution { Intent }
import ./test_case { Amount, Input, TestCase, Verdict }
import ./times { Time, TimeLimit }

pub const n = DimensionId(1)

pub fn input_of(size: Amount) -> Input { Input { sizes: Map.of_pairs([(n, size)]) } }

pub fn group_up_to(limit: Amount, points: Points) -> Group {
  Group { id: GroupId(limit), points, limits: Map.of_pairs([(n, limit)]) }
}

pub table verdict_for(letter: u8) -> Verdict? {
  'A'  => :accepted
  'W'  => :wrong_answer
  'T'  => :too_slow
  'M'  => :out_of_memory
  'R'  => :crashed
  'O'  => :too_much_output
  'P'  => :badly_presented
  else => none
}

// `results` has a letter for each solution, from the one whose id is 0, and "." where it's missing.
pub fn test_of(size: Amount, results: Str) -> TestCase {
  var test = TestCase(TestId(size), "n{size}", input_of(size))
  for i, letter in results.bytes {
    test.record(SolutionId(i), verdict_for(letter).map(verdict => Run { verdict }))
  }

  test
}

// Two groups, the tests a to e, a correct solution and a slow one, with no limit and no results.
pub fn unrun_race() -> Problem {
  var problem = Problem(ProblemId(1), "Race")
  size = problem.add_dimension("N")
  small = problem.add_group(30, Map.of_pairs([(size, 1_000)]))
  problem.add_group(70, Map.of_pairs([(size, 100_000)]))
  problem.add_solution("Fast", Intent { kind: :correct })
  problem.add_solution("Square", Intent { kind: :slow, earns: [small] })
  for (name, amount) in [("a", 10), ("b", 1_000), ("c", 50_000), ("d", 100_000), ("e", 100_000)] {
    problem.add_test(name, input_of(amount))
  }

  problem
}

// The same at a limit of 1 s, with an AC and a time in every cell.
pub fn race() -> Problem {
  var problem = unrun_race()
  change_limit(edit problem, 1_000)
  for i, (fast, square) in [(1, 1), (5, 120), (400, 1_100), (310, 1_200), (300, 1_800)] {
    name = copy problem.tests[i].name
    rerun(edit problem, "Fast", name, :accepted, fast)
    rerun(edit problem, "Square", name, :accepted, square)
  }

  problem
}

pub fn change_limit(edit problem: Problem, limit: TimeLimit) {
  problem.set_time_limit(problem.time_limit, limit)
}

pub fn rerun(edit problem: Problem, solution: Str, test: Str, verdict: Verdict?, time: Time?) {
  problem.record(
    problem.tests.first_where(it => it.name == test)?.id else panic("no such test"),
    problem.solutions.first_where(it => it.name == solution)?.id else panic("no such solution"),
    verdict,
    time: time,
  )
}
