// Short ways to write tests and groups, for a problem that has one dimension.
import ./group { Group, Points }
import ./ids { DimensionId, GroupId, SolutionId, TestId }
import ./run { Run }
import ./test_case { Amount, Input, TestCase, Verdict }

pub const n = DimensionId(1)

pub fn input_of(size: Amount) -> Input { Input { sizes: Map.of_pairs([(n, size)]) } }

pub fn group_up_to(limit: Amount, points: Points) -> Group {
  Group { id: GroupId(limit), points, limits: Map.of_pairs([(n, limit)]) }
}

pub table verdict_for(letter: u8) -> Verdict? {
  'A'  => :accepted
  'W'  => :wrong_answer
  'T'  => :too_slow
  'M'  => :out_of_memory
  'R'  => :crashed
  'O'  => :too_much_output
  'P'  => :badly_presented
  else => none
}

// `results` has a letter for each solution, from the one whose id is 0, and "." where it's missing.
pub fn test_of(size: Amount, results: Str) -> TestCase {
  var test = TestCase(TestId(size), "n{size}", input_of(size))
  for i, letter in results.bytes {
    test.record(SolutionId(i), verdict_for(letter).map(verdict => Run { verdict }))
  }

  test
}
