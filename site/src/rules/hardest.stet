// The tests that are hardest for a solution.
import ./group { Group }
import ./ids { SolutionId }
import ./test_case { TestCase }

// The first test with a solution's longest recorded time in a group, if it has any time there.
pub fn slowest_in(tests: [TestCase], group: Group, solution: SolutionId) -> TestCase? {
  claim (result is none) == (every test in tests { not group.holds(test) or test.time_of(solution) is none })
  claim if result is some(slowest) {
    tests.has(slowest) and group.holds(slowest) and slowest.time_of(solution) is some(longest)
      and every test in tests { if group.holds(test) and test.time_of(solution) is some(time) { time <= longest } }
  }

  var longest = -1, slowest = 0
  for at, test in tests {
    if test.time_of(solution) is some(time) and time > longest and group.holds(test) {
      (longest, slowest) = (time, at)
    }
  }

  if longest < 0 { none } else { tests[slowest] }
}
