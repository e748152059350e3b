import ./helpers { group_up_to, test_of }
import ./ids { DimensionId }
import ./run { Run }
import ./test_case { Input }

const first = SolutionId(0)

fn score_of(tests: [TestCase]) -> (Int, Int) {
  found = score(tests, [group_up_to(10, 30), group_up_to(100, 70)], first, none)
  (found.least, found.most)
}

test "a group holds a test that's exactly at its limit, and none above it" {
  expect group_up_to(10, 30).holds(test_of(10, ""))
  expect not group_up_to(10, 30).holds(test_of(11, ""))
}

test "a test stays out of a group that limits a size it doesn't have" {
  var group = group_up_to(10, 30)
  group.limits[DimensionId(2)] = 5
  expect not group.holds(test_of(1, ""))
}

test "any kind of failure loses every group that holds the test" {
  failure = each("W", "T", "M", "R", "O", "P")
  expect score_of([test_of(5, "A"), test_of(50, failure)]) == (30, 30)
  expect score_of([test_of(5, failure), test_of(50, "A")]) == (0, 0)
}

test "a missing result leaves its groups undecided" {
  expect score_of([test_of(5, "A"), test_of(50, "A")]) == (100, 100)
  expect score_of([test_of(5, "A"), test_of(50, ".")]) == (30, 100)
  expect score_of([test_of(5, "."), test_of(50, "A")]) == (0, 100)
}

test "a missing result can't save a group that has already failed" {
  expect score_of([test_of(5, "A"), test_of(50, "T"), test_of(60, ".")]) == (30, 30)
}

test "a group with no tests awards nothing yet" {
  expect score_of([test_of(50, "A")]) == (70, 100)
  expect score_of([]) == (0, 100)
}

test "a group isn't passed until every test that may join it is" {
  (result, expected) = each(("A", Outcome.passed), ("W", :undecided), (".", :undecided))
  var group = group_up_to(10, 30), inside = test_of(1, "A")
  group.limits[DimensionId(2)] = 5
  inside.set_input(Input { sizes: group.limits })
  inside.record(first, Run { verdict: :accepted })
  expect outcome([inside, test_of(10, result)], group, first, none) == expected

  // A size that's recorded, and too large, keeps a test out whatever the other turns out to be.
  expect outcome([inside, test_of(11, result)], group, first, none) == :passed
  inside.record(first, Run { verdict: :crashed })
  expect outcome([inside, test_of(10, result)], group, first, none) == :failed
}
