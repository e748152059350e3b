// A scoring group. Nobody assigns tests to it: it holds every test that's within its limits.
import ./ids { DimensionId, GroupId }
import ./test_case { Amount, TestCase }

pub const max_points = 10_000

pub type Points = Int where 1 <= it <= max_points

// A dimension that has no entry in `limits` may be any size.
pub data Group { key id: GroupId, points: Points, limits: Map<DimensionId, Amount> = Map() }

// A size that hasn't been recorded isn't known to be within a limit, so it keeps the test out.
pub fn Group.holds(self, test: TestCase) -> Bool {
  claim result == (every dimension, limit in @limits {
    test.input.sizes.has(dimension) and test.input.sizes[dimension] <= limit
  })

  @limits.all((dimension, limit) => test.input.sizes.get(dimension) is some(size) and size <= limit)
}

// Whether a test is in the group, or may join it once its sizes are filled in.
pub fn Group.may_hold(self, test: TestCase) -> Bool {
  claim result == (every dimension, limit in @limits {
    not test.input.sizes.has(dimension) or test.input.sizes[dimension] <= limit
  })

  not @limits.any(
    (dimension, limit) => test.input.sizes.get(dimension) is some(size) and size > limit
  )
}

// Whether all that keeps a test out is a size that hasn't been recorded.
pub fn Group.awaits_size_of(self, test: TestCase) -> Bool {
  claim result
    == (not @holds(test) and every dimension, limit in @limits {
      not test.input.sizes.has(dimension) or test.input.sizes[dimension] <= limit
    })

  not @holds(test) and @may_hold(test)
}
