// Where a group's limit and its tests fall along one dimension. Sizes span many powers of ten, so
// the scale is logarithmic, and it's the same for every group.
import ./group { Group }
import ./ids { DimensionId }
import ./problem { Problem }
import ./test_case { Amount }

// The tests that have one size. `percent` is how far along the ruler that is.
pub data Mark { key size: Amount, percent: F64, names: List<Text> }

// `marks` runs from the smallest size to the largest.
pub data Ruler { limit_percent: F64, marks: List<Mark> }

fn percent_of(size: Amount, end: Amount) -> F64 {
  if size <= 1 { 0.0 } else { 100.0 * F64(size).log10() / F64(end).log10() }
}

pub fn ruler_for(problem: Problem, group: Group, dimension: DimensionId) -> Ruler {
  limits = problem.groups.filter_map(other => other.limits.get(dimension))
  end = (limits + problem.tests.filter_map(test => test.input.sizes.get(dimension))).max() else 0

  var names = Map<Amount, List<Text>>()
  for test in problem.tests {
    if group.holds(test) and test.input.sizes.get(dimension) is some(size) {
      names.get_or_insert(size, []).push(test.name)
    }
  }

  Ruler {
    limit_percent: group.limits.get(dimension).map(limit => percent_of(limit, end)) else 100.0,
    marks: names.keys()
      .sorted()
      .map(size => Mark { size, percent: percent_of(size, end), names: names[size] }),
  }
}
