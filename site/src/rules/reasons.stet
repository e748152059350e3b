// Why the proposal keeps or drops each test, in words.
import ./catches
import ./hitting_set
import ./positions { positions_where }
import ./problem { Problem }
import ./test_case { TestCase }
import ./trimming { matters_to }
import ./wording { catches_text, groups_text, listed }

pub fn why_kept(problem: Problem, test: TestCase, kept: [TestCase]) -> Text {
  others = kept.filter(other => other.id != test.id)
  groups = problem.groups.filter(group => group.holds(test))
  may_join = positions_where(problem.groups, group => group.awaits_size_of(test))
  sole = catches_text(
    problem,
    catches.sole_catches(test, others, groups, problem.solutions, problem.time_limit),
  )
  awaited = problem.solutions.filter(
    solution => test.awaits(solution.id, problem.time_limit)
      and groups.any(group => matters_to(test, others, group, solution.id, problem.time_limit))
  )

  var reasons = List<Text>()
  if test.is_pinned { reasons.push("You pinned it.") }
  if groups.is_empty() {
    reasons.push("It fits no group, so check its sizes.")
  } else if not may_join.is_empty() {
    reasons.push("It may belong in {groups_text(may_join)}, so fill in its sizes.")
  }

  if not sole.is_empty() { reasons.push("Catches {sole.join("; ")}.") }
  if not awaited.is_empty() {
    reasons.push("May yet catch {listed(awaited.map(it => it.name))}.")
  }

  if not reasons.is_empty() { return reasons.join(" ") }

  alone_in = positions_where(
    problem.groups,
    group => group.holds(test) and not others.any(other => group.holds(other)),
  )
  "Without it, {groups_text(alone_in)} would have no tests."
}

pub fn why_dropped(problem: Problem, test: TestCase, kept: [TestCase]) -> Text {
  if not problem.solutions.any(solution => test.catches(solution.id, problem.time_limit)) {
    has_run = problem.solutions.all(solution => test.accepts(solution.id, problem.time_limit))
    return if has_run {
      "Every solution passes it."
    } else {
      "Its missing results can't change a score."
    }
  }

  "What it catches is also caught by {listed(stand_ins(problem, test, kept).map(it => it.name))}."
}

// As few of the kept tests as make all of this one's catches between them.
fn stand_ins(problem: Problem, test: TestCase, kept: [TestCase]) -> List<TestCase> {
  var needs = List<hitting_set.Need>()
  for group in problem.groups.filter(it => it.holds(test)) {
    for solution in problem.solutions.filter(it => test.catches(it.id, problem.time_limit)) {
      needs.push(
        positions_where(
          kept,
          other => other.catches(solution.id, problem.time_limit) and group.holds(other),
        )
      )
    }
  }

  hitting_set.smallest(needs, effort: 0).items.sorted().map(at => kept[at])
}

// The groups in which this test is at a limit that no kept test reaches. No recorded solution
// depends on that, but a student's may.
pub fn limits_left_untested(problem: Problem, test: TestCase, kept: [TestCase]) -> List<Size> {
  positions_where(
    problem.groups,
    group => group.holds(test) and group.limits.any((dimension, limit) => {
      test.input.sizes.get(dimension) == limit
        and not kept.any(other => group.holds(other) and other.input.sizes.get(dimension) == limit)
    }),
  )
}
