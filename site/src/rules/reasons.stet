// Why the proposal keeps or drops each test, in words.
import ./catches
import ./hardest
import ./hitting_set
import ./positions { positions_where }
import ./problem { Problem }
import ./test_case { TestCase }
import ./times { time_text }
import ./trimming { matters_to }
import ./wording { groups_text, listed, losses_text_on }

pub fn why_kept(problem: Problem, test: TestCase, kept: [TestCase]) -> Text {
  others = kept.filter(other => other.id != test.id)
  groups = problem.groups.filter(group => group.holds(test))
  may_join = positions_where(problem.groups, group => group.awaits_size_of(test))
  losses = catches.losses([test], others, groups, problem.solutions, problem.time_limit)
  awaited = problem.solutions.filter(
    solution => test.awaits(solution.id, problem.time_limit)
      and groups.any(group => matters_to(test, others, group, solution.id, problem.time_limit))
  )

  var reasons = List<Text>()
  if test.is_pinned { reasons.push("You pinned it.") }
  if groups.is_empty() {
    reasons.push("It fits no group, so check its sizes.")
  } else if not may_join.is_empty() {
    reasons.push("It may belong in {groups_text(may_join)}, so fill in its sizes.")
  }

  if losses_text_on(:certain, problem, losses) is some(what) { reasons.push("Catches {what}.") }
  if not awaited.is_empty() {
    reasons.push("May yet catch {listed(awaited.map(it => it.name))}.")
  }

  reasons.append(why_hardest(problem, test, kept))
  if not reasons.is_empty() { return reasons.join(" ") }

  alone_in = positions_where(
    problem.groups,
    group => group.holds(test) and not others.any(other => group.holds(other)),
  )
  "Without it, {groups_text(alone_in)} would have no tests."
}

fn why_hardest(problem: Problem, test: TestCase, kept: [TestCase]) -> List<Text> {
  var reasons = List<Text>()
  for solution in problem.solutions {
    time = test.time_of(solution.id) else continue
    var places = List<Text>()
    if hardest.is_slowest_deserved(test, kept, problem.groups, solution) {
      places.push("the groups that it deserves")
    }

    undeserved = positions_where(
      problem.groups,
      group => hardest.is_slowest_undeserved(test, kept, group, solution),
    )
    if not undeserved.is_empty() { places.push(groups_text(undeserved)) }
    if places.is_empty() { continue }
    reasons.push(
      "It's the slowest for {solution.name} in {places.join(" and in ")}, at {time_text(time)}."
    )
  }

  for dimension in problem.dimensions {
    reached = positions_where(
      problem.groups,
      group => hardest.is_alone_at_limit(test, kept, group, dimension.id),
    )
    if reached.is_empty() { continue }
    reasons.push("Reaches the limit on {dimension.name} of {groups_text(reached)}.")
  }

  reasons
}

pub fn why_dropped(problem: Problem, test: TestCase, kept: [TestCase]) -> Text {
  if not problem.solutions.any(solution => test.catches(solution.id, problem.time_limit)) {
    has_run = problem.solutions.all(solution => test.accepts(solution.id, problem.time_limit))
    return if has_run {
      "Every solution passes it."
    } else {
      "Its missing results can't change a score."
    }
  }

  "What it catches is also caught by {listed(stand_ins(problem, test, kept).map(it => it.name))}."
}

// As few of the kept tests as make all of this one's catches between them.
fn stand_ins(problem: Problem, test: TestCase, kept: [TestCase]) -> List<TestCase> {
  var needs = List<hitting_set.Need>()
  for group in problem.groups.filter(it => it.holds(test)) {
    for solution in problem.solutions.filter(it => test.catches(it.id, problem.time_limit)) {
      needs.push(
        positions_where(
          kept,
          other => other.catches(solution.id, problem.time_limit) and group.holds(other),
        )
      )
    }
  }

  hitting_set.smallest(needs, effort: 0).items.sorted().map(at => kept[at])
}
