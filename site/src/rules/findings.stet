// What a setter should look at before the contest, with the most serious first.
import ./group { Group }
import ./hardest { slowest_in }
import ./ids { DimensionId, SolutionId }
import ./positions { positions_where }
import ./problem { Problem }
import ./proposal { propose }
import ./report { Report }
import ./scoring { outcome }
import ./test_case { Amount, TestCase }
import ./times { limit_text, time_text }
import ./wording { groups_text, limits_text, listed, sizes_text }

pub const full_marks = 100

pub type Severity = unfair | unknown | advice

// Where a finding can be put right.
pub type Remedy =
  | add_test(Group)
  | inspect(SolutionId)
  | record_results
  | see_tests
  | see_groups
  | see_proposal

pub data Finding { severity: Severity, title: Text, detail: Text, remedy: Remedy }

spec fn is_unfair(report: Report) -> Bool {
  any standing in report.standings { standing is :slips_through | :wrongly_failed }
}

pub fn findings(problem: Problem, reports: [Report]) -> List<Finding> {
  // Something is called unfair exactly when a solution passes or fails a group that it shouldn't.
  claim result.any(finding => finding.severity == :unfair)
    == reports.any(report => is_unfair(report))

  var found = List<Finding>()
  for done, report in reports {
    invariant found.any(finding => finding.severity == :unfair)
      == reports[..done].any(it => is_unfair(it))

    found.append(report.groups_where(:slips_through).map(at => slip(problem, report, at)))
    if wrong_failure(problem, report) is some(finding) { found.push(finding) }
    if undecided_groups(problem, report) is some(finding) { found.push(finding) }
    if narrow_pass(problem, report) is some(finding) { found.push(finding) }
    found.append(
      report.groups_where(:stopped).filter_map(at => narrow_failure(problem, report, at))
    )
  }

  for at in 0..problem.groups.size {
    invariant found.any(finding => finding.severity == :unfair) == reports.any(it => is_unfair(it))

    if weak_group(problem, at) is some(finding) { found.push(finding) }
  }

  if unplaced_tests(problem) is some(finding) { found.push(finding) }
  if unmeasured_tests(problem) is some(finding) { found.push(finding) }
  if odd_total(problem) is some(finding) { found.push(finding) }
  if spare_tests(problem) is some(finding) { found.push(finding) }
  found.sorted_by(finding => Int(finding.severity))
}

fn slip(problem: Problem, report: Report, at: Size) -> Finding {
  (solution, group) = (report.solution, problem.groups[at])
  advice = "Add a test that it fails, with {limits_text(problem, group)}."
  hint = match problem.tests.first_where(test => test.catches(solution.id, problem.time_limit)) {
    some(test) => "{test.name} catches it, but isn't in this group ({sizes_text(problem, test)})."
    none => "No test catches it at all."
  }

  Finding {
    severity: :unfair,
    title: "{solution.name} slips through group {at + 1}, for {group.points.with_noun("point", "points")}",
    detail: "{advice} {hint}",
    remedy: :add_test(group),
  }
}

fn wrong_failure(problem: Problem, report: Report) -> Finding? {
  (solution, lost) = (report.solution, report.groups_where(:wrongly_failed))
  if lost.is_empty() { return none }
  culprits = problem.tests.filter(
    test => test.catches(solution.id, problem.time_limit)
      and lost.any(at => problem.groups[at].holds(test))
  )
  is_too_slow = problem.time_limit is not none
    and culprits.any(test => test.counts_as(solution.id, problem.time_limit) == :too_slow)
  suspects = if is_too_slow { "the time limit, the solution" } else { "the solution" }
  Finding {
    severity: :unfair,
    title: "{solution.name} fails {groups_text(lost)}, which it should pass",
    detail: "It fails {listed(culprits.map(test => test.name))}. Check {suspects}, the test and its sizes.",
    remedy: :inspect(solution.id),
  }
}

// Only the results and sizes that could still change the score are worth asking for.
fn undecided_groups(problem: Problem, report: Report) -> Finding? {
  (solution, open) = (report.solution, report.groups_where(:undecided))
  groups = open.map(at => problem.groups[at])
  wanted = problem.tests.filter(
    test => not test.accepts(solution.id, problem.time_limit)
      and groups.any(group => group.may_hold(test))
  )
  if wanted.is_empty() { return none }
  unrun = wanted.filter(test => test.awaits(solution.id, problem.time_limit))
  var steps = List<Text>()
  if not unrun.is_empty() {
    steps.push("Run it on {listed(unrun.map(test => test.name))}.")
  }

  for dimension in problem.dimensions {
    unmeasured = wanted.filter(test => lacks_size(test, dimension.id, groups))
    if unmeasured.is_empty() { continue }
    steps.push("Fill in the {dimension.name} of {listed(unmeasured.map(test => test.name))}.")
  }

  Finding {
    severity: :unknown,
    title: "{solution.name} is undecided in {groups_text(open)}",
    detail: steps.join(" "),
    remedy: if unrun.is_empty() { :see_tests } else { :record_results },
  }
}

// Whether a test needs this size before it can join one of the groups.
fn lacks_size(test: TestCase, dimension: DimensionId, groups: [Group]) -> Bool {
  not test.input.sizes.has(dimension)
    and groups.any(group => group.limits.has(dimension) and group.may_hold(test))
}

fn narrow_pass(problem: Problem, report: Report) -> Finding? {
  (solution, limit) = (report.solution, try problem.time_limit)
  earned = report.groups_where(:earned).map(at => problem.groups[at])
  close = problem.tests
    .filter_map(test => {
      time = try test.time_of(solution.id)
      if time > limit / 2 and earned.any(group => group.holds(test)) {
        (time, test.name)
      } else {
        none
      }
    })
    .sorted_by(it => -it.0)
  (longest, _) = try close.first()
  Finding {
    severity: :advice,
    title: "{solution.name} takes over half the time limit on {listed(close.map(it => it.1))}",
    detail: "It needs {time_text(longest)} of the {limit_text(limit)} allowed, so a student with the same idea may not pass.",
    remedy: :inspect(solution.id),
  }
}

fn narrow_failure(problem: Problem, report: Report, at: Size) -> Finding? {
  (solution, group, limit) = (report.solution, problem.groups[at], try problem.time_limit)
  if outcome(problem.tests, group, solution.id, 2 * limit) != :passed { return none }
  test = try slowest_in(problem.tests, group, solution.id)
  Finding {
    severity: :advice,
    title: "{solution.name} would pass group {at + 1} at twice the time limit",
    detail: "Its longest time there is {time_text(try test.time_of(solution.id))}, on {test.name}. Add a harder test, or lower the limit.",
    remedy: :add_test(group),
  }
}

// The greatest size in one dimension among a group's tests, if any has it recorded.
fn largest_in(problem: Problem, group: Group, dimension: DimensionId) -> Amount? {
  problem.tests
    .filter(test => group.holds(test))
    .filter_map(test => test.input.sizes.get(dimension))
    .max()
}

fn weak_group(problem: Problem, at: Size) -> Finding? {
  group = problem.groups[at]
  if not problem.tests.any(test => group.holds(test)) {
    return Finding {
      severity: :unknown,
      title: "Group {at + 1} has no tests",
      detail: "It can't award its points until there's a test with {limits_text(problem, group)}.",
      remedy: :add_test(group),
    }
  }

  shortfalls = problem.dimensions.filter_map(dimension => {
    (limit, largest) =
      (try group.limits.get(dimension.id), try largest_in(problem, group, dimension.id))
    if largest == limit { return none }
    "{dimension.name} may be {limit.with_commas()}, but its tests stop at {largest.with_commas()}."
  })

  if shortfalls.is_empty() { return none }
  Finding {
    severity: :advice,
    title: "No test reaches the limits of group {at + 1}",
    detail: shortfalls.join(" "),
    remedy: :add_test(group),
  }
}

fn unplaced_tests(problem: Problem) -> Finding? {
  unplaced = problem.tests.filter(test => not problem.groups.any(group => group.may_hold(test)))
  if unplaced.is_empty() or problem.groups.is_empty() { return none }
  Finding {
    severity: :advice,
    title: "{unplaced.size.with_noun("test fits", "tests fit")} no group",
    detail: "No score depends on {listed(unplaced.map(test => test.name))}. A size is too large.",
    remedy: :see_tests,
  }
}

fn unmeasured_tests(problem: Problem) -> Finding? {
  unmeasured = problem.tests.filter(test => problem.groups.any(group => group.awaits_size_of(test)))
  if unmeasured.is_empty() { return none }
  short = positions_where(problem.groups, group => unmeasured.any(it => group.awaits_size_of(it)))
  Finding {
    severity: :advice,
    title: "{unmeasured.size.with_noun("test", "tests")} may be missing from {groups_text(short)}",
    detail: "Fill in the sizes of {listed(unmeasured.map(test => test.name))}. Scores may change when you do.",
    remedy: :see_tests,
  }
}

fn odd_total(problem: Problem) -> Finding? {
  if problem.groups.is_empty() or problem.total_points() == full_marks { return none }
  Finding {
    severity: :advice,
    title: "The groups add up to {problem.total_points().with_noun("point", "points")}",
    detail: "A problem is usually worth {full_marks}.",
    remedy: :see_groups,
  }
}

fn spare_tests(problem: Problem) -> Finding? {
  if problem.solutions.is_empty() { return none }
  proposal = propose(problem)
  if proposal.dropped.is_empty() { return none }
  Finding {
    severity: :advice,
    title: "{proposal.dropped.size.with_noun("test adds", "tests add")} nothing",
    detail: "Every solution here would score the same on just {proposal.kept.size} of the {problem.tests.size} tests.",
    remedy: :see_proposal,
  }
}
