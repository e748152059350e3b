// Makes generated changes to a problem, and looks at its backup and its findings after each one.
import ./findings { findings }
import ./group { Group, Points }
import ./ids { DimensionId, GroupId, ProblemId, SolutionId, TestId }
import ./names
import ./problem { Deletion, NamedDimension, Problem }
import ./problem_file { read_problem, write }
import ./report { assess }
import ./run { Run }
import ./solution { Intent, Kind, Solution }
import ./test_case { Amount, Input, TestCase, Verdict }
import ./times { Time, TimeLimit }

// Picks one of a list's records, or one that isn't there, as an out-of-date form would.
type Pick = Int where 0 <= it <= 2

// Names that clash with each other, are blank, or need escaping in a file.
table Name | typed: Str {
  lower    | "é"
  upper    | " E\u{301} "
  blank    | "\u{3000}"
  quoted   | "예제 \"1\"\\"
  numeral  | "1"
}

type Amounts = List<(Pick, Amount)> where it.size <= 2
type Rows = List<(Pick?, Name)> where it.size <= 3

type Change =
  | rename(Name)
  | set_dimensions(Rows)
  | add_group(Points, Amounts)
  | change_group(Pick, Points, Amounts)
  | move_group(Pick, Pick)
  | remove_group(Pick)
  | add_solution(Name, Kind, Pick)
  | change_solution(Pick, Name, Kind, Pick)
  | remove_solution(Pick)
  | add_test(Name, Amounts, Text)
  | change_test(Pick, Name, Amounts, Text)
  | remove_test(Pick)
  | remove_tests(Pick, Pick)
  | pin_test(Pick, Bool)
  | trim
  | record(Pick, Pick, Verdict?, Time?)
  | set_time(Pick, Pick, Run, Time)
  | accept_missing(Pick)
  | clear_results(Pick)
  | set_time_limit(TimeLimit)

type Changes = List<Change> where it.size <= 16

// No record has this id yet, though one may get it later.
const stale_id = 9
const stale_group = Group { id: GroupId(stale_id), points: 1 }

const stale_solution = Solution {
  id: SolutionId(stale_id),
  name: "1",
  intent: Intent { kind: :wrong },
}

const stale_test = TestCase(TestId(stale_id), "1", Input {})

fn dimension_at(problem: Problem, at: Pick) -> DimensionId {
  problem.dimensions.get(at)?.id else DimensionId(stale_id)
}

fn group_at(problem: Problem, at: Pick) -> GroupId {
  problem.groups.get(at)?.id else GroupId(stale_id)
}

fn solution_at(problem: Problem, at: Pick) -> SolutionId {
  problem.solutions.get(at)?.id else SolutionId(stale_id)
}

fn test_at(problem: Problem, at: Pick) -> TestId { problem.tests.get(at)?.id else TestId(stale_id) }

fn amounts_in(problem: Problem, drawn: Amounts) -> Map<DimensionId, Amount> {
  Map.of(drawn, ((at, amount)) => (dimension_at(problem, at), amount))
}

fn remove_warned(edit problem: Problem, deletion: Deletion) {
  problem.remove_tests(deletion, problem.losses(deletion.ids()).map(loss => loss.what))
}

fn apply(edit problem: Problem, change: Change) {
  was = copy problem
  match change {
    :rename(name) => problem.rename(names.free_name(name.typed, []))
    :set_dimensions(rows) => problem.set_dimensions(rows.map(((at, name)) => NamedDimension {
      id: at.map(it => dimension_at(was, it)),
      name: name.typed,
    }))
    :add_group(points, limits) => _ = problem.add_group(points, amounts_in(was, limits))
    :change_group(at, points, limits) =>
      problem.change_group(was.groups.get(at) else stale_group, points, amounts_in(was, limits))
    :move_group(at, before) => problem.move_group(group_at(was, at), group_at(was, before))
    :remove_group(at) => problem.remove_group(group_at(was, at))
    :add_solution(name, kind, earned) =>
      _ = problem.add_solution(name.typed, Intent { kind, earns: [group_at(was, earned)] })
    :change_solution(at, name, kind, earned) => problem.change_solution(
      was.solutions.get(at) else stale_solution,
      name.typed,
      Intent { kind, earns: [group_at(was, earned)] },
    )
    :remove_solution(at) => problem.remove_solution(solution_at(was, at))
    :add_test(name, sizes, text) =>
      _ = problem.add_test(name.typed, Input { sizes: amounts_in(was, sizes), text })
    :change_test(at, name, sizes, text) => problem.change_test(
      was.tests.get(at) else stale_test,
      name.typed,
      Input { sizes: amounts_in(was, sizes), text },
    )
    :remove_test(at) => remove_warned(edit problem, :one(was.tests.get(at) else stale_test))
    :remove_tests(first, second) =>
      remove_warned(edit problem, :ticked(Set.of([test_at(was, first), test_at(was, second)])))
    :pin_test(at, is_pinned) => problem.pin_test(test_at(was, at), is_pinned)
    :trim => _ = problem.trim(was.tests.map(test => test.id))
    :record(test, solution, verdict, time) =>
      problem.record(test_at(was, test), solution_at(was, solution), verdict, time: time)
    :set_time(test, solution, stale_run, time) => problem.set_time(
      was.tests.get(test) else stale_test,
      solution_at(was, solution),
      was.tests.get(test)?.run_of(solution_at(was, solution)) else stale_run,
      time,
    )
    :accept_missing(at) => problem.accept_missing(solution_at(was, at))
    :clear_results(at) => problem.clear_results(solution_at(was, at))
    :set_time_limit(limit) => problem.set_time_limit(was.time_limit, limit)
  }
}

// It starts out fair, with one of everything to change.
fn first_problem() -> Problem {
  var problem = Problem(ProblemId(1), "Sums")
  n = problem.add_dimension("N")
  small = problem.add_group(30, Map.of_pairs([(n, 1)]))
  problem.add_group(70, Map())
  model = problem.add_solution("Model", Intent { kind: :correct })
  slow = problem.add_solution("Slow", Intent { kind: :slow, earns: [small] })
  problem.add_test("small", Input { sizes: Map.of_pairs([(n, 1)]) })
  problem.record(
    problem.add_test("large", Input { sizes: Map.of_pairs([(n, 2)]) }),
    slow,
    :too_slow,
  )
  for solution in [model, slow] { problem.accept_missing(solution) }
  problem
}

// The problem at first and after each change, whether or not that was refused.
fn versions_after(changes: [Change]) -> List<Problem> {
  var problem = first_problem()
  var versions: List<Problem> = [problem]
  for change in changes {
    apply(edit problem, change) catch _ {}
    versions.push(problem)
  }

  versions
}

test "a problem reads back from its file after any changes" (changes: Changes) {
  for problem in versions_after(changes) { expect read_problem(write(problem)) == problem }
}

test "whatever keeps a problem from being called fair has a finding, ahead of any advice" (
  changes: Changes,
) {
  for problem in versions_after(changes) {
    if problem.groups.is_empty() or problem.solutions.is_empty() { continue }
    assessment = assess(problem)
    standings = assessment.reports.flat_map(report => report.standings)
    found = findings(problem, assessment.reports)
    expect assessment.is_fair == found.all(finding => finding.severity == :advice)
    expect found.count(finding => finding.title.contains("slips through"))
      == standings.count(it => it == :slips_through)
    expect found.any(finding => finding.severity == :unknown) == standings.has(:undecided)
    severities = found.map(finding => Int(finding.severity))
    expect severities == severities.sorted()
  }
}

test "a name is refused only if it's blank or taken, however it was typed" (
  first: Name,
  second: Name,
) {
  var problem = first_problem()
  if first == :blank { return }
  problem.add_test(first.typed, Input {})
  clashes = first == second or (first, second) is (:lower, :upper) | (:upper, :lower)
  if second == :blank or clashes {
    expect problem.add_test(second.typed, Input {}) fails _
  } else {
    expect problem.add_test(second.typed, Input {}) succeeds
  }
}
