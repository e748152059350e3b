import ./helpers { Timed, timed_problem }
import ./sample { sample_problem }
import ./wording { loss_warning }

fn scores(problem: Problem) -> List<(Int, Int)> {
  problem.solutions
    .map(solution => scoring.score(problem.tests, problem.groups, solution.id, problem.time_limit))
    .map(score => (score.least, score.most))
}

test "the sample scores as it does by hand" {
  problem = sample_problem(ProblemId(1))
  expect scores(problem) == [(100, 100), (53, 53), (11, 11), (34, 34), (0, 0), (34, 34), (53, 100)]
  expect problem.solutions.map(solution => solution.intent.deserved_points(problem.groups))
    == [100, 53, 11, 11, 0, 34, 53]
}

test "a name can't be blank, or repeat another in a different case" {
  var problem = sample_problem(ProblemId(1))
  expect problem.add_test(" \u{3000}", Input {}) fails Refusal.blank_name
  expect problem.add_test(" 01-SAMPLE ", Input {}) fails Refusal.name_taken("01-SAMPLE")
  expect problem.add_dimension("Q") fails Refusal.name_taken("Q")
  expect problem == sample_problem(ProblemId(1))
}

test "renaming a test keeps its results, and editing its input clears only its own" {
  var problem = sample_problem(ProblemId(1))
  first = copy problem.tests[0]
  problem.change_test(first, "예제 1", first.input)
  expect problem.tests[0].results.size == 7
  problem.change_test(copy problem.tests[0], "예제 1", Input { ..first.input, text: "1 1" })
  expect problem.tests[..2].map(test => test.results.size) == [0, 7]
}

test "a time goes with its result, whether that's replaced, cleared or has its input edited" {
  var problem = sample_problem(ProblemId(1))
  (first, model) = (copy problem.tests[0], problem.solutions[0].id)
  problem.record(first.id, model, :accepted, time: 450)
  problem.change_test(first, "renamed", first.input)
  expect problem.tests[0].time_of(model) == 450
  match each(0..3) {
    0 => problem.record(first.id, model, :accepted)
    1 => problem.clear_results(model)
    else => problem.change_test(copy problem.tests[0], "renamed", Input { ..first.input, text: "" })
  }

  expect problem.tests[0].timings.is_empty()
}

test "a new solution doesn't inherit a deleted one's results" {
  var problem = sample_problem(ProblemId(1))
  problem.remove_solution(problem.solutions[6].id)
  added = problem.add_solution("Slow input", Intent { kind: :slow })
  expect problem.tests.all(
    test => test.awaits(added, problem.time_limit) and test.results.size == 6
  )
}

test "accepting the missing results leaves the failures alone" {
  var problem = sample_problem(ProblemId(1))
  for solution in copy problem.solutions { problem.accept_missing(solution.id) }
  expect scores(problem).map(score => score.0) == [100, 53, 11, 34, 0, 34, 100]
}

test "removing a dimension lifts the limits on it, and keeps the results" {
  var problem = sample_problem(ProblemId(1))
  problem.set_dimensions([NamedDimension { id: problem.dimensions[0].id, name: "N" }])
  expect problem.tests.count(test => problem.groups[2].holds(test)) == 12
  expect problem.tests[0].results.size == 7
}

test "a group moves to just before another, or to the end" {
  var problem = sample_problem(ProblemId(1))
  ids = problem.groups.map(group => group.id)
  problem.move_group(ids[0], ids[2])
  expect problem.groups.map(group => group.points) == [23, 11, 19, 47]
  problem.move_group(ids[1], none)
  expect problem.groups.map(group => group.points) == [11, 19, 47, 23]
}

fn losses_at(problem: Problem, at: Size) -> List<Loss> {
  problem.losses(Set.of([problem.tests[at].id]))
}

fn lost_with(problem: Problem, ids: Set<TestId>) -> List<Catch> {
  problem.losses(ids).map(loss => loss.what)
}

test "the only test that catches a mistake in a group isn't deleted without a warning" {
  var problem = sample_problem(ProblemId(1))
  (bright, overflow, off_by_one) =
    (copy problem.tests[7], problem.solutions[3].id, problem.solutions[4].id)
  lost = [overflow, off_by_one].map(solution => Catch { solution, group: problem.groups[2].id })
  expect losses_at(problem, 7) == [Loss { what: lost[0], grounds: :certain }]
  expect problem.remove_tests(:one(bright), []) fails Refusal.unwarned_loss
  expect problem.remove_tests(:one(bright), lost[1..]) fails Refusal.unwarned_loss
  problem.remove_tests(:one(bright), lost[..1])
  expect problem.tests.size == 11
}

test "of two tests that catch the same mistake, the second to go needs a warning" {
  var problem = sample_problem(ProblemId(1))
  problem.remove_tests(:one(problem.tests[4]), [])
  expect problem.remove_tests(:one(problem.tests[4]), []) fails Refusal.unwarned_loss
}

test "a test that fits no group can still be the only one to catch a mistake" {
  var problem = sample_problem(ProblemId(1))
  model = problem.solutions[0].id
  sizes = Map.of_pairs([(problem.dimensions[0].id, Amount(200_001))])
  problem.record(problem.add_test("too large", Input { sizes }), model, :crashed)
  expect losses_at(problem, 12)
    == [Loss { what: Catch { solution: model, group: none }, grounds: :certain }]
}

test "a test that may join a group can't stand in for another, since it may not join" {
  var problem = sample_problem(ProblemId(1))
  (model, off_by_one) = (problem.solutions[0].id, problem.solutions[4].id)
  for name in ["no sizes", "its twin"] {
    test = problem.add_test(name, Input {})
    for solution in [model, off_by_one] { problem.record(test, solution, :crashed) }
  }

  expect losses_at(problem, each(12, 13)) == problem.groups.map(group => Loss {
    what: Catch { solution: model, group: group.id },
    grounds: :once_sized,
  })

  what = Catch { solution: off_by_one, group: problem.groups[0].id }
  expect losses_at(problem, 1) == [Loss { what, grounds: :certain }]
}

test "two tests that cover for each other don't go together without a warning" {
  var problem = sample_problem(ProblemId(1))
  twins = Set.of(problem.tests[4..6].map(test => test.id))
  lost = lost_with(problem, twins)
  expect lost == [Catch { solution: problem.solutions[2].id, group: problem.groups[1].id }]
  expect problem.remove_tests(:ticked(twins), []) fails Refusal.unwarned_joint_loss
  expect problem == sample_problem(ProblemId(1))
  expect problem.remove_tests(:ticked(twins), lost) == 2
}

test "of several tests, a pinned one goes too, and one that has gone already isn't counted" {
  var problem = sample_problem(ProblemId(1))
  ids = problem.tests.map(test => test.id)
  problem.pin_test(ids[0], true)
  problem.remove_tests(:one(problem.tests[2]), [])
  expect problem.remove_tests(:ticked(Set.of([ids[9], ids[0], ids[2]])), []) == 2
  expect problem.tests.map(test => test.name[..2]).join(" ") == "02 04 05 06 07 08 09 11 12"
}

test "deleting tests together is like deleting them in turn, and warns of the same catches" (
  drawn: Timed,
  is_ticked: [Bool; 4],
) {
  var together = timed_problem(drawn), in_turn = timed_problem(drawn)
  var ids = Set<TestId>(), warned = List<Catch>()
  for at, test in together.tests {
    if not is_ticked[at] { continue }
    ids.add(test.id)
    warned.append(lost_with(in_turn, Set.of([test.id])))
    in_turn.remove_tests(:one(test), warned)
  }

  lost = lost_with(together, ids)
  expect lost.all(it => warned.has(it)) and warned.all(it => lost.has(it))
  expect together.remove_tests(:ticked(ids), lost) == ids.size and together == in_turn
}

test "no loss is listed twice, and the question names just the solutions that have one" (
  drawn: Timed,
  is_ticked: [Bool; 4],
) {
  problem = timed_problem(drawn)
  leaving = problem.tests.filter(test => is_ticked[problem.position_of_test(test.id)])
  losses = problem.losses(Set.of(leaving.map(test => test.id)))
  expect Set.of(losses.map(loss => loss.what)).size == losses.size
  warning = loss_warning(problem, leaving, losses)
  for solution in problem.solutions {
    expect warning.contains(solution.name) == losses.any(it => it.what.solution == solution.id)
  }
}

test "a proposal that's out of date deletes only the tests that are still spare" {
  var problem = sample_problem(ProblemId(1))
  ids = problem.tests.map(test => test.id)
  problem.pin_test(ids[0], true)
  problem.record(ids[2], problem.solutions[0].id, :crashed)
  problem.remove_tests(:one(problem.tests[8]), [])
  expect problem.trim([ids[0], ids[2], ids[3], ids[4], ids[8]]) == 1
  expect problem.tests.map(test => test.name[..2]).join(" ") == "01 02 03 04 06 07 08 10 11 12"
}

expect "{Refusal.name_taken("예제 1")}" == "The name “예제 1” is already taken."
