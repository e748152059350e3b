import ./helpers { Timed, change_limit, n, race, rerun, timed_problem, unrun_race }
import ./limit_range { limit_range }

fn said_of(problem: Problem) -> List<Text> { range_reasons(problem, limit_range(problem)) }

test "each thing that's in the way of a range is named" {
  var problem = race()
  problem.add_group(1, Map.of_pairs([(n, 5)]))
  rerun(edit problem, "Fast", "a", none, none)
  rerun(edit problem, "Fast", "c", :too_slow, 3_000)
  rerun(edit problem, "Fast", "d", :crashed, 3)
  for test in ["a", "b", "c", "d", "e"] { rerun(edit problem, "Square", test, :accepted, none) }
  expect said_of(problem) == [
    "There are no tests in group 3.",
    "Fast fails d at any limit.",
    "Fast was stopped on c, so no limit is known to be enough for it.",
    "Fast hasn't been run on a.",
    "No recorded run shows Square failing group 2 at any limit.",
  ]
}

test "ends that cross say only what the runs show" {
  var problem = race()
  rerun(edit problem, "Square", "e", :too_slow, 1_500)
  change_limit(edit problem, 2_000)
  rerun(edit problem, "Fast", "c", :accepted, none)
  expect said_of(problem) == [
    "Fast is only known to pass c from 2,000 ms, but Square is only known to fail group 2 up to 1,500 ms, on e.",
  ]
}

test "a time over the longest limit is pointed out" {
  var problem = race()
  rerun(edit problem, "Square", "e", :accepted, 90_000)
  expect said_of(problem).last() == "But a limit can't be over 60 s."
  rerun(edit problem, "Fast", "c", :accepted, 70_000)
  expect said_of(problem) == ["Fast on c needs 70,000 ms, but a limit can't be over 60 s."]
}

test "with no times, the range is the limit that the results were recorded under" {
  var problem = unrun_race()
  rerun(edit problem, "Square", "e", :too_slow, none)
  for solution in copy problem.solutions { problem.accept_missing(solution.id) }
  change_limit(edit problem, 2_000)
  expect range_title(limit_range(problem)) == "Limits from 2,000 ms to 2,000 ms work"
  expect said_of(problem)[1]
    == "The upper end is set by Square on e, which was run under that limit and has no time."
}

test "there's always a reason" (drawn: Timed) {
  expect not said_of(timed_problem(drawn)).is_empty()
}
