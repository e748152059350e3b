import ./helpers { Timed, change_limit, race, rerun, timed_problem }
import ./report { assess }

fn ends(problem: Problem) -> List<Text> {
  range = limit_range(problem)
  [range.lowest, range.highest].filter_map(
    end => end.map(it => "{it.limit} {it.solution.name} {it.test.name}")
  )
}

test "the range runs from the slowest pass to just under the longest run that has to fail" {
  var problem = race()
  change_limit(edit problem, each(1, 1_000, 60_000))
  expect ends(problem) == ["400 Fast c", "1799 Square e"] and not limit_range(problem).is_empty()
}

test "a stopped run sets the upper end at its own time, and a wrong answer leaves none" {
  var problem = race()
  rerun(edit problem, "Square", "e", :too_slow, 1_500)
  expect ends(problem) == ["400 Fast c", "1500 Square e"]
  rerun(edit problem, "Square", "d", :wrong_answer, 1_200)
  expect ends(problem) == ["400 Fast c"] and not limit_range(problem).is_empty()
}

test "a range may be one limit wide, and none is over 60 s" {
  (fast, square, is_empty) = each(
    (1_799, 1_800, false),
    (1_800, 1_800, true),
    (60_000, 90_000, false),
    (60_001, 90_000, true),
  )
  var problem = race()
  rerun(edit problem, "Fast", "c", :accepted, fast)
  rerun(edit problem, "Square", "e", :accepted, square)
  expect limit_range(problem).is_empty() == is_empty
}

test "the range is the limits that turn out fair, when each is tried" (drawn: Timed) {
  var problem = timed_problem(drawn)
  range = limit_range(problem)
  for limit in 1..=7 {
    change_limit(edit problem, limit)
    is_fair =
      assess(problem).reports.all(it => it.solution.intent.kind == :wrong or it.is_as_deserved())
    expect is_fair
      == (not range.is_empty()
        and (range.lowest?.limit else 1) <= limit <= (range.highest?.limit else 7))
  }
}
