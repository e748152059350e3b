import ./helpers { change_limit, race, rerun }
import ./ids { ProblemId }
import ./problem { Problem }
import ./refusal { Refusal }
import ./report { assess }
import ./sample { sample_problem }
import ./wording { score_text }

test "a result counts as recorded up to its bound, and no further" {
  (verdict, timing, below, above) = each(
    (Verdict.accepted, Timing.took(500), "TLE", "AC"),
    (Verdict.accepted, Timing.under(500), "?", "AC"),
    (Verdict.too_slow, Timing.took(500), "TLE", "?"),
    (Verdict.too_slow, Timing.under(500), "TLE", "?"),
    (Verdict.wrong_answer, Timing.took(500), "WA", "WA"),
    (Verdict.out_of_memory, Timing.under(500), "MLE", "MLE"),
  )
  run = Run { verdict, timing }
  expect run.counts_as(each(none, some(Time(500)))) == verdict
  expect (run.counts_as(499)?.code else "?", run.counts_as(501)?.code else "?") == (below, above)
}

fn scores_at(edit problem: Problem, limit: TimeLimit) -> Text {
  change_limit(edit problem, limit)
  assess(problem).reports.map(report => score_text(report.score)).join(" ")
}

test "scores follow the limit, and come back with it" {
  var problem = race()
  expect scores_at(edit problem, 399) == "30 30" and scores_at(edit problem, 400) == "100 30"
  expect scores_at(edit problem, 1_800) == "100 100" and scores_at(edit problem, 1_799) == "100 30"
  expect scores_at(edit problem, 1_000) == "100 30" and problem == race()
}

test "a run that was stopped says nothing about a longer limit, and isn't taken for an empty cell" {
  var problem = race()
  rerun(edit problem, "Square", "c", :too_slow, 1_000)
  rerun(edit problem, "Square", "d", :too_slow, none)
  rerun(edit problem, "Square", "e", :too_slow, 1_500)
  expect scores_at(edit problem, 1_500) == "100 30"
    and scores_at(edit problem, 1_501) == "100 30–100"
  expect problem.accept_missing(problem.solutions[1].id) == 0
  expect scores_at(edit problem, 1_000) == "100 30"
}

test "the first limit is the one that the results so far were recorded under" {
  var problem = sample_problem(ProblemId(1))
  expect scores_at(edit problem, 1_000) == "100 53 11 34 0 34 53–100"
  expect scores_at(edit problem, 2_000) == "100 53–100 11–34 34 0 34 53–100"
  expect scores_at(edit problem, 500) == "0–100 0–53 0–11 0–34 0 0–34 0–100"
  expect scores_at(edit problem, 1_000) == "100 53 11 34 0 34 53–100"
}

test "a later result with no time is recorded under the limit of that day" {
  var problem = sample_problem(ProblemId(1))
  for limit in [1_000, 2_000] { change_limit(edit problem, limit) }
  problem.accept_missing(problem.solutions[6].id)
  rerun(edit problem, "Plain loop", "11-large-wide", :too_slow, none)
  expect scores_at(edit problem, 2_000) == "100 53 11–34 34 0 34 100"
  expect scores_at(edit problem, 1_999) == "100 53 11–34 34 0 34 53–100"
}

test "the warning on deleting goes by what results count as" {
  var problem = race()
  last = Set.of([problem.tests[4].id])
  expect problem.losses(last).is_empty()
  change_limit(edit problem, 1_799)
  expect problem.losses(last).map(loss => loss.what.group) == [problem.groups[1].id, none]
  expect problem.losses(last).all(loss => loss.grounds == :certain)
}

test "a limit isn't set over one that the form didn't show" {
  var problem = race()
  expect problem.set_time_limit(each(none, some(TimeLimit(999))), 500) fails Refusal.outdated
}
