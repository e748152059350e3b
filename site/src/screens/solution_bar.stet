// Under the results: the score of the solution that the cursor is on, and ways to fill its column.
import ../navigation
import ../rules/problem { Problem }
import ../rules/report { report_on }
import ../rules/solution { Solution }
import ../rules/wording { score_text }
import ../store

fn accept_missing(solution: Solution) {
  store.attempt_and_count(
    problem => problem.accept_missing(solution.id),
    count => "Marked {count.with_noun("test", "tests")} as passed by {solution.name}.",
  )
}

fn clear_results(solution: Solution) {
  store.attempt_and_tell(
    problem => problem.clear_results(solution.id),
    "Cleared the results of {solution.name}.",
  )
}

pub view SolutionBar(problem: Problem, solution: Solution, can_time: Bool, on.time) {
  report = report_on(problem, solution)
  missing = problem.tests.count(test => test.awaits(solution.id, problem.time_limit))
  empty = problem.tests.count(test => not test.results.has(solution.id))

  <div class="solution-bar">
    <p role="status">
      <strong>{solution.name}</strong>
      " scores {score_text(report.score)}, and deserves {report.deserved}."
      if empty > 0 { " It has {empty.with_noun("result", "results")} missing." }
      if missing > empty {
        " At this limit, {(missing - empty).with_noun("result counts", "results count")} as missing."
      }
    </p>
    <button disabled={not can_time} on.click={on.time()}>"Type a time"</button>
    <button on.click={navigation.open(:judge_log(solution))}>"Paste a judge's log"</button>
    <button disabled={empty == 0} on.click={accept_missing(solution)}>"Mark the rest AC"</button>
    <button disabled={empty == problem.tests.size} on.click={clear_results(solution)}>
      "Clear column"
    </button>
  </div>
}
