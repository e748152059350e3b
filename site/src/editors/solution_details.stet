// One solution's result on every test, group by group, as a judge would show it.
import icons { Icon }
import widgets/dialog
import ../navigation
import ../rules/problem { Problem }
import ../rules/report { report_on }
import ../rules/solution { Solution }
import ../rules/wording { limits_text, score_text, sizes_text }
import ../screens/parts { RunMark, Tile }
import ../store

fn delete_solution(solution: Solution) {
  navigation.close_editor()
  store.attempt_and_tell(
    problem => problem.remove_solution(solution.id),
    "Deleted {solution.name} and its results.",
  )
}

pub view SolutionDetails(problem: Problem, solution: Solution) {
  live report = report_on(problem, solution)

  <dialog.Dialog aria-label={solution.name} class="details" on.close={navigation.close_editor()}>
    <header>
      <hgroup>
        <h2>{solution.name}</h2>
        <p>
          "Scores {score_text(@report.score)}, and deserves {@report.deserved}. {solution.intent.note}"
        </p>
      </hgroup>
      <button class="ghost icon" aria-label="Close" on.click={navigation.close_editor()}>
        <Icon name={icons.x}/>
      </button>
    </header>
    for at, group in problem.groups {
      <section class="group-run">
        <h3>"Group {at + 1} " <small>{limits_text(problem, group)}</small></h3>
        if @report.standings.get(at) is some(standing) {
          <Tile standing={standing} points={group.points}/>
        }
        <ul>
          for test in problem.tests if group.holds(test) key test.id {
            <li data-tip={sizes_text(problem, test)}>
              <RunMark run={test.run_of(solution.id)} time_limit={problem.time_limit}/>
              <span>{test.name}</span>
            </li>
          }
        </ul>
      </section>
    }
    <footer class="row">
      <button class="ghost danger" on.click={delete_solution(solution)}>"Delete solution"</button>
      <button class="end" on.click={navigation.open(:solution(solution))}>"Edit solution"</button>
    </footer>
  </dialog.Dialog>
}
