// The first screen: what every solution would score, and what needs attention.
import icons { Icon }
import ../navigation
import ../rules/findings { findings }
import ../rules/problem { Problem }
import ../rules/report { assess }
import ../rules/times { limit_text }
import ./finding_list { FindingList }
import ./first_steps { FirstSteps, is_set_up }
import ./limit_choice { LimitChoice }
import ./parts { SectionHead }
import ./scoreboard { Scoreboard }

pub view ScoresScreen(problem: Problem) {
  if is_set_up(problem) { <Scores problem={problem}/> } else { <FirstSteps problem={problem}/> }
}

view Scores(problem: Problem) {
  live assessment = assess(problem)

  <FindingList found={findings(problem, @assessment.reports)} is_fair={@assessment.is_fair}/>
  <SectionHead
    title="What each solution would score"
    hint="A group awards its points only when every test in it passes."
  >
    <button class="time-limit" on.click={navigation.open(:time_limit(problem.time_limit))}>
      <Icon name={icons.timer}/>
      if problem.time_limit is some(limit) {
        "Time limit: {limit_text(limit)}"
      } else {
        "Set a time limit"
      }
    </button>
    <button class="primary" on.click={navigation.open(:solution(none))}>
      <Icon name={icons.plus}/>"Add solution"
    </button>
  </SectionHead>
  <Scoreboard problem={problem} reports={@assessment.reports}/>
  if problem.time_limit is some(limit) { <LimitChoice problem={problem} limit={limit}/> }
}
