// The first screen: what every solution would score, and what needs attention.
import icons { Icon }
import ../navigation
import ../rules/findings { Finding, findings }
import ../rules/problem { Problem }
import ../rules/report { Report, report_on }
import ./parts { SectionHead }
import ./scoreboard { Scoreboard }

pub view ScoresScreen(problem: Problem) {
  live reports = problem.solutions.map(solution => report_on(problem, solution))
  live found = findings(problem, @reports)

  if not @found.is_empty() {
    <ul class="findings" aria-label="Needs attention">
      for i, finding in @found key i { <FindingRow finding={finding}/> }
    </ul>
  }
  <SectionHead
    title="What each solution would score"
    hint="A group awards its points only when every test in it passes."
  >
    <button class="primary" on.click={navigation.open(:solution(none))}>
      <Icon name={icons.plus}/>"Add solution"
    </button>
  </SectionHead>
  <Scoreboard problem={problem} reports={@reports}/>
}

view FindingRow(finding: Finding) {
  <li class="finding" data-severity={finding.severity}>
    match finding.severity {
      :unfair => <Icon name={icons.triangle_alert}/>
      :unknown => <Icon name={icons.hourglass}/>
      :advice => <Icon name={icons.lightbulb}/>
    }
    <div><strong>{finding.title}</strong><p>{finding.detail}</p></div>
  </li>
}
