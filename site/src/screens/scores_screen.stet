// The first screen: what every solution would score, and what needs attention.
import icons { Icon }
import ../rules/findings { Finding, findings }
import ../rules/problem { Problem }
import ../rules/report { Report, report_on }
import ./scoreboard { Scoreboard }

pub view ScoresScreen(problem: Problem) {
  live reports = problem.solutions.map(solution => report_on(problem, solution))
  live found = findings(problem, @reports)

  if not @found.is_empty() {
    <ul class="findings" aria-label="Needs attention">
      for i, finding in @found key i { <FindingRow finding={finding}/> }
    </ul>
  }
  <section class="stack">
    <header class="section-head">
      <hgroup>
        <h2>"What each solution would score"</h2>
        <p>"A group awards its points only when every test in it passes."</p>
      </hgroup>
    </header>
    <Scoreboard problem={problem} reports={@reports}/>
  </section>
}

view FindingRow(finding: Finding) {
  <li class="finding" data-severity={finding.severity}>
    match finding.severity {
      :unfair => <Icon name={icons.triangle_alert}/>
      :unknown => <Icon name={icons.hourglass}/>
      :advice => <Icon name={icons.lightbulb}/>
    }
    <div><strong>{finding.title}</strong><p>{finding.detail}</p></div>
  </li>
}
