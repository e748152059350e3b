// What a solution would score, set against what it deserves.
import ./positions { positions_where }
import ./problem { Problem }
import ./scoring { Outcome, Score, outcome }
import ./solution { Solution }

// How a solution does in one group.
pub table Standing | label: Str {
  earned           | "Passes, as it should"
  stopped          | "Fails, as it should"
  slips_through    | "Slips through"
  wrongly_failed   | "Fails, but should pass"
  undecided        | "Undecided"
}

table standing_for(result: Outcome, is_deserved: Bool) -> Standing {
  :passed    | true  => :earned
  :passed    | false => :slips_through
  :failed    | true  => :wrongly_failed
  :failed    | false => :stopped
  :undecided | _     => :undecided
}

// `standings` has one for each of the problem's groups, in order.
pub data Report { solution: Solution, standings: List<Standing>, score: Score, deserved: Int }

pub fn report_on(problem: Problem, solution: Solution) -> Report {
  claim result.standings.size == problem.groups.size
  claim result.score == scoring.score(problem.tests, problem.groups, solution.id)
  claim every i, group in problem.groups {
    (result.standings[i] == :slips_through)
      == (outcome(problem.tests, group, solution.id) == :passed
        and not solution.intent.deserves(group))
  }

  Report {
    solution,
    standings: problem.groups.map(
      group => standing_for(
        outcome(problem.tests, group, solution.id),
        solution.intent.deserves(group),
      )
    ),
    score: scoring.score(problem.tests, problem.groups, solution.id),
    deserved: solution.intent.deserved_points(problem.groups),
  }
}

// The positions of the groups in which the solution stands this way.
pub fn Report.groups_where(self, wanted: Standing) -> List<Size> {
  positions_where(@standings, standing => standing == wanted)
}

// This goes by each group, since two mistakes can cancel out in the total.
pub fn Report.is_as_deserved(self) -> Bool {
  not @standings.is_empty() and @standings.all(standing => standing is :earned | :stopped)
}
