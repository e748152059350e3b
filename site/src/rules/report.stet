// What a solution would score, set against what it deserves.
import ./positions { positions_where }
import ./problem { Problem }
import ./scoring { Outcome, Score, outcome }
import ./solution { Solution }

// How a solution does in one group.
pub table Standing | label: Str {
  earned           | "Passes, as it should"
  stopped          | "Fails, as it should"
  slips_through    | "Slips through"
  wrongly_failed   | "Fails, but should pass"
  undecided        | "Undecided"
}

table standing_for(result: Outcome, is_deserved: Bool) -> Standing {
  :passed    | true  => :earned
  :passed    | false => :slips_through
  :failed    | true  => :wrongly_failed
  :failed    | false => :stopped
  :undecided | _     => :undecided
}

// `standings` has one for each of the problem's groups, in order.
pub data Report { solution: Solution, standings: List<Standing>, score: Score, deserved: Int }

// What's fair to one solution, in terms of the recorded results alone: it's accepted on all the
// tests that are in, or may join, each group that it deserves, and caught in each of the others.
pub spec fn gets_its_due(problem: Problem, solution: Solution) -> Bool {
  problem.groups.size > 0 and every group in problem.groups {
    if solution.intent.deserves(group) {
      (any test in problem.tests { group.holds(test) }) and every test in problem.tests {
        not group.may_hold(test) or test.accepts(solution.id, problem.time_limit)
      }
    } else {
      any test in problem.tests {
        group.holds(test) and test.catches(solution.id, problem.time_limit)
      }
    }
  }
}

pub fn report_on(problem: Problem, solution: Solution) -> Report {
  claim result.standings.size == problem.groups.size
  claim result.score
    == scoring.score(problem.tests, problem.groups, solution.id, problem.time_limit)
  claim every i, group in problem.groups {
    (result.standings[i] == :slips_through)
      == (outcome(problem.tests, group, solution.id, problem.time_limit) == :passed
        and not solution.intent.deserves(group))
  }

  claim every i, group in problem.groups {
    outcome(problem.tests, group, solution.id, problem.time_limit) == match result.standings[i] {
      :earned | :slips_through => Outcome.passed
      :stopped | :wrongly_failed => Outcome.failed
      :undecided => Outcome.undecided
    }
  }

  claim every i, group in problem.groups {
    match result.standings[i] {
      :earned | :wrongly_failed => solution.intent.deserves(group)
      :stopped | :slips_through => not solution.intent.deserves(group)
      :undecided => true
    }
  }

  claim result.deserved == solution.intent.deserved_points(problem.groups)
  claim identical(result.solution, solution)
  claim result.is_as_deserved() == gets_its_due(problem, solution)

  // A score that's shown as deserved is certain, and is the number that's shown beside it.
  claim if result.is_as_deserved() {
    result.score.least == result.deserved and result.score.most == result.deserved
  }

  Report {
    solution,
    standings: problem.groups.map(
      group => standing_for(
        outcome(problem.tests, group, solution.id, problem.time_limit),
        solution.intent.deserves(group),
      )
    ),
    score: scoring.score(problem.tests, problem.groups, solution.id, problem.time_limit),
    deserved: solution.intent.deserved_points(problem.groups),
  }
}

// The positions of the groups in which the solution stands this way.
pub fn Report.groups_where(self, wanted: Standing) -> List<Size> {
  claim every at in result { at < @standings.size and @standings[at] == wanted }
  claim every at, standing in @standings { standing != wanted or result.has(at) }

  positions_where(@standings, standing => standing == wanted)
}

// This goes by each group, since two mistakes can cancel out in the total.
pub fn Report.is_as_deserved(self) -> Bool {
  claim result
    == (@standings.size > 0 and every standing in @standings {
      standing is not :slips_through | :wrongly_failed | :undecided
    })

  not @standings.is_empty() and @standings.all(standing => standing is :earned | :stopped)
}

// `reports` has one for each of the problem's solutions, in order.
pub data Assessment { reports: List<Report>, is_fair: Bool }

pub fn assess(problem: Problem) -> Assessment {
  claim result.reports.size == problem.solutions.size
  claim every i, solution in problem.solutions {
    identical(result.reports[i], report_on(problem, solution))
  }

  claim result.is_fair
    == (problem.solutions.size > 0
      and every solution in problem.solutions { gets_its_due(problem, solution) })

  reports = problem.solutions.map(solution => report_on(problem, solution))
  is_fair = not reports.is_empty() and reports.all(report => report.is_as_deserved())
  Assessment { reports, is_fair }
}
