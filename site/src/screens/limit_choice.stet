// Under the scores: which time limits would work, and each solution's longest time in each group.
import fields
import icons { Icon }
import extra/data_table { Column }
import ../rules/group { Group }
import ../rules/hardest { slowest_in }
import ../rules/limit_range { limit_range }
import ../rules/problem { Problem }
import ../rules/range_words { range_reasons, range_title }
import ../rules/solution { Solution }
import ../rules/times { TimeLimit, limit_text }
import ./parts { RunMark, SectionHead }
import ./scoreboard { group_in }

// The cells are drawn from the solution at `at`.
data Row { at: Int, name: Text }
Row is fields.Fields

fn columns_for(problem: Problem) -> List<Column> {
  [data_table.column("name", "Solution")] + List.filled_by(
    problem.groups.size,
    at => data_table.column("{at}", "Group {at + 1}", has_data: false),
  )
}

pub view LimitChoice(problem: Problem, limit: TimeLimit) {
  live range = limit_range(problem)
  live place = @range.place_of(limit)
  live rows =
    List.filled_by(problem.solutions.size, at => Row { at, name: problem.solutions[at].name })
  live table = data_table.table(@rows, row => "{row.at}", columns_for(problem))

  <SectionHead
    title="Choosing the time limit"
    hint="A limit works if every correct or slow solution is known to pass the groups that it deserves, and to fail the others."
  ></SectionHead>
  <div class="limit-range" class.met={@place == :within}>
    <Icon name={if @place == :within { icons.timer } else { icons.triangle_alert }}/>
    <div>
      <strong>{range_title(@range)}</strong>
      if @place is some(side) and side != :within {
        <p class="outside">"The limit of {limit_text(limit)} is {side.name} the range."</p>
      }
      for i, reason in range_reasons(problem, @range) key i { <p>{reason}</p> }
    </div>
  </div>
  <h3>"Longest time in each group"</h3>
  <data_table.Table
    table={@table}
    label="Longest times"
    cards={false}
    class="sheet longest pin-first"
  >
    view cell(row, field) {
      if group_in(problem, field) is some((_, group))
          and problem.solutions.get(row.at) is some(solution) {
        <Longest problem={problem} group={group} solution={solution}/>
      } else {
        <strong>{row.name}</strong>
      }
    }
  </data_table.Table>
  if @table.page_count > 1 { <data_table.Footer table={@table}/> }
}

view Longest(problem: Problem, group: Group, solution: Solution) {
  if slowest_in(problem.tests, group, solution.id) is some(test) {
    untimed = problem.tests.count(it => group.holds(it) and it.time_of(solution.id) is none)
    <RunMark run={test.run_of(solution.id)} time_limit={problem.time_limit}/>
    <small class="where">
      " on {test.name}" if untimed > 0 { " ({untimed} with no time)" }
    </small>
  } else {
    <span class="muted">"No times"</span>
  }
}
