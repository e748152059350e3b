// A row for each solution, with a tile for how it does in each group.
import fields
import extra/data_table { Column }
import ../navigation
import ../rules/group { Group }
import ../rules/problem { Problem }
import ../rules/report { Report }
import ../rules/wording { limits_text, score_text }
import ./parts { Tile }

// What the table sorts by. The cells are drawn from the report at `at`.
data Row { at: Int, name: Text, score: Int, deserved: Int }
Row is fields.Fields

fn row_for(at: Size, report: Report) -> Row {
  Row { at, name: report.solution.name, score: report.score.least, deserved: report.deserved }
}

// The totals come first, so that they stay in sight however many groups there are.
fn columns_for(problem: Problem) -> List<Column> {
  var columns: List<Column> = [
    data_table.column("name", "Solution"),
    data_table.column("score", "Scores"),
    data_table.column("deserved", "Deserves"),
  ]

  for at in 0..problem.groups.size {
    columns.push(
      data_table.column("{at}", "Group {at + 1}", cell_class: "tile-cell", has_data: false)
    )
  }

  columns
}

// A group's column is named by the group's position.
pub fn group_in(problem: Problem, field: Str) -> (Size, Group)? {
  at = try Size.of(try field.to_int())
  (at, try problem.groups.get(at))
}

pub view Scoreboard(problem: Problem, reports: [Report]) {
  live rows = List.filled_by(reports.size, at => row_for(at, reports[at]))
  live table = data_table.table(@rows, row => "{row.at}", columns_for(problem))

  <data_table.Table table={@table} label="Scores" class="sheet scoreboard pin-first">
    view header(index, column) {
      if group_in(problem, column.field) is some((_, group)) {
        <th scope="col" class="group-head">
          "{column.label} " <span class="muted">"· {group.points} pts"</span>
          <small>{limits_text(problem, group, separator: "\n")}</small>
        </th>
      } else {
        <data_table.Header table={@table} index={index} column={column}/>
      }
    }
    view cell(row, field) {
      if reports.get(row.at) is some(report) {
        <Cell problem={problem} report={report} field={field}/>
      }
    }
  </data_table.Table>
  if @table.page_count > 1 { <data_table.Footer table={@table}/> }
}

view Cell(problem: Problem, report: Report, field: Str) {
  match field {
    "name" => <div class="solution-name">
      <button class="link" on.click={navigation.open(:details(report.solution.id))}>
        {report.solution.name}
      </button>
      <small>
        <span class="kind" data-kind={report.solution.intent.kind}>
          {report.solution.intent.kind.label}
        </span>
        " {report.solution.intent.note}"
      </small>
    </div>
    "score" => <span
      class="score"
      class.off={not report.is_as_deserved() and report.score.is_decided()}
    >
      {score_text(report.score)}
    </span>
    "deserved" => <span class="deserved">"{report.deserved}"</span>
    else => if group_in(problem, field) is some((at, group))
        and report.standings.get(at) is some(standing) {
      <Tile standing={standing} points={group.points}/>
    }
  }
}
