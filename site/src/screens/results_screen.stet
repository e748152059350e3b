// A sheet of results, with a row for each test and a column for each solution.
import browser
import fields
import icons { Icon }
import extra/data_table { Column }
import extra/data_table/grid
import widgets/toasts
import ../navigation
import ../rules/ids { SolutionId, TestId }
import ../rules/problem { Entry, Problem }
import ../rules/solution { Solution }
import ../rules/test_case { TestCase, Verdict }
import ../store
import ./parts { GroupChips, RunMark, SectionHead, VerdictMark }
import ./sheet_edge
import ./solution_bar { SolutionBar }
import ./verdict_keys

// The table has a column for each solution, so its cells are drawn from the problem and not the
// row.
data Row { id: Int, name: Text }
Row is fields.Fields

fn rows_for(problem: Problem) -> List<Row> {
  problem.tests.map(test => Row { id: Int(test.id), name: test.name })
}

// The widths are in pixels. The first column has a test's name, and then a chip for each group.
const sheet_width = 1140
const name_width = 160
const chip_width = 25
const least_verdict_width = 104
const least_timed_width = 125

// With more groups than this, their chips are cut off so as to leave room for the results.
const most_chips = 10

fn has_times(problem: Problem) -> Bool {
  problem.tests.any(test => test.timings.any((_, timing) => timing is :took(_)))
}

fn columns_for(problem: Problem) -> List<Column> {
  // A few solutions share the sheet's width, and more than that make it scroll.
  test_width = name_width + chip_width * min(problem.groups.size, most_chips)
  width = max(
    if has_times(problem) { least_timed_width } else { least_verdict_width },
    (sheet_width - test_width) / max(1, problem.solutions.size),
  )
  var columns: List<Column> = [data_table.column("name", "Test", width: test_width)]
  for solution in problem.solutions {
    columns.push(
      data_table.column(
        "{Int(solution.id)}",
        solution.name,
        width: width,
        cell_class: "result-cell",
        has_data: false,
      )
    )
  }

  columns
}

fn solution_in(field: Str) -> SolutionId? { SolutionId(try field.to_int()) }

fn solution_at(problem: Problem, columns: [Column], at: Size?) -> Solution? {
  id = try solution_in((try columns.get(try at)).field)
  problem.solutions.first_where(solution => solution.id == id)
}

fn record(entries: [Entry]) { store.attempt(problem => problem.record_all(entries)) }

pub view ResultsScreen(problem: Problem) {
  live table =
    data_table.table(rows_for(problem), row => "{row.id}", columns_for(problem), is_paged: false)
  live cursor = grid.cursor(@table, can_edit: (_, _) => false, on.open: type_time())
  live current = solution_at(problem, @table.visible_columns, @cursor.cell?.column)
  live keys = verdict_keys.listener(on.mark: mark(value))
  live edge = sheet_edge.watcher()

  fn selected_cells() -> List<(TestId, SolutionId)> {
    block = @cursor.block else return []
    columns = @table.visible_columns[block.left..block.right + 1]
    solutions = columns.filter_map(column => solution_in(column.field))
    rows =
      @table.rows_at(@cursor.lines[block.top..block.bottom + 1].filter_map(line => line.position()))
    rows.flat_map(row => solutions.map(solution => (TestId(row.id), solution)))
  }

  // The result that the cursor is on, unless that cell is empty.
  fn current_result() -> (TestCase, Solution)? {
    line = try @cursor.lines.get((try @cursor.cell).line)
    id = TestId((try @table.row_at(try line.position())).record.id)
    (test, solution) = (try problem.tests.first_where(it => it.id == id), try @current)
    if test.results.has(solution.id) { (test, solution) } else { none }
  }

  fn type_time() {
    if current_result() is some((test, solution)) { navigation.open(:time(test, solution)) }
  }

  fn mark(verdict: Verdict?) {
    cells = selected_cells()
    if cells.is_empty() { return toasts.show("Select the cells to mark first.") }
    record(cells.map(((test, solution)) => Entry { test, solution, verdict }))
    Window.focus(@cursor.id)
  }

  <SectionHead
    title="Results"
    hint="Select cells, and press A, W, T, M, R, O or P. Delete clears them, and Enter types a time."
  >
    <VerdictButtons on.mark={mark(value)}/>
  </SectionHead>
  <div class="results-frame" class.with-times={has_times(problem)}>
    <grid.Grid
      table={@table}
      cursor={@cursor}
      label="Results"
      empty="There are no tests yet."
      class="sheet results pin-first"
      on.mount={@edge.watch(element)}
      on.scroll={@edge.set_hidden(event.distance_to_bottom)}
      on.keydown={@keys.press(event)}
      on.keyup={@keys.release(event)}
    >
      view cell(row, field) {
        <Cell problem={problem} id={TestId(row.id)} field={field}/>
      }
    </grid.Grid>
    if @edge.has_more_below {
      <span class="more-below"><Icon name={icons.arrow_down}/>"More tests below"</span>
    }
  </div>
  if @current is some(solution) {
    <SolutionBar
      problem={problem}
      solution={solution}
      can_time={current_result() is not none}
      on.time={type_time()}
    />
  } else {
    <p class="solution-bar muted">
      if problem.solutions.is_empty() {
        "Add a solution under Scores, and it gets a column here."
      } else {
        "Select a cell to see that solution's score, or to paste a judge's log for it."
      }
    </p>
  }
}

view VerdictButtons(on.mark: Verdict?) {
  <div class="row brushes" role="group" aria-label="Mark the selected cells">
    for verdict in Verdict.all {
      <button
        class="plain"
        aria-label={verdict.label}
        data-tip={verdict.label}
        data-tip-keys={verdict_keys.key_for(verdict)}
        on.click={on.mark(verdict)}
      >
        <VerdictMark verdict={verdict}/>
      </button>
    }
    <button
      class="plain"
      aria-label="Not run"
      data-tip="Not run"
      data-tip-keys="Delete"
      on.click={on.mark(none)}
    >
      <VerdictMark verdict={none}/>
    </button>
  </div>
}

view Cell(problem: Problem, id: TestId, field: Str) {
  test = problem.tests.first_where(it => it.id == id) else return

  if solution_in(field) is some(solution) {
    <RunMark run={test.run_of(solution)} time_limit={problem.time_limit}/>
  } else {
    <span class="result-test">
      <span>{test.name}</span><GroupChips problem={problem} test={test}/>
    </span>
  }
}
