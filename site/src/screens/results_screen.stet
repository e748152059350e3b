// A sheet of results, with a row for each test and a column for each solution.
import browser
import fields
import icons { Icon }
import extra/data_table { Column }
import extra/data_table/grid
import widgets/toasts
import ../navigation
import ../rules/ids { SolutionId, TestId }
import ../rules/problem { Entry, Problem }
import ../rules/solution { Solution }
import ../rules/test_case { TestCase, Verdict }
import ../store
import ./parts { GroupChips, RunMark, SectionHead, VerdictMark }
import ./solution_bar { SolutionBar }

// The table has a column for each solution, so its cells are drawn from the problem and not the
// row.
data Row { id: Int, name: Text }
Row is fields.Fields

fn rows_for(problem: Problem) -> List<Row> {
  problem.tests.map(test => Row { id: Int(test.id), name: test.name })
}

// With more groups than this, their chips are cut off so as to leave room for the results.
const most_chips = 10

fn has_times(problem: Problem) -> Bool {
  problem.tests.any(test => test.timings.any((_, timing) => timing is :took(_)))
}

fn columns_for(problem: Problem) -> List<Column> {
  // A few solutions share the sheet's width, and more than that make it scroll.
  name_width = 160 + 25 * min(problem.groups.size, most_chips)
  width = max(
    if has_times(problem) { 125 } else { 104 },
    (1140 - name_width) / max(1, problem.solutions.size),
  )
  var columns: List<Column> = [data_table.column("name", "Test", width: name_width)]
  for solution in problem.solutions {
    columns.push(
      data_table.column(
        "{Int(solution.id)}",
        solution.name,
        width: width,
        cell_class: "result-cell",
        has_data: false,
      )
    )
  }

  columns
}

fn solution_in(field: Str) -> SolutionId? { SolutionId(try field.to_int()) }

fn solution_at(problem: Problem, columns: [Column], at: Size?) -> Solution? {
  id = try solution_in((try columns.get(try at)).field)
  problem.solutions.first_where(solution => solution.id == id)
}

fn record(entries: [Entry]) { store.attempt(problem => problem.record_all(entries)) }

fn is_shortcut(event: KeyEvent) -> Bool { event.ctrl or event.meta or event.alt }

// A Korean keyboard gives "ㅁ" for the A key, so a key that isn't Latin goes by where it is.
fn verdict_for_key(event: KeyEvent) -> Verdict? {
  if is_shortcut(event) { return none }
  letter = if event.key.size == 1 { event.key } else { try event.code.strip_prefix("Key") }
  Verdict.all.first_where(verdict => verdict.code[..1] == letter.upper_ascii())
}

// When W was last pressed, and how many clicks and keys but Shift there have been since.
data LastW { time_stamp: F64, presses_since: Int = 0 }

const most_ms_within_wa = 1000.0

// W and A are each a key, so the A of "WA" is told from a correction by how soon it comes. A key
// that's held down is one press.
fn ends_wa(event: KeyEvent, last_w: LastW?) -> Bool {
  w = last_w else return false
  verdict_for_key(event) == :accepted
    and w.presses_since == 1
    and (event.repeat or event.time_stamp - w.time_stamp <= most_ms_within_wa)
}

// A few pixels below the sheet's edge are only a row's padding.
const slack = 4.0

pub view ResultsScreen(problem: Problem) {
  var hidden_below = 0.0
  var last_w: LastW? = none

  live table =
    data_table.table(rows_for(problem), row => "{row.id}", columns_for(problem), is_paged: false)
  live cursor = grid.cursor(@table, can_edit: (_, _) => false, on.open: type_time())
  live current = solution_at(problem, @table.visible_columns, @cursor.cell?.column)

  // The sheet may end just between two rows, and many browsers hide their scroll bars.
  fn watch_size(sheet: HTMLElement) {
    observer = ResizeObserver(
      _ => @hidden_below = F64(sheet.scroll_height - sheet.client_height) - sheet.scroll_top
    )
    observer.observe(sheet)
    if sheet.query_selector("table") is some(rows) { observer.observe(rows) }
  }

  fn selected_cells() -> List<(TestId, SolutionId)> {
    block = @cursor.block else return []
    columns = @table.visible_columns[block.left..block.right + 1]
    solutions = columns.filter_map(column => solution_in(column.field))
    rows =
      @table.rows_at(@cursor.lines[block.top..block.bottom + 1].filter_map(line => line.position()))
    rows.flat_map(row => solutions.map(solution => (TestId(row.id), solution)))
  }

  // The result that the cursor is on, unless that cell is empty.
  fn current_result() -> (TestCase, Solution)? {
    line = try @cursor.lines.get((try @cursor.cell).line)
    id = TestId((try @table.row_at(try line.position())).record.id)
    (test, solution) = (try problem.tests.first_where(it => it.id == id), try @current)
    if test.results.has(solution.id) { (test, solution) } else { none }
  }

  fn type_time() {
    if current_result() is some((test, solution)) { navigation.open(:time(test, solution)) }
  }

  fn mark(verdict: Verdict?) {
    cells = selected_cells()
    if cells.is_empty() { return toasts.show("Select the cells to mark first.") }
    record(cells.map(((test, solution)) => Entry { test, solution, verdict }))
    Window.focus(@cursor.id)
  }

  fn press(event: KeyEvent) {
    verdict = verdict_for_key(event) else return
    if ends_wa(event, @last_w) { return }
    if verdict == :wrong_answer { @last_w = LastW { time_stamp: event.time_stamp } }
    mark(verdict)
  }

  fn count_press() {
    if edit @last_w is some(w) { w.presses_since += 1 }
  }

  // The grid keeps some keys to itself, so these hear each press before it does.
  fn watch_presses() {
    window.on_keydown(
      key => if key.key != "Shift" and not key.repeat { count_press() },
      capture: true,
    )
    window.on_pointerdown(_ => count_press(), capture: true)
  }

  <SectionHead
    title="Results"
    hint="Select cells, and press A, W, T, M, R, O or P. Delete clears them, and Enter types a time."
  >
    <div class="row brushes" role="group" aria-label="Mark the selected cells">
      for verdict in Verdict.all {
        <button
          class="plain"
          aria-label={verdict.label}
          data-tip={verdict.label}
          data-tip-keys={verdict.code[..1]}
          on.click={mark(verdict)}
        >
          <VerdictMark verdict={verdict}/>
        </button>
      }
      <button
        class="plain"
        aria-label="Not run"
        data-tip="Not run"
        data-tip-keys="Delete"
        on.click={mark(none)}
      >
        <VerdictMark verdict={none}/>
      </button>
    </div>
  </SectionHead>

  // The grid keeps the press of Delete to itself, so this goes by the release.
  <div class="results-frame" class.with-times={has_times(problem)} on.mount={watch_presses()}>
    <grid.Grid
      table={@table}
      cursor={@cursor}
      label="Results"
      empty="There are no tests yet."
      class="sheet results pin-first"
      on.mount={watch_size(element)}
      on.scroll={@hidden_below = event.distance_to_bottom}
      on.keydown={press(event)}
      on.keyup={if not is_shortcut(event) and event.key is "Delete" | "Backspace" { mark(none) }}
    >
      view cell(row, field) {
        <Cell problem={problem} id={TestId(row.id)} field={field}/>
      }
    </grid.Grid>
    if @hidden_below > slack {
      <span class="more-below"><Icon name={icons.arrow_down}/>"More tests below"</span>
    }
  </div>
  if @current is some(solution) {
    <SolutionBar
      problem={problem}
      solution={solution}
      can_time={current_result() is not none}
      on.time={type_time()}
    />
  } else {
    <p class="solution-bar muted">
      if problem.solutions.is_empty() {
        "Add a solution under Scores, and it gets a column here."
      } else {
        "Select a cell to see that solution's score, or to paste a judge's log for it."
      }
    </p>
  }
}

view Cell(problem: Problem, id: TestId, field: Str) {
  test = problem.tests.first_where(it => it.id == id) else return

  if solution_in(field) is some(solution) {
    <RunMark run={test.run_of(solution)} time_limit={problem.time_limit}/>
  } else {
    <span class="result-test">
      <span>{test.name}</span><GroupChips problem={problem} test={test}/>
    </span>
  }
}
