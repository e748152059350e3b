// The register of tests: each one's sizes, its groups and what it catches.
import fields
import icons { Icon }
import extra/data_table { Column }
import ../navigation
import ../rules/ids { TestId }
import ../rules/problem { Problem }
import ../rules/test_case { Input, TestCase }
import ../rules/wording { listed, losses_text_on, sizes_text }
import ./deleting { delete_tests }
import ./parts { DeleteButton, GroupChips, SectionHead }
import ./test_ticks { TickBar, TickBox }

const most_input_bytes = 200

// A row has only this much of a test's input, so the search finds nothing that comes after it.
fn start_of_input(test: TestCase) -> Str { test.input.text.first_bytes(most_input_bytes) }

// What the table sorts and searches by. The cells are drawn from the test at `at`.
data Row { at: Int, id: Int, name: Text, input: Text, size: Int?, caught: Int }
Row is fields.Fields

fn row_for(problem: Problem, at: Size) -> Row {
  test = problem.tests[at]
  Row {
    at,
    id: Int(test.id),
    name: test.name,
    input: start_of_input(test),
    size: if problem.dimensions.first() is some(first) {
      test.input.sizes.get(first.id)
    } else {
      none
    },
    caught: problem.solutions.count(solution => test.catches(solution.id, problem.time_limit)),
  }
}

const columns: List<Column> = [
  data_table.column("tick", "Tick", cell_class: "tick-cell", has_data: false),
  data_table.column("name", "Test", cell_class: "card-top", also_shows: ["input"]),
  data_table.column("size", "Sizes"),
  data_table.column("groups", "Groups", has_data: false),
  data_table.column("caught", "What it catches", cell_class: "wrap", searchable: false),
  data_table.actions_column("Actions", width: 120),
]

pub view TestsScreen(problem: Problem) {
  live rows = List.filled_by(problem.tests.size, at => row_for(problem, at))
  live table = data_table.table(@rows, row => "{row.id}", columns)
  live ticks = test_ticks.ticks(problem.tests)
  live matching = @table.matching_rows().map(row => TestId(row.id))

  <SectionHead title="Tests" hint="Each test goes in every group whose limits it fits.">
    <data_table.Search table={@table}/>
    <button on.click={navigation.open(:test_list)}>
      <Icon name={icons.clipboard_paste}/>"Paste tests"
    </button>
    <button class="primary" on.click={navigation.open(:new_test(Input {}))}>
      <Icon name={icons.plus}/>"Add test"
    </button>
  </SectionHead>
  if not @ticks.ids.is_empty() {
    <TickBar problem={problem} ticks={@ticks} matching={@matching}/>
  }
  <data_table.Table
    table={@table}
    label="Tests"
    empty="There are no tests yet."
    class="sheet tests"
  >
    view header(index, column) {
      if column.field == "tick" {
        <th scope="col" class="tick-cell">
          <TickBox ticks={@ticks} ids={@matching} label="Tick all that match">
            <span class="narrow-only">"Tick all that match"</span>
          </TickBox>
        </th>
      } else {
        <data_table.Header table={@table} index={index} column={column}/>
      }
    }
    view cell(row, field) {
      if field == "tick" {
        <TickBox ticks={@ticks} ids={[TestId(row.id)]} label="Tick {row.name}"/>
      } else if Size.of(row.at) is some(at) {
        <Cell problem={problem} at={at} field={field}/>
      }
    }
  </data_table.Table>
  if @table.page_count > 1 { <data_table.Footer table={@table}/> }
}

view Cell(problem: Problem, at: Size, field: Str) {
  test = problem.tests.get(at) else return

  match field {
    "name" => <div class="test-name">
      <strong>{test.name}</strong><small class="code">{start_of_input(test)}</small>
    </div>
    "size" => <span class="sizes">{sizes_text(problem, test)}</span>
    "groups" => <GroupChips problem={problem} test={test}/>
    "caught" => <Catches problem={problem} test={test}/>
    else => <Actions problem={problem} test={test}/>
  }
}

view Catches(problem: Problem, test: TestCase) {
  caught = problem.solutions
    .filter(solution => test.catches(solution.id, problem.time_limit))
    .map(solution => solution.name)
  missing = problem.solutions.count(solution => test.awaits(solution.id, problem.time_limit))
  losses = problem.losses(Set.of([test.id]))

  <div class="catches">
    if not caught.is_empty() {
      <span>{listed(caught)}</span>
    } else if missing == 0 {
      <span class="muted">"Nothing"</span>
    }
    if losses_text_on(:certain, problem, losses) is some(what) {
      <small class="sole">
        <Icon name={icons.shield}/>"Only test to catch {what}"
      </small>
    }
    if losses_text_on(:once_sized, problem, losses) is some(what) {
      <small class="sole">
        <Icon name={icons.shield}/>"May be the only test to catch {what}"
      </small>
    }
    if missing > 0 {
      <small class="warning">"{missing.with_noun("result", "results")} missing"</small>
    }
  </div>
}

view Actions(problem: Problem, test: TestCase) {
  <div class="actions">
    <button
      class="ghost icon"
      aria-label="Edit {test.name}"
      data-tip="Edit"
      on.click={navigation.open(:test(test))}
    >
      <Icon name={icons.pencil}/>
    </button>
    <DeleteButton label="Delete {test.name}" on.delete={delete_test(problem, test)}/>
  </div>
}

action delete_test(problem: Problem, test: TestCase) {
  skip if running

  await delete_tests(problem, () => :one(test))
}
