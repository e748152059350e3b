// The smaller test set that's proposed, with the reasons for it, and a button that adopts it.
import fields
import icons { Icon }
import extra/data_table { Column }
import widgets/toasts
import ../rules/problem { Problem }
import ../rules/proposal { Proposal, propose }
import ../rules/reasons { why_dropped, why_kept }
import ../rules/scoring { score }
import ../rules/test_case { TestCase }
import ../rules/wording { score_text }
import ../store
import ./first_steps { is_set_up }
import ./parts { GroupChips, SectionHead }

fn delete_tests(dropped: [TestCase]) {
  store.attempt_and_count(
    problem => problem.trim(dropped.map(test => test.id)),
    count => "Deleted {count.with_noun("test", "tests")}. No score has changed.",
  )
}

fn toggle_pin(test: TestCase) {
  store.attempt(problem => problem.pin_test(test.id, not test.is_pinned))
}

action copy_names(tests: List<TestCase>) {
  skip if running

  if await Clipboard.write(tests.map(test => "{test.name}\n").join("")) {
    toasts.show("Copied {tests.size.with_noun("name", "names")}.")
  } else {
    toasts.show("This browser wouldn't copy them.", kind: :error)
  }
}

pub view TrimScreen(problem: Problem) {
  if not is_set_up(problem) {
    <p class="empty">
      "Once there are groups, tests and solutions, this shows which tests add nothing."
    </p>
  } else {
    <Proposed problem={problem} proposal={propose(problem)}/>
  }
}

fn headline(proposal: Proposal) -> Text {
  if proposal.dropped.is_empty() { return "Every test is needed" }
  "{proposal.kept.size} of the {proposal.kept.size + proposal.dropped.size} tests would give the same scores"
}

view Proposed(problem: Problem, proposal: Proposal) {
  (kept, dropped) = (proposal.kept, proposal.dropped)
  quality = if proposal.is_smallest {
    "This is the smallest set that gives the same scores and keeps the hardest tests."
  } else {
    "The search was cut short, so there may be a smaller set."
  }

  <SectionHead
    title={headline(proposal)}
    hint="{quality} Students make mistakes that you haven't recorded, so pin any test that you want anyway."
  >
    <button on.click={copy_names(kept)}><Icon name={icons.clipboard}/>"Copy kept names"</button>
    if not dropped.is_empty() {
      <button class="primary" on.click={delete_tests(dropped)}>
        <Icon name={icons.scissors}/>"Delete {dropped.size.with_noun("test", "tests")}"
      </button>
    }
  </SectionHead>
  <div class="fates">
    <div class="stack">
      <section class="fate kept">
        <h3><Icon name={icons.shield_check}/>"Keep"</h3>
        <ul>
          for test in kept key test.id {
            <Fate problem={problem} test={test} reason={why_kept(problem, test, kept)}/>
          }
        </ul>
      </section>
      <Comparison problem={problem} kept={kept}/>
    </div>
    <section class="fate dropped">
      <h3><Icon name={icons.scissors}/>"Drop"</h3>
      if dropped.is_empty() { <p class="empty">"There's nothing to drop."</p> }
      <ul>
        for test in dropped key test.id {
          <Fate problem={problem} test={test} reason={why_dropped(problem, test, kept)}/>
        }
      </ul>
    </section>
  </div>
}

view Fate(problem: Problem, test: TestCase, reason: Str) {
  <li>
    <div>
      <strong>{test.name}</strong>
      <small class="reason">{reason}</small>
    </div>
    <GroupChips problem={problem} test={test}/>
    <button
      id="pin-{Int(test.id)}"
      class="ghost icon"
      aria-label="Pin {test.name}"
      aria-pressed={test.is_pinned}
      data-tip="Always keep"
      on.click={
        toggle_pin(test)
        // The row may have moved to the other list.
        Window.focus("pin-{Int(test.id)}")
      }
    >
      <Icon name={icons.pin}/>
    </button>
  </li>
}

data Compared { name: Text, before: Text, after: Text }
Compared is fields.Fields

const columns: List<Column> = [
  data_table.column("name", "Solution", sortable: false),
  data_table.column("before", "On all tests", sortable: false, numeric: true),
  data_table.column("after", "On those kept", sortable: false, numeric: true),
]

view Comparison(problem: Problem, kept: [TestCase]) {
  live rows = problem.solutions.map(solution => Compared {
    name: solution.name,
    before: score_text(score(problem.tests, problem.groups, solution.id, problem.time_limit)),
    after: score_text(score(kept, problem.groups, solution.id, problem.time_limit)),
  })

  live table = data_table.table(@rows, row => row.name, columns, is_paged: false)

  <data_table.Table
    table={@table}
    label="Scores before and after"
    cards={false}
    class="sheet comparison"
  />
}
