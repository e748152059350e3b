// Records a whole run of one solution from a judge's log, and shows what was understood first.
import ../rules/ids { SolutionId }
import ../rules/judge_log { JudgeLog, read_log }
import ../rules/problem { Entry, Problem }
import ../rules/solution { Solution }
import ../rules/test_case { TestCase, Verdict }
import ../rules/times { TimeLimit }
import ../rules/wording { listed }
import ../screens/parts { VerdictMark }
import ./form_dialog { FormDialog, submit }

fn save_log(
  solution: SolutionId,
  log: JudgeLog,
  seen: [TestCase],
  seen_limit: TimeLimit?,
) -> Text? {
  entries =
    log.results.map((test, run) => Entry { test, solution, verdict: run.verdict, time: run.time() })
  submit(problem => problem.record_log(entries, seen, seen_limit))
}

pub view LogEditor(problem: Problem, solution: Solution) {
  var text = ""
  var complaint: Text? = none

  // These are as they were when the form opened, and don't follow another tab's changes.
  var seen = problem.tests
  var seen_limit = problem.time_limit

  live log = read_log(@text, problem.tests)
  live example = problem.tests.first()?.name else "01"

  // The log may name a test that's added meanwhile, which is held to the input that it came with.
  task see_new_tests {
    restart on problem.tests

    ids = Set.of(@seen.map(test => test.id))
    @seen.append(problem.tests.filter(test => not ids.has(test.id)))
  }

  <FormDialog
    title="Results of {solution.name}"
    accept="Record {@log.results.size.with_noun("result", "results")}"
    complaint={@complaint}
    can_submit={not @log.results.is_empty()}
    on.submit={@complaint = save_log(solution.id, @log, @seen, @seen_limit)}
  >
    <label>
      "Judge's log"
      <textarea
        autofocus
        aria-label="Judge's log"
        class="code tall"
        spellcheck="false"
        placeholder="{@example}: Wrong answer 12 ms"
        value={edit @text}
      ></textarea>
      <small>
        "Each line has a test's name, and then a verdict in English or Korean. Its first time is kept too."
      </small>
    </label>
    <p class="row tally">
      for verdict in Verdict.all {
        count = @log.results.count((_, run) => run.verdict == verdict)
        if count > 0 { <span><VerdictMark verdict={verdict}/>" × {count}"</span> }
      }
    </p>
    if not @log.results.is_empty() {
      <p class="muted timed">
        "{@log.results.count((_, run) => run.time() is not none)} of {@log.results.size} with a time"
      </p>
    }
    if not @log.skipped.is_empty() {
      <p class="alert warning" role="status">
        "No result was found in {listed(@log.skipped.map(line => "“{line.first_bytes(60)}”"))}."
      </p>
    }
  </FormDialog>
}
