// Gives one result a time, or changes its time.
import ../rules/ids { SolutionId }
import ../rules/problem { Problem }
import ../rules/run { Run }
import ../rules/solution { Solution }
import ../rules/test_case { TestCase }
import ../rules/times { examples, read_time, time_text }
import ../rules/wording { run_text }
import ./form_dialog { FormDialog, submit }

fn save_time(test: TestCase, solution: SolutionId, seen: Run, typed: Str) -> Text? {
  time =
    read_time(typed) else return "The time has to be a number with its unit, such as {examples}."
  submit(problem => problem.set_time(test, solution, seen, time))
}

pub view TimeEditor(problem: Problem, test: TestCase, solution: Solution, seen: Run) {
  var typed = seen.time().map(time => time_text(time)) else ""
  var complaint: Text? = none

  <FormDialog
    title="Time of {solution.name} on {test.name}"
    accept="Save time"
    complaint={@complaint}
    on.submit={@complaint = save_time(test, solution.id, seen, @typed)}
  >
    <p class="muted">"Recorded as {run_text(seen, problem.time_limit)}"</p>
    <label>
      "Time"
      <input autofocus aria-label="Time" autocomplete="off" value={edit @typed}/>
      <small>
        "Such as {examples}. To remove a time, select its cell and press the verdict's key."
      </small>
    </label>
  </FormDialog>
}
