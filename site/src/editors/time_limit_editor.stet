// Sets a problem's time limit, or changes it.
import ../rules/times { TimeLimit, examples, limit_text, max_time_limit, read_time }
import ./form_dialog { FormDialog, submit }

const allowed = "from 1 ms to {limit_text(max_time_limit)}, with its unit, such as {examples}"

fn save_limit(existing: TimeLimit?, typed: Str) -> Text? {
  limit = read_limit(typed) else return "The limit has to be {allowed}."
  submit(problem => problem.set_time_limit(existing, limit))
}

fn read_limit(typed: Str) -> TimeLimit? { TimeLimit.of(try read_time(typed)) }

pub view TimeLimitEditor(existing: TimeLimit?) {
  var typed = existing.map(limit => limit_text(limit)) else ""
  var complaint: Text? = none

  <FormDialog
    title={if existing is none { "Set a time limit" } else { "Change the time limit" }}
    accept="Save limit"
    complaint={@complaint}
    on.submit={@complaint = save_limit(existing, @typed)}
  >
    <label>
      "Time limit"
      <input autofocus aria-label="Time limit" autocomplete="off" value={edit @typed}/>
      <small>"It may be {allowed}."</small>
    </label>
    if existing is none {
      <p class="alert warning" role="status">
        "The results so far will be taken as recorded under this first limit, so give the one that they were run with. "
        "You can change the limit afterward, but not remove it."
      </p>
    } else {
      <p class="muted">"Every verdict and time is kept, so you can change it back."</p>
    }
  </FormDialog>
}
