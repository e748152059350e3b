// Adds a solution, or edits what's said about one.
import ../rules/ids { GroupId }
import ../rules/problem { Problem }
import ../rules/solution { Intent, Kind, Solution }
import ../rules/wording { limits_text }
import ./form_dialog { FormDialog, submit }

fn save_solution(existing: Solution?, name: Str, intent: Intent) -> Text? {
  submit(problem => if existing is some(seen) {
    problem.change_solution(seen, name, intent)
  } else {
    problem.add_solution(name, intent)
  })
}

pub view SolutionEditor(problem: Problem, existing: Solution?) {
  var name = existing?.name else ""
  var intent = existing?.intent
    else Intent { kind: if problem.solutions.is_empty() { :correct } else { :wrong } }
  var complaint: Text? = none

  fn set_earned(group: GroupId, is_earned: Bool) {
    @intent.earns.retain(other => other != group)
    if is_earned { @intent.earns.push(group) }
  }

  <FormDialog
    title={if existing is none { "New solution" } else { "Edit solution" }}
    accept="Save solution"
    complaint={@complaint}
    on.submit={@complaint = save_solution(existing, @name, @intent)}
  >
    <label>"Name" <input autofocus autocomplete="off" value={edit @name}/></label>
    <div class="segmented" role="group" aria-label="Kind">
      for kind in Kind.all {
        <button type="button" aria-pressed={@intent.kind == kind} on.click={@intent.kind = kind}>
          {kind.label}
        </button>
      }
    </div>
    <label>"Idea or mistake" <input autocomplete="off" value={edit @intent.note}/></label>
    <fieldset class="deserved-groups" disabled={@intent.kind == :correct}>
      <legend>"Groups that it deserves"</legend>
      for at, group in problem.groups {
        <label>
          <input
            type="checkbox"
            aria-label="Group {at + 1}"
            checked={@intent.deserves(group)}
            on.change={set_earned(group.id, checked)}
          />
          <span>"Group {at + 1} " <span class="muted">"{limits_text(problem, group)}"</span></span>
          <span class="end number">"{group.points}"</span>
        </label>
      }
      <p class="deserved-total">
        "It deserves {@intent.deserved_points(problem.groups)} of {problem.total_points()} points."
      </p>
    </fieldset>
  </FormDialog>
}
