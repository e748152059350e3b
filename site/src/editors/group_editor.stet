// Adds a scoring group, or edits one, and shows how many tests it would hold.
import ../rules/amounts { read_amount }
import ../rules/findings { full_marks }
import ../rules/group { Group, Points, max_points }
import ../rules/ids { DimensionId, GroupId }
import ../rules/problem { Problem }
import ../rules/test_case { Amount }
import ./amount_fields { AmountFields, amounts_in, complaint_about, typed_from }
import ./form_dialog { FormDialog, submit }

fn save_group(existing: Group?, points: Points, limits: Map<DimensionId, Amount>) -> Text? {
  submit(problem => if existing is some(seen) {
    problem.change_group(seen, points, limits)
  } else {
    problem.add_group(points, limits)
  })
}

// A new group is offered the points that are left.
fn first_points(problem: Problem, existing: Group?) -> Text {
  points = existing?.points else (full_marks - problem.total_points())
  if points > 0 { "{points}" } else { "" }
}

pub view GroupEditor(problem: Problem, existing: Group?) {
  var points = first_points(problem, existing)
  var limits = typed_from(existing?.limits else Map())
  var complaint: Text? = none

  live entered = problem.known_limits(amounts_in(@limits))
  live trial = Group { id: GroupId(0), points: 1, limits: @entered }

  fn save() {
    valid_points = Points.of(read_amount(@points) else 0) else {
      @complaint = "The points have to be a whole number from 1 to {max_points.with_commas()}."
      return
    }

    @complaint = complaint_about(@limits, problem.dimensions, may_be_blank: true)
    if @complaint is none { @complaint = save_group(existing, valid_points, @entered) }
  }

  <FormDialog
    title={if existing is none { "New group" } else { "Edit group" }}
    accept="Save group"
    complaint={@complaint}
    on.submit={save()}
  >
    <label>
      "Points" <input autofocus autocomplete="off" inputmode="numeric" value={edit @points}/>
    </label>
    <AmountFields
      dimensions={problem.dimensions}
      typed={edit @limits}
      relation="≤"
      placeholder="No limit"
    />
    <p class="placement muted">
      "It holds {problem.tests.count(test => @trial.holds(test))} of {problem.tests.size.with_noun("test", "tests")}."
    </p>
  </FormDialog>
}
