// Starts a problem, or edits its name and the sizes that its tests are measured by.
import icons { Icon }
import ../navigation
import ../rules/ids { ProblemId }
import ../rules/names { free_name }
import ../rules/problem { NamedDimension, Problem }
import ../store
import ./form_dialog { FormDialog }

fn save_problem(existing: Problem?, typed: Str, dimensions: [NamedDimension]) {
  if existing is some(seen) {
    store.change_bank(bank => bank.change_problem(seen, typed, dimensions))
  } else {
    var problem = Problem(ProblemId(0), free_name(typed, store.problems.map(other => other.name)))
    problem.set_dimensions(dimensions)
    store.add_problem(problem)
    navigation.show(:scores)
  }

  navigation.close_editor()
}

fn first_dimensions(existing: Problem?) -> List<NamedDimension> {
  problem = existing else return [NamedDimension { id: none, name: "N" }]
  problem.dimensions.map(dimension => NamedDimension { id: dimension.id, name: dimension.name })
}

pub view ProblemEditor(existing: Problem?) {
  var name = existing?.name else ""
  var dimensions = first_dimensions(existing)
  var complaint: Text? = none

  live removes_one = first_dimensions(existing)
    .any(before => before.id is not none and not @dimensions.any(it => it.id == before.id))

  fn save() {
    save_problem(existing, @name, @dimensions) catch refusal { @complaint = "{refusal}" }
  }

  fn add_dimension() {
    @dimensions.push(NamedDimension { id: none, name: "" })
    Window.focus("size-{@dimensions.size - 1}")
  }

  <FormDialog
    title={if existing is none { "New problem" } else { "Edit problem" }}
    accept="Save problem"
    complaint={@complaint}
    on.submit={save()}
  >
    <label>"Name" <input autofocus autocomplete="off" value={edit @name}/></label>
    <fieldset class="dimensions">
      <legend>"Sizes"</legend>
      <small class="muted">"Whatever a group may put a limit on, such as N, Q or max A."</small>
      for i, _ in @dimensions key i {
        <div class="dimension">
          <input
            id="size-{i}"
            aria-label="Size {i + 1}"
            autocomplete="off"
            value={edit @dimensions[i].name}
          />
          <button
            type="button"
            class="ghost icon"
            aria-label="Remove size {i + 1}"
            disabled={@dimensions.size == 1}
            on.click={_ = @dimensions.remove(i)}
          >
            <Icon name={icons.x}/>
          </button>
        </div>
      }
      <button type="button" on.click={add_dimension()}>
        <Icon name={icons.plus}/>"Add a size"
      </button>
    </fieldset>
    if @removes_one {
      <p class="alert warning" role="status">"Removing a size lifts every group's limit on it."</p>
    }
  </FormDialog>
}
