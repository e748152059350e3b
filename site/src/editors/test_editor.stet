// Adds a test, or edits one, and says beforehand what an edit would clear.
import ../rules/ids { TestId }
import ../rules/problem { Problem }
import ../rules/test_case { Input, TestCase }
import ../rules/wording { losses_text_on }
import ../screens/parts { GroupChips }
import ./amount_fields { AmountFields, amounts_in, complaint_about, typed_from }
import ./form_dialog { FormDialog, submit }

fn save_test(existing: TestCase?, name: Str, input: Input) -> Text? {
  submit(problem => if existing is some(seen) {
    problem.change_test(seen, name, input)
  } else {
    problem.add_test(name, input)
  })
}

pub view TestEditor(problem: Problem, existing: TestCase?, first_input: Input) {
  var name = existing?.name else ""
  var sizes = typed_from(first_input.sizes)
  var text = first_input.text
  var complaint: Text? = none

  live input = Input { sizes: amounts_in(@sizes), text: @text }

  fn save() {
    @complaint = complaint_about(@sizes, problem.dimensions, may_be_blank: false)
    if @complaint is not none { return }
    @complaint = save_test(existing, @name, @input)
  }

  <FormDialog
    title={if existing is none { "New test" } else { "Edit test" }}
    accept="Save test"
    complaint={@complaint}
    on.submit={save()}
  >
    <label>"Name" <input autofocus autocomplete="off" value={edit @name}/></label>
    <AmountFields dimensions={problem.dimensions} typed={edit @sizes} relation="="/>
    <p class="row placement">
      <span class="muted">"Goes in"</span>
      <GroupChips problem={problem} test={TestCase(TestId(0), @name, @input)}/>
    </p>
    <label>
      "Input"
      <textarea
        class="code"
        rows="3"
        spellcheck="false"
        placeholder="The input itself, or the command that generates it"
        value={edit @text}
      ></textarea>
    </label>
    if problem.tests.first_where(it => it.id == existing?.id) is some(test)
        and @input.differs_from(test.input) {
      <ClearingWarning problem={problem} test={test}/>
    }
  </FormDialog>
}

view ClearingWarning(problem: Problem, test: TestCase) {
  if test.results.is_empty() { return }

  losses = problem.losses(Set.of([test.id]))

  <p class="alert warning" role="status">
    "The input has changed, so saving clears its {test.results.size.with_noun("result", "results")}."
    if losses_text_on(:certain, problem, losses) is some(what) {
      " It's the only test that catches {what}."
    }
    if losses_text_on(:once_sized, problem, losses) is some(what) {
      " It may be the only test to catch {what}."
    }
  </p>
}
