// Adds a test, or edits one, and says beforehand what an edit would clear.
import ../rules/ids { TestId }
import ../rules/problem { Problem }
import ../rules/test_case { Input, TestCase }
import ../rules/wording { sole_catches_text }
import ../screens/parts { GroupChips }
import ./amount_fields { AmountFields, amounts_in, complaint_about, typed_from }
import ./form_dialog { FormDialog, submit }

fn save_test(existing: TestCase?, name: Str, input: Input) -> Text? {
  submit(problem => if existing is some(seen) {
    problem.change_test(seen, name, input)
  } else {
    problem.add_test(name, input)
  })
}

pub view TestEditor(problem: Problem, existing: TestCase?, first_input: Input) {
  var name = existing?.name else ""
  var sizes = typed_from(first_input.sizes)
  var text = first_input.text
  var complaint: Text? = none

  live input = Input { sizes: amounts_in(@sizes), text: @text }

  fn save() {
    @complaint = complaint_about(@sizes, problem.dimensions, may_be_blank: false)
    if @complaint is not none { return }
    @complaint = save_test(existing, @name, @input)
  }

  <FormDialog
    title={if existing is none { "New test" } else { "Edit test" }}
    accept="Save test"
    complaint={@complaint}
    on.submit={save()}
  >
    <label>"Name" <input autofocus autocomplete="off" value={edit @name}/></label>
    <AmountFields dimensions={problem.dimensions} typed={edit @sizes} relation="="/>
    <p class="row placement">
      <span class="muted">"Goes in"</span>
      <GroupChips problem={problem} test={TestCase(TestId(0), @name, @input)}/>
    </p>
    <label>
      "Input"
      <textarea
        class="code"
        rows="3"
        spellcheck="false"
        placeholder="The input itself, or the command that generates it"
        value={edit @text}
      ></textarea>
    </label>
    if problem.tests.find_where(test => test.id == existing?.id) is some(at)
        and @input.differs_from(problem.tests[at].input) {
      <ClearingWarning problem={problem} at={at}/>
    }
  </FormDialog>
}

view ClearingWarning(problem: Problem, at: Size) {
  test = problem.tests.get(at) else return

  if test.results.is_empty() { return }

  lost = sole_catches_text(problem, at)

  <p class="alert warning" role="status">
    "The input has changed, so saving clears its {test.results.size.with_noun("result", "results")}."
    if not lost.certain.is_empty() {
      " It's the only test that catches {lost.certain.join("; ")}."
    }
    if not lost.possible.is_empty() {
      " It may be the only test to catch {lost.possible.join("; ")}."
    }
  </p>
}
