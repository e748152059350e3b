// Adds a pasted list of tests, all of them or none.
import ../rules/pasted_rows { rows_of }
import ../rules/problem { Problem }
import ../rules/test_list { add_tests }
import ./form_dialog { FormDialog, submit }

fn save_tests(text: Str) -> Text? { submit(problem => add_tests(edit problem, text)) }

pub view TestListEditor(problem: Problem) {
  var text = ""
  var complaint: Text? = none

  live count = rows_of(@text).size
  live sizes = problem.dimensions.map(dimension => dimension.name).join(", ")
  live example = problem.dimensions.map(_ => "1000").join(" ")

  <FormDialog
    title="Paste tests"
    accept="Add {@count.with_noun("test", "tests")}"
    complaint={@complaint}
    can_submit={@count > 0}
    on.submit={@complaint = save_tests(@text)}
  >
    <label>
      "One test to a line"
      <textarea
        autofocus
        aria-label="One test to a line"
        class="code tall"
        spellcheck="false"
        placeholder="random-1 {@example} gen random {@example}"
        value={edit @text}
      ></textarea>
      <small>
        "Write its name, {@sizes}, and then the command that generates it, if you like. Spaces or tabs go between them."
      </small>
    </label>
  </FormDialog>
}
