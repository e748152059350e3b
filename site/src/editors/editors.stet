import ../navigation { Editor }
import ../rules/problem { Problem }
import ./test_editor { TestEditor }

// Draws whichever dialog is open.
pub view OpenEditor(problem: Problem, editor: Editor) {
  match editor {
    :new_test(input) => <TestEditor problem={problem} id={none} first_name="" first_input={input}/>
    :test(test) => <TestEditor
      problem={problem}
      id={test.id}
      first_name={test.name}
      first_input={test.input}
    />
  }
}
