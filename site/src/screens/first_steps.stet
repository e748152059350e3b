// What a new problem still needs before it has any scores.
import icons { Icon }
import ../navigation { Editor }
import ../rules/problem { Problem }
import ../rules/test_case { Input }

pub fn is_set_up(problem: Problem) -> Bool {
  not (problem.groups.is_empty() or problem.tests.is_empty() or problem.solutions.is_empty())
}

pub view FirstSteps(problem: Problem) {
  <ol class="first-steps">
    <Step
      title="Scoring groups"
      button="Add a group"
      count={problem.groups.size}
      editor={:group(none)}
    >
      "One for each subtask, with its points and its size limits."
    </Step>
    <Step title="Tests" button="Add a test" count={problem.tests.size} editor={:new_test(Input {})}>
      "Give each one's sizes, and it finds its own groups."
    </Step>
    <Step
      title="Solutions"
      button="Add a solution"
      count={problem.solutions.size}
      editor={:solution(none)}
    >
      "Your correct one, and the wrong and slow ones that students will write."
    </Step>
  </ol>
}

view Step(title: Str, button: Str, count: Int, editor: Editor, children: view()) {
  <li class="card stack">
    <h2>
      {title} if count > 0 {
        <span class="badge success"><Icon name={icons.check}/>"{count} so far"</span>
      }
    </h2>
    <p class="muted">children()</p>
    <button class.primary={count == 0} on.click={navigation.open(editor)}>{button}</button>
  </li>
}
