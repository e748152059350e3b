import ../navigation { Editor }
import ../rules/problem { Problem }
import ./group_editor { GroupEditor }
import ./log_editor { LogEditor }
import ./problem_editor { ProblemEditor }
import ./solution_details { SolutionDetails }
import ./solution_editor { SolutionEditor }
import ./test_editor { TestEditor }
import ./test_list_editor { TestListEditor }
import ./time_editor { TimeEditor }
import ./time_limit_editor { TimeLimitEditor }

// Draws whichever dialog is open.
pub view OpenEditor(problem: Problem?, editor: Editor) {
  if editor is :problem(existing) {
    <ProblemEditor key={existing?.id} existing={existing}/>
  } else if problem is some(open) {
    <EditorIn key={open.id} problem={open} editor={editor}/>
  }
}

view EditorIn(problem: Problem, editor: Editor) {
  match editor {
    :problem(_) => {}
    :new_test(input) => <TestEditor problem={problem} existing={none} first_input={input}/>
    :test(test) => <TestEditor
      key={test.id}
      problem={problem}
      existing={copy test}
      first_input={test.input}
    />
    :test_list => <TestListEditor problem={problem}/>
    :group(group) => <GroupEditor key={group?.id} problem={problem} existing={group}/>
    :solution(solution) => <SolutionEditor
      key={solution?.id}
      problem={problem}
      existing={solution}
    />
    :judge_log(solution) => <LogEditor key={solution.id} problem={problem} solution={solution}/>
    :time(test, solution) => if test.run_of(solution.id) is some(run) {
      <TimeEditor
        key={(test.id, solution.id)}
        problem={problem}
        test={test}
        solution={solution}
        seen={run}
      />
    }
    :time_limit(limit) => <TimeLimitEditor key={limit} existing={limit}/>
    :details(id) => if problem.solutions.first_where(it => it.id == id) is some(solution) {
      <SolutionDetails problem={problem} solution={solution}/>
    }
  }
}
