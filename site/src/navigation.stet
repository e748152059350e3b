// Which screen is showing, and which dialog is open over it.
import ./rules/group { Group }
import ./rules/ids { SolutionId }
import ./rules/problem { Problem }
import ./rules/solution { Solution }
import ./rules/test_case { Input, TestCase }
import ./rules/times { TimeLimit }

pub table Screen | label: Str {
  scores         | "Scores"
  results        | "Results"
  tests          | "Tests"
  groups         | "Groups"
  trim           | "Smaller set"
}

// An editor starts from the record as it was when the editor opened, or with none, a new one.
pub type Editor =
  | new_test(Input)
  | test(TestCase)
  | test_list
  | group(Group?)
  | solution(Solution?)
  | details(SolutionId)
  | judge_log(Solution)
  | time(TestCase, Solution)
  | time_limit(TimeLimit?)
  | problem(Problem?)

pub var screen = Screen.scores
pub var editor: Editor? = none

pub fn show(next: Screen) { @screen = next }
pub fn open(next: Editor) { @editor = next }
pub fn close_editor() { @editor = none }
