// Forms that are open while another tab changes the same problem.
import test_tabs { BrowserTab, css, open_tab }
import ../rules/helpers { race }
import ../rules/ids { ProblemId }
import ../rules/sample { sample_problem }
import ../rules/test_case { Input }
import ../steps {
  add_test, edit_test, go_to, open_problem, open_screen, open_time, paste_log, result_of, results,
  scores, select_result, set_limit, store_problem, stored_bank, stored_text,
}

with test_tabs

test "changing a group's points doesn't put back a limit that another tab has changed" {
  (tab, other) = (open_screen("Groups"), open_screen("Groups"))
  for each_tab in [tab, other] { each_tab.click("Edit group 1") }
  other.type("N ≤", "50")
  other.click("Save group")
  tab.type("Points", "12")
  tab.click("Save group")
  expect other.texts(css(".limit"))[0] == "N ≤ 50"
}

table Form | screen: Str | opener: Str           | accept: Str {
  group    | "Groups"    | "Edit group 1"        | "Save group"
  solution | "Scores"    | "Plain loop"          | "Save solution"
  test     | "Tests"     | "Edit 01-sample"      | "Save test"
  problem  | "Scores"    | "Edit name and sizes" | "Save problem"
}

fn open_form(form: Form) -> BrowserTab {
  tab = open_screen(form.screen)
  tab.click(form.opener)
  if form == :solution { tab.click("Edit solution") }
  tab
}

fn alter(tab: BrowserTab, control: Str) {
  match control {
    "Wrong" => tab.click(css("dialog button", text: control))
    "Group 1" => tab.click(css("dialog [aria-label='Group 1']"))
    "Add a size" => {
      tab.click(control)
      tab.type("Size 3", "7")
    }
    else => tab.type(control, "7")
  }
}

test "whatever another tab changes in a record, a form that was already open doesn't change it back" {
  set_time_limit(120s)
  (form, control) = each(
    (Form.group, "Points"),
    (Form.group, "N ≤"),
    (Form.solution, "Name"),
    (Form.solution, "Wrong"),
    (Form.solution, "Idea or mistake"),
    (Form.solution, "Group 1"),
    (Form.test, "Name"),
    (Form.test, "N ="),
    (Form.test, "Input"),
    (Form.problem, "Name"),
    (Form.problem, "Size 1"),
    (Form.problem, "Add a size"),
  )
  (tab, other) = (open_form(form), open_form(form))
  alter(other, control)
  other.click(form.accept)
  saved = stored_text(other)
  expect saved is not none
  tab.click(form.accept)
  expect stored_text(tab) == saved
  expect tab.has_text(css("dialog"), "Another tab has changed this since you opened it.")
}

test "a form is still saved after another tab has changed only what it doesn't show" {
  set_time_limit(120s)
  form = each(Form.all)
  (tab, other) = (open_form(form), open_tab("/"))
  go_to(other, "Groups")
  other.click("Delete group 2")
  go_to(other, "Smaller set")
  other.click("Pin 01-sample")
  go_to(other, "Results")
  select_result(other, "01-sample", "Plain loop")
  other.press("w")
  saved = stored_text(other)
  alter(tab, if form == :group { "Points" } else { "Name" })
  tab.click(form.accept)
  expect tab.count(css("dialog")) == 0 and stored_text(tab) != saved
}

const log = "10-large-narrow: WA\n11-large-wide: AC"
const logged = ["10-large-narrow", "11-large-wide"]
const out_of_date = "Another tab has changed this since you opened it. Cancel, and open it again."

fn complaint(tab: BrowserTab) -> Text { tab.texts(css("dialog .alert.danger")).join("") }

test "a log is refused whole if one of its tests has a new input, and the form keeps its text" {
  (tab, other) = (open_tab("/"), open_tab("/"))
  paste_log(tab, "Slow input", [log])
  edit_test(other, "11-large-wide", "Input", "gen wide 200000 200000 --seed 2")
  for _ in 0..2 {
    tab.click("Record 2 results")
    expect complaint(tab) == "11-large-wide has a new input or size. {out_of_date}"
  }

  expect tab.value("Judge's log") == log
  expect results(other, logged, "Slow input") == ["AC", "?"]
  tab.click("Cancel")
  paste_log(tab, "Slow input", [log])
  tab.click("Record 2 results")
  expect results(other, logged, "Slow input") == ["WA", "AC"]
}

test "a log is refused if the limit has changed" {
  (tab, other) = (open_tab("/"), open_tab("/"))
  if each(true, false) { set_limit(tab, "1 s") }
  paste_log(tab, "Slow input", [log])
  set_limit(other, "2 s")
  tab.click("Record 2 results")
  expect complaint(tab) == "The time limit is new. {out_of_date}"
  expect tab.value("Judge's log") == log
  expect results(other, logged, "Slow input") == ["AC", "?"]
}

test "a log is refused if its solution has been deleted, and the form keeps its text" {
  (tab, other) = (open_tab("/"), open_tab("/"))
  paste_log(tab, "Slow input", ["11-large-wide: AC"])
  other.click("Slow input")
  other.click("Delete solution")
  expect other.is_visible("Deleted Slow input and its results.")
  tab.click("Record 1 result")
  expect complaint(tab) == "That has been deleted, perhaps in another tab."
  expect tab.value("Judge's log") == "11-large-wide: AC"
  tab.click("Cancel")
  expect scores(tab) == "100 53 11 34 0 34"
}

test "a log is recorded if only another test has a new input" {
  (tab, other) = (open_tab("/"), open_tab("/"))
  paste_log(tab, "Slow input", [log])
  edit_test(other, "01-sample", "Input", "1 1")
  tab.click("Record 2 results")
  expect results(other, logged, "Slow input") == ["WA", "AC"]
}

test "a time is refused if its test has a new input, even with the same verdict again" {
  (tab, other) = (open_tab("/"), open_tab("/"))
  open_time(tab, "12-large-bright", "Prefix sums")
  edit_test(other, "12-large-bright", "Input", "gen bright 200000 200000 --seed 2")
  go_to(other, "Results")
  select_result(other, "12-large-bright", "Prefix sums")
  other.press("a")
  tab.type("Time", "900 ms")
  tab.click("Save time")
  expect complaint(tab) == "12-large-bright has a new input or size. {out_of_date}"
  expect tab.value("Time") == "900 ms"
    and result_of(other, "12-large-bright", "Prefix sums") == "AC"
}

// What another tab may do to 12-large-bright, and whether a result for it is still good afterward.
table Meddling             | is_harmless: Bool {
  new_text                 | false
  new_size                 | false
  new_test_in_its_name     | false
  its_name_to_another_test | false
  filled_in_size           | true
  respelled_name           | true
  pin                      | true
  new_text_elsewhere       | true
}

fn meddle(edit problem: Problem, meddling: Meddling) {
  (test, other) = (copy problem.tests[11], copy problem.tests[0])
  var input = copy test.input
  match meddling {
    :new_text | :new_test_in_its_name => input.text = "gen 2"
    :new_size => input.sizes[problem.dimensions[1].id] = 199_999
    :filled_in_size => input.sizes[problem.add_dimension("max A")] = 9
    else => {}
  }

  problem.change_test(
    test,
    if meddling == :respelled_name { "12-LARGE-bright" } else { test.name },
    input,
  )
  match meddling {
    :new_test_in_its_name => {
      problem.remove_tests(:one(test), [])
      problem.add_test("12-LARGE-bright", input)
    }
    :its_name_to_another_test => {
      problem.change_test(test, "old", input)
      problem.change_test(other, test.name, other.input)
    }
    :pin => problem.pin_test(test.id, true)
    :new_text_elsewhere => problem.change_test(other, other.name, Input { ..other.input, text: "" })
    else => {}
  }

  problem.accept_missing(problem.solutions[0].id)
}

test "whatever another tab does, heard or not, no form records on an input but the one it opened on" {
  set_time_limit(120s)
  (meddling, is_log, is_heard) = (each(Meddling.all), each(true, false), each(true, false))
  var problem = sample_problem(ProblemId(1))
  (first_text, model) = (copy problem.tests[11].input.text, problem.solutions[0].id)
  tab = open_problem(problem)
  if is_log {
    paste_log(tab, "Prefix sums", ["12-large-bright: AC 900 ms"])
  } else {
    open_time(tab, "12-large-bright", "Prefix sums")
    tab.type("Time", "900 ms")
  }

  meddle(edit problem, meddling)
  store_problem(tab, problem, is_heard: is_heard)
  tab.click(css("dialog button.primary"))

  saved = stored_bank(tab).problems[0]
  timed = saved.tests.filter(test => test.time_of(model) == 900)

  // Only a log that has heard of the new names goes by them.
  if meddling.is_harmless or (meddling == :its_name_to_another_test and not (is_log and is_heard)) {
    expect timed.map(test => test.input.text) == [first_text] and tab.count(css("dialog")) == 0
  } else {
    expect saved == problem and not complaint(tab).is_empty()
  }
}

test "a log is recorded on a test that came after it opened, unless that has changed since" {
  (tab, other) = (open_tab("/"), open_tab("/"))
  paste_log(tab, "Slow input", ["13-late: WA"])
  go_to(other, "Tests")
  add_test(other, "13-late", "5", "2")
  is_changed = each(true, false)
  if is_changed { edit_test(other, "13-late", "N =", "6") }
  tab.click("Record 1 result")
  expect result_of(other, "13-late", "Slow input") == if is_changed { "?" } else { "WA" }
}

test "a time isn't saved over a result that another tab has changed or cleared" {
  set_time_limit(120s)
  (tab, other) = (open_problem(race()), open_tab("/"))
  open_time(tab, "c", "Fast")
  go_to(other, "Results")
  select_result(other, "c", "Fast")
  other.press(each("a", "w", "delete"))
  saved = stored_text(other)
  tab.click("Save time")
  expect tab.is_visible(css("dialog .alert")) and stored_text(tab) == saved
}

test "a time is saved though its test has a new name, and the problem a new limit" {
  (tab, other) = (open_tab("/"), open_tab("/"))
  open_time(tab, "12-large-bright", "Prefix sums")
  edit_test(other, "12-large-bright", "Name", "12-big")
  set_limit(other, "2 s")
  tab.type("Time", "900 ms")
  tab.click("Save time")
  expect tab.count(css("dialog")) == 0 and result_of(tab, "12-big", "Prefix sums") == "AC 900 ms"
}
