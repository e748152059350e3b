// Forms that are open while another tab changes the same problem.
import test_tabs { BrowserTab, css, open_tab }
import ../steps { go_to, open_screen, select_result, stored_text }

with test_tabs

test "changing a group's points doesn't put back a limit that another tab has changed" {
  (tab, other) = (open_screen("Groups"), open_screen("Groups"))
  for each_tab in [tab, other] { each_tab.click("Edit group 1") }
  other.type("N ≤", "50")
  other.click("Save group")
  tab.type("Points", "12")
  tab.click("Save group")
  expect other.texts(css(".limit"))[0] == "N ≤ 50"
}

table Form | screen: Str | opener: Str           | accept: Str {
  group    | "Groups"    | "Edit group 1"        | "Save group"
  solution | "Scores"    | "Plain loop"          | "Save solution"
  test     | "Tests"     | "Edit 01-sample"      | "Save test"
  problem  | "Scores"    | "Edit name and sizes" | "Save problem"
}

fn open_form(form: Form) -> BrowserTab {
  tab = open_screen(form.screen)
  tab.click(form.opener)
  if form == :solution { tab.click("Edit solution") }
  tab
}

fn alter(tab: BrowserTab, control: Str) {
  match control {
    "Wrong" => tab.click(css("dialog button", text: control))
    "Group 1" => tab.click(css("dialog [aria-label='Group 1']"))
    "Add a size" => {
      tab.click(control)
      tab.type("Size 3", "7")
    }
    else => tab.type(control, "7")
  }
}

test "whatever another tab changes in a record, a form that was already open doesn't change it back" {
  set_time_limit(120s)
  (form, control) = each(
    (Form.group, "Points"),
    (Form.group, "N ≤"),
    (Form.solution, "Name"),
    (Form.solution, "Wrong"),
    (Form.solution, "Idea or mistake"),
    (Form.solution, "Group 1"),
    (Form.test, "Name"),
    (Form.test, "N ="),
    (Form.test, "Input"),
    (Form.problem, "Name"),
    (Form.problem, "Size 1"),
    (Form.problem, "Add a size"),
  )
  (tab, other) = (open_form(form), open_form(form))
  alter(other, control)
  other.click(form.accept)
  saved = stored_text(other)
  expect saved is not none
  tab.click(form.accept)
  expect stored_text(tab) == saved
  expect tab.has_text(css("dialog"), "Another tab has changed this since you opened it.")
}

test "a form is still saved after another tab has changed only what it doesn't show" {
  set_time_limit(120s)
  form = each(Form.all)
  (tab, other) = (open_form(form), open_tab("/"))
  go_to(other, "Groups")
  other.click("Delete group 2")
  go_to(other, "Smaller set")
  other.click("Pin 01-sample")
  go_to(other, "Results")
  select_result(other, "01-sample", "Plain loop")
  other.press("w")
  saved = stored_text(other)
  alter(tab, if form == :group { "Points" } else { "Name" })
  tab.click(form.accept)
  expect tab.count(css("dialog")) == 0 and stored_text(tab) != saved
}
