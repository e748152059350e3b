import test_tabs { css, open_tab }
import ./steps {
  add_size, add_test, choose, edit_test, go_to, sample_scores, scores, select_result,
}

with test_tabs

test "a problem is built from nothing, and the sample is left alone" {
  tab = open_tab("/")
  choose(tab, "New problem…")
  tab.type("Name", "Rice Cakes")
  tab.click("Add a size")
  tab.click("Save problem")
  expect tab.is_visible("Give each size a name, or remove it.")
  tab.type("Size 2", "Q")
  tab.click("Save problem")
  for screen in ["Results", "Groups", "Smaller set", "Tests"] { go_to(tab, screen) }
  add_test(tab, "1", "10", "10")
  go_to(tab, "Scores")
  tab.click("Add a group")
  tab.click("Save group")
  tab.click("Add a solution")
  tab.type("Name", "Model")
  tab.click("Save solution")
  expect scores(tab) == "0–100"
  go_to(tab, "Results")
  select_result(tab, "1", "Model")
  tab.press("a")
  tab.reload()
  expect scores(tab) == "100" and tab.is_visible("Every solution scores what it deserves")
  choose(tab, "Lantern Festival")
  expect scores(tab) == sample_scores
}

test "a size that's added later is filled in without clearing any results" {
  tab = open_tab("/")
  add_size(tab, "max A")
  go_to(tab, "Tests")
  expect tab.texts(css(".sizes"))[0] == "N = 5, Q = 2, max A = ?"
  edit_test(tab, "01-sample", "max A =", "5")
  expect scores(tab) == sample_scores
}

test "removing a size lifts the limits on it, and its tests can still be renamed" {
  tab = open_tab("/")
  tab.click("Edit name and sizes")
  tab.click("Remove size 2")
  expect tab.is_visible("Removing a size lifts every group's limit on it.")
  tab.click("Save problem")
  edit_test(tab, "01-sample", "Name", "00")
  expect scores(tab) == "100 34 11 34 0 34 34–100"
}

test "a deleted problem is opened again by Undo" {
  tab = open_tab("/")
  choose(tab, "Delete this problem…")
  tab.click("Delete")
  expect tab.is_visible("There are no problems yet")
  tab.click("Undo")
  expect scores(tab) == sample_scores
}

test "an edit doesn't land on another problem when a second tab deletes its own" {
  (tab, other) = (open_tab("/"), open_tab("/"))
  choose(other, "Add the sample problem")
  go_to(tab, "Tests")
  tab.click("Edit 01-sample")
  choose(other, "Lantern Festival")
  choose(other, "Delete this problem…")
  other.click("Delete")
  expect tab.is_visible("Choose a problem")
  tab.click("Lantern Festival (2)")
  expect not tab.is_visible("Save test") and scores(tab) == sample_scores
}

test "Undo goes back to the problem that was changed" {
  tab = open_tab("/")
  choose(tab, "Add the sample problem")
  go_to(tab, "Tests")
  tab.click("Delete 01-sample")
  choose(tab, "Lantern Festival")
  tab.click("Undo last change")
  expect tab.texts(css("h1")) == ["Lantern Festival (2)"] and tab.is_visible("01-sample")
}

test "Undo still finds the changed problem after it has taken back a record in another" {
  tab = open_tab("/")
  choose(tab, "Add the sample problem")
  go_to(tab, "Tests")
  tab.click("Delete 01-sample")
  choose(tab, "Lantern Festival")
  add_test(tab, "13", "1", "1")
  for _ in 0..2 { tab.click("Undo last change") }
  expect tab.texts(css("h1")) == ["Lantern Festival (2)"] and tab.is_visible("01-sample")
}

test "a problem that's undone doesn't pass its id, and the tabs that had it open, to the next" {
  tab = open_tab("/")
  choose(tab, "Add the sample problem")
  other = open_tab("/")
  tab.click("Undo last change")
  choose(tab, "Add the sample problem")
  expect other.is_visible("Choose a problem")
}
