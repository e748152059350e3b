import test_tabs { css, open_tab }
import ../steps { sample_scores, scores }

with test_tabs

test "a solution's details have its result on each test of each group" {
  tab = open_tab("/")
  tab.click("32-bit sums")
  expect tab.texts(css(".details .tile")) == ["11", "23 undeserved", "0", "0"]
  expect tab.texts(css(".group-run:nth-of-type(3) li > :last-child"))
    == ["02-one-lantern", "07-long-random", "08-long-bright"]
  expect tab.texts(css(".group-run:nth-of-type(3) .verdict")) == ["AC", "AC", "WA"]
}

test "a new solution is undecided, and deserves the groups that were ticked" {
  tab = open_tab("/")
  tab.click("Add solution")
  tab.click("Save solution")
  expect tab.is_visible("Give it a name.")
  tab.type("Name", "제곱근 분할")
  for box in ["Group 1", "Group 2", "Group 3", "Group 1"] {
    tab.click(css("dialog [aria-label='{box}']"))
  }

  expect tab.is_visible("It deserves 42 of 100 points.")
  tab.click("Save solution")
  expect scores(tab) == "{sample_scores} 0–100"
  expect tab.texts(css(".deserved")).last() == "42"
}

test "calling a solution correct makes it deserve every group, and keeps its results" {
  tab = open_tab("/")
  tab.click("Plain loop")
  tab.click("Edit solution")
  tab.click(css("dialog button", text: "Correct"))
  tab.click("Save solution")
  expect tab.texts(css(".tile"))[4..8] == ["11", "23", "19", "0 of 47"]
  expect tab.texts(css(".finding strong"))[0] == "Plain loop fails group 4, which it should pass"
}

test "a deleted solution comes back with its results" {
  tab = open_tab("/")
  tab.click("All pairs")
  tab.click("Delete solution")
  expect scores(tab) == "100 53 34 0 34 53–100"
  tab.click("Undo")
  expect scores(tab) == sample_scores
}
