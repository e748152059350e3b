import test_tabs { css, open_tab }
import ../steps { go_to, sample_scores, scores, select_result }

with test_tabs

test "a solution's details have its result on each test of each group" {
  tab = open_tab("/")
  tab.click("32-bit sums")
  expect tab.texts(css(".details .tile")) == ["11", "23 undeserved", "0", "0"]
  expect tab.texts(css(".group-run:nth-of-type(3) li > :last-child"))
    == ["02-one-lantern", "07-long-random", "08-long-bright"]
  expect tab.texts(css(".group-run:nth-of-type(3) .verdict")) == ["AC", "AC", "WA"]
}

test "a new solution is undecided, and deserves the groups that were ticked" {
  tab = open_tab("/")
  tab.click("Add solution")
  tab.click("Save solution")
  expect tab.is_visible("Give it a name.")
  tab.type("Name", "제곱근 분할")
  for box in ["Group 1", "Group 2", "Group 3", "Group 1"] {
    tab.click(css("dialog [aria-label='{box}']"))
  }

  expect tab.is_visible("It deserves 42 of 100 points.")
  tab.click("Save solution")
  expect scores(tab) == "{sample_scores} 0–100"
  expect tab.texts(css(".deserved")).last() == "42"
}

test "calling a solution correct makes it deserve every group, and keeps its results" {
  tab = open_tab("/")
  tab.click("Plain loop")
  tab.click("Edit solution")
  tab.click(css("dialog button", text: "Correct"))
  tab.click("Save solution")
  expect tab.texts(css(".tile"))[4..8] == ["11", "23", "19", "0 of 47"]
  expect tab.texts(css(".finding strong"))[0] == "Plain loop fails group 4, which it should pass"
}

test "a deleted solution comes back with its results" {
  tab = open_tab("/")
  tab.click("All pairs")
  tab.click("Delete solution")
  expect scores(tab) == "100 53 34 0 34 53–100"
  tab.click("Undo")
  expect scores(tab) == sample_scores
}

// This is the example in README.md.
test "following the findings closes the gap, and then gives the smaller set" {
  set_time_limit(120s)
  tab = open_tab("/")
  expect not tab.is_visible("Every solution scores what it deserves")
  expect tab.texts(css(".finding strong"))[0] == "32-bit sums slips through group 2, for 23 points"
  tab.click("Add such a test")
  expect (tab.value("N ="), tab.value("Q =")) == ("5,000", "5,000")
  tab.type("Name", "13-mid-bright")
  tab.type("Input", "gen bright 5000 5000")
  tab.click("Save test")
  expect tab.count(css(".finding")) == 4
  tab.click("Show 2 more")
  expect tab.count(css(".finding")) == 6

  go_to(tab, "Results")
  for (solution, key) in [
    ("Prefix sums", "a"),
    ("Plain loop", "a"),
    ("All pairs", "t"),
    ("32-bit sums", "w"),
    ("Off by one", "w"),
    ("Short array", "a"),
    ("Slow input", "a"),
  ] {
    select_result(tab, "13-mid-bright", solution)
    tab.press(key)
  }

  go_to(tab, "Scores")
  expect tab.is_visible("Slow input is undecided in group 4")
  tab.click("Record results")
  select_result(tab, "11-large-wide", "Slow input")
  tab.press("t")
  expect scores(tab) == "100 53 11 11 0 34 53"
  expect tab.is_visible("Every solution scores what it deserves")
  tab.click("See which")
  expect tab.texts(css(".kept strong"))
    == ["02-one-lantern", "04-small-bright", "08-long-bright", "11-large-wide", "13-mid-bright"]
  tab.click("Delete 8 tests")
  expect scores(tab) == "100 53 11 11 0 34 53"
}

test "the scoreboard sorts by the points that are certain" {
  tab = open_tab("/")
  tab.click(css("th button", text: "Scores"))
  expect tab.texts(css(".score")) == ["0", "11", "34", "34", "53", "53–100", "100"]
  expect tab.texts(css(".deserved")) == ["0", "11", "11", "34", "53", "53", "100"]
  expect tab.texts(css(".solution-name button"))[..3] == ["Off by one", "All pairs", "32-bit sums"]

  // The two orders differ once a solution gets much more than it deserves.
  tab.click("Plain loop")
  tab.click("Edit solution")
  for box in ["Group 1", "Group 2", "Group 3"] { tab.click(css("dialog [aria-label='{box}']")) }
  tab.click("Save solution")
  expect tab.texts(css(".deserved")) == ["0", "11", "11", "34", "0", "53", "100"]
}
