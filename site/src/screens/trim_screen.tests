import test_tabs { css }
import ../rules/bank { first_bank }
import ../rules/helpers { race }
import ../steps { go_to, open_problem, open_screen, sample_scores, scores, store_bank }

with test_tabs

test "the proposal gives a reason for each test, and the scores before and after" {
  tab = open_screen("Smaller set")
  expect tab.is_visible("5 of the 12 tests would give the same scores")
  expect tab.has_text(css(".section-head"), "This is the smallest set that gives the same scores")
  expect tab.texts(css(".kept strong"))
    == ["02-one-lantern", "04-small-bright", "06-mid-wide", "08-long-bright", "11-large-wide"]
  expect tab.texts(css(".kept .reason")) == [
    "Catches Off by one in group 1.",
    "Reaches the limit on N of group 1. Reaches the limit on Q of group 1.",
    "Catches All pairs in group 2. Reaches the limit on N of group 2. Reaches the limit on Q of group 2.",
    "Catches All pairs in group 3; 32-bit sums in groups 3 and 4; Short array in group 3. Reaches the limit on N of group 3.",
    "Catches Plain loop in group 4. May yet catch Slow input. Reaches the limit on Q of group 4.",
  ]
  expect tab.texts(css(".dropped .reason"))[1..4] == [
    "Every solution passes it.",
    "What it catches is also caught by 06-mid-wide.",
    "What it catches is also caught by 08-long-bright.",
  ]
  for column in [2, 3] {
    expect tab.texts(css(".comparison td:nth-child({column})")).join(" ") == sample_scores
  }
}

test "dropping the spare tests changes no score, and can be undone" {
  tab = open_screen("Smaller set")
  tab.click("Delete 7 tests")
  expect tab.is_visible("Every test is needed") and tab.count(css(".kept li")) == 5
  expect scores(tab) == sample_scores
  expect not tab.has_text(css(".findings"), "No test reaches the limits")
  tab.click("Undo")
  expect tab.has_text(css(".problem-head"), "12 tests")
}

test "the slowest tests are kept, each with its reason" {
  tab = open_problem(race())
  go_to(tab, "Smaller set")
  expect tab.texts(css(".kept .reason")) == [
    "It's the slowest for Square in the groups that it deserves, at 120 ms. Reaches the limit on N of group 1.",
    "It's the slowest for Fast in the groups that it deserves, at 400 ms.",
    "It's the slowest for Square in group 2, at 1,800 ms. Reaches the limit on N of group 2.",
  ]
}

test "a pinned test is kept, in place of its twin" {
  // With no test at group 2's limits, 05-mid-random is as good as 06-mid-wide.
  tab = open_screen("Groups")
  tab.click("Edit group 2")
  for limit in ["N ≤", "Q ≤"] { tab.type(limit, "6000") }
  tab.click("Save group")
  go_to(tab, "Smaller set")
  tab.click("Pin 01-sample")
  tab.click("Pin 05-mid-random")
  expect tab.is_focused("Pin 05-mid-random")
  tab.click("Copy kept names")
  expect tab.copied()
    == "01-sample\n02-one-lantern\n04-small-bright\n05-mid-random\n08-long-bright\n11-large-wide\n"
  tab.click("Pin 01-sample")
  expect tab.is_visible("Delete 7 tests")
}

test "a tab that missed another's pin keeps that test, and says how many really went" {
  tab = open_screen("Smaller set")
  var bank = first_bank()
  bank.problems[0].pin_test(bank.problems[0].tests[0].id, true)
  store_bank(tab, bank, is_heard: false)
  tab.click("Delete 7 tests")
  expect tab.texts(css(".kept strong")).map(name => name[..2])
    == ["01", "02", "04", "06", "08", "11"]
  expect tab.is_visible("Deleted 6 tests. No score has changed.")
  tab.click("Undo")
  expect tab.has_text(css(".problem-head"), "12 tests") and tab.is_visible("Delete 6 tests")
}
