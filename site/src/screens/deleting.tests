// Deleting tests, by a row's button or by the ticks, and the question that may come first.
import json
import test_tabs { BrowserTab, css, open_tab }
import ../rules/bank { first_bank }
import ../rules/ids { ProblemId }
import ../rules/sample { sample_problem }
import ../rules/test_case { Input }
import ../steps {
  add_test, go_to, numbers, open_problem, open_screen, record_log, sample_scores, scores, set_limit,
  store_bank, stored_text, test_names, tick, ticked,
}

with test_tabs

test "deleting the only test that catches a mistake is asked about first" {
  tab = open_screen("Tests")
  tab.click("Delete 08-long-bright")
  expect tab.is_visible("No test but 08-long-bright catches 32-bit sums in group 3.")
  tab.click("Keep it")
  expect scores(tab) == sample_scores

  go_to(tab, "Tests")
  tab.click("Delete 08-long-bright")
  tab.click("Delete anyway")
  expect scores(tab) == "100 53 11 53 0 34 53–100"
  tab.click("Undo")
  expect scores(tab) == sample_scores
}

test "a test that has a twin goes at once, and then the twin is asked about" {
  tab = open_screen("Tests")
  tab.click("Delete 05-mid-random")
  expect tab.is_visible("Deleted 05-mid-random.") and not tab.is_visible("Keep it")
  tab.click("Delete 06-mid-wide")
  expect tab.is_visible("No test but 06-mid-wide catches All pairs in group 2.")
}

test "a row's button and the ticks' button warn of the same loss, each with its own question" {
  tab = open_screen("Tests")
  warning = "No test but 08-long-bright catches 32-bit sums in group 3."
  tab.click("Delete 08-long-bright")
  expect tab.is_visible("Delete the only test that catches a mistake?") and tab.is_visible(warning)
  tab.click("Keep it")
  tab.click("Tick 08-long-bright")
  tab.click("Delete 1 test")
  expect tab.is_visible("Delete 1 test, and leave a mistake uncaught?")
  expect tab.is_visible(warning) and tab.is_visible("Keep it")
  tab.click("Delete anyway")
  expect tab.is_visible("Deleted 1 test.") and scores(tab) == "100 53 11 53 0 34 53–100"
}

test "tests that are together the last to catch a mistake are asked about, and all stay or all go" {
  tab = open_screen("Tests")
  tick(tab, ["01-sample", "05-mid-random", "06-mid-wide"])
  tab.click("Delete 3 tests")
  expect tab.is_visible("No test but 05-mid-random and 06-mid-wide catches All pairs in group 2.")
  if each(true, false) { tab.click("Keep them") } else { tab.press("escape") }
  expect test_names(tab).size == 12 and numbers(ticked(tab)) == "01 05 06"
  tab.click("Delete 3 tests")
  tab.click("Delete anyway")
  expect test_names(tab).size == 9 and scores(tab) == "100 53 34 34 0 34 53–100"
  tab.click("Undo")
  expect scores(tab) == sample_scores
}

test "the question tells the catches that are certain from those that depend on a missing size" {
  var problem = sample_problem(ProblemId(1))
  for name in ["x", "y"] {
    problem.record(problem.add_test(name, Input {}), problem.solutions[5].id, :crashed)
  }

  tab = open_problem(problem)
  go_to(tab, "Tests")
  tick(tab, ["01-sample", "02-one-lantern", "x", "y"])
  tab.click("Delete 4 tests")
  expect tab.is_visible(
    "No test but 02-one-lantern catches Off by one in group 1. x and y may be the only tests to catch Short array in groups 1 and 2, once their sizes are filled in."
  )
}

test "a double click deletes one test, and not the one that takes its place" {
  tab = open_screen("Tests")

  // Asking for the layout moves the test to a real browser, where the next row does move up.
  spot = tab.bounding_box("Delete 03-small-random")
  tab.double_click("Delete 03-small-random")
  expect tab.count(css(".test-name")) == 11
  expect tab.bounding_box("Delete 04-small-bright").overlaps(spot)
}

test "a warning that another tab has outdated doesn't let the test be deleted" {
  (tab, other) = (open_tab("/"), open_tab("/"))
  go_to(tab, "Tests")
  tab.click("Delete 01-sample")
  tab.click("Delete 08-long-bright")
  go_to(other, "Tests")
  other.click("Delete 07-long-random")
  tab.click("Delete anyway")
  expect tab.is_visible("The results have changed meanwhile, so the test wasn't deleted.")
  expect tab.is_visible("08-long-bright") and tab.is_disabled("Undo last change")
}

test "a yes for a row's test is refused if another tab has deleted it meanwhile" {
  (tab, other) = (open_screen("Tests"), open_screen("Tests"))
  for each_tab in [tab, other] { each_tab.click("Delete 08-long-bright") }
  other.click("Delete anyway")
  tab.click("Delete anyway")
  expect tab.is_visible("That has been deleted, perhaps in another tab.")
  expect tab.count(css(".test-name")) == 11 and tab.is_disabled("Undo last change")
}

test "a yes for the ticked tests isn't refused if another tab has deleted them all meanwhile" {
  (tab, other) = (open_screen("Tests"), open_screen("Tests"))
  tab.click("Tick 08-long-bright")
  tab.click("Delete 1 test")
  other.click("Delete 08-long-bright")
  other.click("Delete anyway")
  tab.click("Delete anyway")
  expect tab.is_visible("Deleted 0 tests.") and not tab.is_visible("Undo")
}

test "a test that went unheard isn't counted, and one that came unheard stays" {
  tab = open_screen("Tests")
  tab.type("Search", "small")
  tab.click("Tick all that match")
  var bank = first_bank()
  edit theirs = bank.problems[0]
  theirs.remove_tests(:one(theirs.tests[2]), [])
  theirs.add_test("13-small", Input {})
  store_bank(tab, bank, is_heard: false)
  tab.click("Delete 2 tests")
  expect tab.is_visible("Deleted 1 test.") and test_names(tab) == ["13-small"]
  tab.click("Undo")
  expect test_names(tab) == ["04-small-bright", "13-small"]
}

test "none goes if another tab has made one the last to catch a mistake, unheard" {
  tab = open_screen("Tests")
  tick(tab, ["01-sample", "06-mid-wide"])
  var bank = first_bank()
  bank.problems[0].remove_tests(:one(bank.problems[0].tests[4]), [])
  store_bank(tab, bank, is_heard: false)
  tab.click("Delete 2 tests")
  expect tab.is_visible("The results have changed meanwhile, so no test was deleted.")
  expect stored_text(tab) == json.encode(bank) and numbers(ticked(tab)) == "01 06"
  tab.click("Delete 2 tests")
  expect tab.is_visible("No test but 06-mid-wide catches All pairs in group 2.")
}

test "a yes doesn't cover a loss that another tab causes while the question is open" {
  (tab, other) = (open_screen("Tests"), open_screen("Tests"))
  tick(tab, ["02-one-lantern", "06-mid-wide"])
  tab.click("Delete 2 tests")
  other.click("Delete 05-mid-random")
  tab.click("Delete anyway")
  expect tab.is_visible("The results have changed meanwhile, so no test was deleted.")
  expect test_names(other).size == 11 and numbers(ticked(tab)) == "02 06"
}

test "a test that loses its tick while the question is open isn't deleted" {
  (tab, other) = (open_screen("Tests"), open_screen("Tests"))
  tick(tab, ["01-sample", "02-one-lantern"])
  tab.click("Delete 2 tests")
  other.click("Delete 01-sample")
  other.click("Undo")
  tab.click("Delete anyway")
  expect tab.is_visible("Deleted 1 test.") and numbers(test_names(tab)[..2]) == "01 03"
}

const about_plain_loop = "The TLE on 11-large-wide counts as missing at this limit, but may be the only catch of Plain loop in group 4."

// The sample's TLEs were recorded under 1 s, so at 2 s they count as missing.
fn open_at_raised_limit() -> BrowserTab {
  tab = open_tab("/")
  for limit in ["1 s", "2 s"] { set_limit(tab, limit) }
  expect scores(tab) == "100 53–100 11–34 34 0 34 53–100"
  go_to(tab, "Tests")
  tab
}

test "the only test that timed a solution out at a lower limit is asked about" {
  tab = open_at_raised_limit()
  tab.click("Delete 11-large-wide")
  expect tab.is_visible(about_plain_loop)
  tab.click("Keep it")
  expect test_names(tab).has("11-large-wide")
  set_limit(tab, "1 s")
  expect scores(tab) == sample_scores
}

test "two such tests are asked about together, but not for a group where another test catches" {
  tab = open_at_raised_limit()
  tick(tab, ["05-mid-random", "06-mid-wide"])
  tab.click("Delete 2 tests")
  expect tab.is_visible(
    "The TLEs on 05-mid-random and 06-mid-wide count as missing at this limit, but may be the only catch of All pairs in group 2."
  )
  tab.click("Keep them")
  tab.click("Delete 05-mid-random")
  expect tab.is_visible("Deleted 05-mid-random.") and not tab.is_visible("Keep it")
  tab.click("Delete 06-mid-wide")
  expect tab.is_visible(
    "The TLE on 06-mid-wide counts as missing at this limit, but may be the only catch of All pairs in group 2."
  )
}

test "so is a TLE that was stopped just short of the limit, and it goes after a yes" {
  tab = open_tab("/")
  set_limit(tab, "1 s")
  record_log(tab, "Plain loop", ["11-large-wide: TLE 998 ms"])
  expect scores(tab) == "100 53–100 11 34 0 34 53–100"
  go_to(tab, "Tests")
  tab.click("Delete 11-large-wide")
  expect tab.is_visible(about_plain_loop)
  tab.click("Delete anyway")
  expect not test_names(tab).has("11-large-wide")
  tab.click("Undo")
  expect test_names(tab).has("11-large-wide") and scores(tab) == "100 53–100 11 34 0 34 53–100"
}

test "a catch is asked about even if such a TLE is left, and both are told if they go together" {
  tab = open_at_raised_limit()
  record_log(tab, "All pairs", ["06-mid-wide: TLE"])
  go_to(tab, "Tests")
  tab.click("Delete 06-mid-wide")
  expect tab.is_visible("No test but 06-mid-wide catches All pairs in group 2.")
  tab.click("Keep it")
  tick(tab, ["05-mid-random", "06-mid-wide", "11-large-wide"])
  tab.click("Delete 3 tests")
  expect tab.is_visible("No test but 06-mid-wide catches All pairs in group 2. {about_plain_loop}")
}

test "such a TLE is asked about on a test that's in no group" {
  tab = open_at_raised_limit()
  add_test(tab, "13-huge", "300000", "1")
  record_log(tab, "Prefix sums", ["13-huge: TLE 1.5 s"])
  go_to(tab, "Tests")
  tab.click("Delete 13-huge")
  expect tab.is_visible(
    "The TLE on 13-huge counts as missing at this limit, but may be the only catch of Prefix sums."
  )
}

test "a test isn't deleted if another tab has left it with the last such TLE, unasked" {
  (tab, other) = (open_at_raised_limit(), open_tab("/"))
  tick(tab, ["06-mid-wide", "11-large-wide"])
  tab.click("Delete 2 tests")
  go_to(other, "Tests")
  other.click("Delete 05-mid-random")
  tab.click("Delete anyway")
  expect tab.is_visible("The results have changed meanwhile, so no test was deleted.")
  expect test_names(other).has("06-mid-wide") and test_names(other).has("11-large-wide")
}

test "a last TLE that counts as missing is asked about, but its row and its form don't single it out" {
  tab = open_at_raised_limit()
  tab.type("Search", "11-large-wide")
  expect tab.texts(css(".catches small")) == ["2 results missing"]
  tab.click("Edit 11-large-wide")
  tab.type("Input", "gen wide 200000 200000 --seed 2")
  expect tab.texts(css("dialog .alert"))
    == ["The input has changed, so saving clears its 6 results."]
  tab.click("Cancel")
  tab.click("Delete 11-large-wide")
  expect tab.is_visible(about_plain_loop)
}
