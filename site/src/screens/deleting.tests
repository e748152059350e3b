// Deleting tests, by a row's button or by the ticks, and the question that may come first.
import test_tabs { css, open_tab }
import ../steps { go_to, open_screen, scores, set_limit }

with test_tabs

test "a row's button and the ticks' button warn of the same loss, each with its own question" {
  tab = open_screen("Tests")
  warning = "No test but 08-long-bright catches 32-bit sums in group 3."
  tab.click("Delete 08-long-bright")
  expect tab.is_visible("Delete the only test that catches a mistake?") and tab.is_visible(warning)
  tab.click("Keep it")
  tab.click("Tick 08-long-bright")
  tab.click("Delete 1 test")
  expect tab.is_visible("Delete 1 test, and leave a mistake uncaught?")
  expect tab.is_visible(warning) and tab.is_visible("Keep it")
  tab.click("Delete anyway")
  expect tab.is_visible("Deleted 1 test.") and scores(tab) == "100 53 11 53 0 34 53–100"
}

test "a yes for a row's test is refused if another tab has deleted it meanwhile" {
  (tab, other) = (open_screen("Tests"), open_screen("Tests"))
  for each_tab in [tab, other] { each_tab.click("Delete 08-long-bright") }
  other.click("Delete anyway")
  tab.click("Delete anyway")
  expect tab.is_visible("That has been deleted, perhaps in another tab.")
  expect tab.count(css(".test-name")) == 11 and tab.is_disabled("Undo last change")
}

test "a yes for the ticked tests isn't refused if another tab has deleted them all meanwhile" {
  (tab, other) = (open_screen("Tests"), open_screen("Tests"))
  tab.click("Tick 08-long-bright")
  tab.click("Delete 1 test")
  other.click("Delete 08-long-bright")
  other.click("Delete anyway")
  tab.click("Delete anyway")
  expect tab.is_visible("Deleted 0 tests.") and not tab.is_visible("Undo")
}

test "a last TLE that counts as missing is asked about, but its row and its form don't single it out" {
  tab = open_tab("/")
  for limit in ["1 s", "2 s"] { set_limit(tab, limit) }
  go_to(tab, "Tests")
  tab.type("Search", "11-large-wide")
  expect tab.texts(css(".catches small")) == ["2 results missing"]
  tab.click("Edit 11-large-wide")
  tab.type("Input", "gen wide 200000 200000 --seed 2")
  expect tab.texts(css("dialog .alert"))
    == ["The input has changed, so saving clears its 6 results."]
  tab.click("Cancel")
  tab.click("Delete 11-large-wide")
  expect tab.is_visible(
    "The TLE on 11-large-wide counts as missing at this limit, but may be the only catch of Plain loop in group 4."
  )
}
