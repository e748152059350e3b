// What the page makes of tests that may join a group, once their sizes are filled in.
import test_tabs { BrowserTab, css, open_tab }
import ./steps { edit_test, go_to, limit_max_a, scores, select_result }

with test_tabs

fn open_limited() -> BrowserTab {
  tab = open_tab("/")
  limit_max_a(tab)
  tab
}

test "a failure on a test that may join a group leaves it undecided, and asks for the size" {
  tab = open_limited()
  expect scores(tab) == "100 53 11 34 0–11 34 53–100"
  expect tab.texts(css(".tile"))[16..20] == ["Undecided", "0", "0", "0"]
  tab.click("Show 2 more")
  expect tab.texts(css(".finding strong")).filter(it => it.contains("Off by one"))
    == ["Off by one is undecided in group 1"]
  expect tab.texts(css(".finding p"))[1] == "Fill in the max A of 02-one-lantern."
  tab.click(css(".finding:nth-child(2) button"))
  expect tab.is_visible("Edit 02-one-lantern")
}

test "the smaller set keeps the tests that may join a group, and gives the same scores" {
  tab = open_limited()
  go_to(tab, "Smaller set")
  expect tab.texts(css(".kept strong")).map(name => name[..2]).join(" ") == "01 02 03 04 06 08 11"
  tab.click("Delete 5 tests")
  expect scores(tab) == "100 53 11 34 0–11 34 53–100"
}

test "filling in the size decides the group, one way or the other" {
  (size, score, slips) = each(("7", "0", false), ("101", "11", true))
  tab = open_limited()
  edit_test(tab, "02-one-lantern", "max A =", size)
  expect scores(tab) == "100 53 11 34 {score} 34 53–100"
  expect tab.is_visible("Off by one slips through group 1, for 11 points") == slips
}

test "a missing result on a test that may join a group leaves it undecided too" {
  tab = open_limited()
  go_to(tab, "Results")
  select_result(tab, "03-small-random", "Prefix sums")
  tab.press("delete")
  expect scores(tab) == "19–100 53 11 34 0–11 34 53–100"
  expect tab.texts(css(".finding strong"))[1] == "Prefix sums is undecided in groups 1, 2 and 4"
  expect tab.texts(css(".finding p"))[1]
    == "Run it on 03-small-random. Fill in the max A of 03-small-random."
}

test "deleting a test that may be a group's only one to catch a mistake is asked about first" {
  tab = open_limited()
  tab.click("Delete 02-one-lantern")
  expect tab.is_visible(
    "02-one-lantern may be the only test to catch Off by one in group 1, once its sizes are filled in."
  )
  if each(true, false) { tab.click("Keep it") } else { tab.press("escape") }
  expect tab.is_visible("02-one-lantern") and not tab.is_visible("Keep it")

  tab.click("Delete 03-small-random")
  expect tab.is_visible("Deleted 03-small-random.") and not tab.is_visible("Keep it")
  tab.click("Delete 02-one-lantern")
  tab.click("Delete anyway")
  expect scores(tab) == "100 53 11 34 11 34 53–100"
}

test "the list, the form and the warning tell a catch that a test makes from one that it may" {
  tab = open_limited()
  go_to(tab, "Results")
  select_result(tab, "02-one-lantern", "Prefix sums")
  tab.press("w")
  go_to(tab, "Tests")
  (certain, possible) =
    ("Prefix sums in groups 2, 3 and 4", "Prefix sums in group 1; Off by one in group 1")
  expect tab.texts(css(".sole"))[..2]
    == ["Only test to catch {certain}", "May be the only test to catch {possible}"]
  tab.click("Edit 02-one-lantern")
  tab.type("N =", "2")
  expect tab.texts(css("dialog .alert")) == [
    "The input has changed, so saving clears its 7 results. It's the only test that catches {certain}. It may be the only test to catch {possible}.",
  ]
  tab.click("Cancel")
  tab.click("Delete 02-one-lantern")
  expect tab.is_visible(
    "No test but 02-one-lantern catches {certain}. 02-one-lantern may be the only test to catch {possible}, once its sizes are filled in."
  )
}
