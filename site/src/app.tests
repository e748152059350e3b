import test_tabs { css, open_tab }
import ./steps { add_test, go_to }

with test_tabs

test "a first visit shows the sample's scores beside what each deserves" {
  tab = open_tab("/")
  expect tab.texts(css(".score")) == ["100", "53", "11", "34", "0", "34", "53–100"]
  expect tab.texts(css(".deserved")) == ["100", "53", "11", "11", "0", "34", "53"]
  expect tab.texts(css(".tile"))[12..16] == ["11", "23 undeserved", "0", "0"]
  expect tab.texts(css(".finding strong")) == [
    "32-bit sums slips through group 2, for 23 points",
    "Slow input is undecided in group 4",
    "8 tests add nothing",
  ]
}

test "Undo and Redo step through the changes, and a toast's Undo goes at the next change" {
  tab = open_tab("/")
  expect tab.is_disabled("Undo last change")
  go_to(tab, "Tests")
  tab.click("Delete 01-sample")
  expect tab.is_visible("Undo")
  add_test(tab, "13", "1", "1")
  expect not tab.is_visible("Undo")
  tab.press("ctrl+z")
  expect tab.count(css(".test-name")) == 11
  tab.click("Undo last change")
  expect tab.is_visible("01-sample") and tab.is_disabled("Undo last change")
  tab.click("Redo")
  expect not tab.is_visible("01-sample")
}

test "the sample is called one until something has been saved" {
  tab = open_tab("/")
  tab.click("Start your own problem")
  tab.type("Name", "Rice Cakes")
  tab.click("Save problem")
  expect tab.texts(css(".problem-head p")) == ["0 tests · 0 groups · 0 solutions · 0 points"]
}

test "every screen fits a phone" {
  tab = open_tab("/")
  tab.resize(360, 740)
  for screen in ["Scores", "Results", "Tests", "Groups", "Smaller set"] {
    go_to(tab, screen)
    expect not tab.overflows_horizontally(css("html"))
  }
}
