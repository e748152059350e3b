import test_tabs { css, open_tab }
import ../steps { go_to, open_screen, sample_scores, scores }

with test_tabs

test "each group shows its points, its tests and how far they reach" {
  tab = open_screen("Groups")
  expect tab.texts(css(".group-facts strong"))
    == ["11 points", "23 points", "19 points", "47 points"]
  expect tab.texts(css(".group-facts small")) == ["4 tests", "6 tests", "3 tests", "12 tests"]
  expect tab.texts(css(".limit"))[4..6] == ["N ≤ 200,000", "Q ≤ 1"]

  // The ruler ends at 200,000, and log 100 / log 200,000 is 0.377.
  expect tab.attribute(css("[data-hue='1'] .ruler:nth-child(2) .allowed"), "style")
    == "width: 37.7%;"
  expect tab.count(css("[data-hue='1'] .ruler:nth-child(2) .dot")) == 4
  expect tab.attribute(css("[data-hue='1'] [data-tip='N = 60: 03-small-random']"), "style")
    == "left: 33.5%;"
}

test "tightening a limit moves tests out of the group, and the scores follow" {
  tab = open_screen("Groups")
  tab.click("Edit group 3")
  tab.type("N ≤", "199999")
  expect tab.is_visible("It holds 2 of 12 tests.")
  tab.click("Save group")
  expect tab.texts(css(".largest.warning")) == ["tested to 150,000"]
  expect scores(tab) == "100 53 11 53 0 34 53–100"
}

test "a group needs points, and a blank limit is no limit" {
  tab = open_screen("Groups")
  tab.click("Add group")
  for points in ["", "0", "ten"] {
    tab.type("Points", points)
    tab.click("Save group")
    expect tab.is_visible("The points have to be a whole number from 1 to 10,000.")
  }

  tab.type("Points", "5")
  tab.type("Q ≤", "a few")
  tab.click("Save group")
  expect tab.has_text(css("dialog"), "Q has to be a whole number")
  tab.type("Q ≤", "2")
  tab.click("Save group")
  expect tab.texts(css(".limit"))[8..] == ["Any N", "Q ≤ 2"]
  expect scores(tab) == "105 58 11 34 0 34 58–105"
  expect tab.texts(css(".deserved")) == ["105", "53", "11", "11", "0", "34", "53"]
}

test "a deleted group comes back with the solutions that deserved it" {
  tab = open_screen("Groups")
  tab.click("Delete group 2")
  expect tab.is_visible("Deleted group 2. Its tests are still there.")
  expect scores(tab) == "77 30 11 11 0 11 30–77"
  tab.click("Undo")
  expect scores(tab) == sample_scores and tab.texts(css(".deserved"))[1] == "53"
}

test "groups are renumbered when they're put in another order" {
  tab = open_screen("Groups")
  tab.focus(css(".groups > li:first-child button:not(.ghost)"))
  for key in ["space", "down", "space"] { tab.press(key) }
  expect tab.texts(css(".group-facts strong"))[..2] == ["23 points", "11 points"]
  go_to(tab, "Scores")
  expect tab.is_visible("32-bit sums slips through group 1, for 23 points")
}

test "a group's form doesn't bring back a limit on a size that another tab has removed" {
  (tab, other) = (open_screen("Groups"), open_tab("/"))
  tab.click("Edit group 3")
  other.click("Edit name and sizes")
  other.click("Remove size 2")
  other.click("Save problem")
  expect tab.is_visible("It holds 12 of 12 tests.")
  tab.click("Save group")
  expect tab.texts(css(".group-facts small"))[2] == "12 tests"
}

test "the most points that the form offers can be typed as it writes them" {
  tab = open_screen("Groups")
  tab.click("Edit group 1")
  tab.type("Points", "10,000")
  tab.click("Save group")
  expect tab.count(css("dialog")) == 0
  expect tab.texts(css(".group-facts strong"))[0] == "10,000 points"
}
