import test_tabs { css }
import ../steps { add_test, open_screen, sample_scores, scores, test_names }

with test_tabs

test "each test is listed with its sizes, its groups and what it catches" {
  tab = open_screen("Tests")
  expect tab.texts(css(".sizes"))[7] == "N = 200,000, Q = 1"
  expect tab.texts(css(".group-chips")).map(it => it.replace(" ", ""))
    == ["124", "1234", "124", "124", "24", "24", "34", "34", "4", "4", "4", "4"]
  expect tab.texts(css(".catches > span"))[..5]
    == ["Nothing", "Off by one", "Nothing", "Nothing", "All pairs and Off by one"]
  expect tab.texts(css(".sole")) == [
    "Only test to catch Off by one in group 1",
    "Only test to catch 32-bit sums in group 3",
    "Only test to catch Plain loop in group 4",
  ]
}

test "a new test leaves undecided the groups that it goes in, and is saved" {
  tab = open_screen("Tests")
  add_test(tab, "13-mid-bright", "5e3", "5,000")
  expect scores(tab) == "30–100 30–53 11 11–34 0 11–34 30–100"
  tab.reload()
  expect scores(tab) == "30–100 30–53 11 11–34 0 11–34 30–100"
}

test "a test needs a name of its own and whole sizes, and Cancel saves nothing" {
  tab = open_screen("Tests")
  add_test(tab, "01-Sample", "5", "")
  expect tab.is_visible("Q has to be a whole number, such as 200000, 2e5 or 2*10^5.")
  tab.type("Q =", "1")
  tab.click("Save test")
  expect tab.is_visible("The name “01-Sample” is already taken.")
  tab.click("Cancel")
  expect scores(tab) == sample_scores
}

test "editing a test's input clears its results, and the form says so first" {
  (field, typed) = each(("Input", "gen bright 200000 1 --seed 2"), ("N =", "199,999"))
  tab = open_screen("Tests")
  tab.click("Edit 08-long-bright")
  tab.type(field, typed)
  expect tab.texts(css("dialog .alert")) == [
    "The input has changed, so saving clears its 7 results. It's the only test that catches 32-bit sums in group 3.",
  ]
  tab.click("Save test")
  expect scores(tab) == "34–100 34–53 11 34–53 0 34 34–100"
}

test "renaming a test, or writing its size another way, keeps its results" {
  tab = open_screen("Tests")
  tab.click("Edit 08-long-bright")
  tab.type("Name", "08-overflow")
  tab.type("N =", "2*10^5")
  expect tab.count(css("dialog .alert")) == 0
  tab.click("Save test")
  expect tab.is_visible("08-overflow") and scores(tab) == sample_scores
}

test "a pasted list adds all of its tests or none" {
  tab = open_screen("Tests")
  tab.click("Paste tests")
  tab.type("One test to a line", "13 100 1\n14 many 1")
  tab.click("Add 2 tests")
  expect tab.is_visible("Line 2: N has to be a whole number.")
  expect tab.count(css(".sizes")) == 12
  tab.type("One test to a line", "13 100 1\n14 200001 1")
  tab.click("Add 2 tests")
  expect tab.texts(css(".group-chips"))[12..].map(it => it.replace(" ", "")) == ["1234", "Nogroup"]
}

test "a spreadsheet's row is one test, even if its input has two lines" {
  tab = open_screen("Tests")
  tab.click("Paste tests")
  unclosed = "13-hand\t4\t1\t\"4 1\n9 8 7 6"
  tab.type("One test to a line", unclosed)
  tab.click("Add 1 test")
  expect tab.is_visible("Line 1: A quote opens a cell, but none closes it.")
  expect tab.count(css(".sizes")) == 12
  rows = ["{unclosed}\"", `14-quoted→4→1→"gen ""a b"" 5"`, `15-path→4→1→"./my gen" 5`]
  tab.type("One test to a line", rows.join("\n").replace("→", "\t"))
  tab.click("Add 3 tests")
  expect test_names(tab)[12..] == ["13-hand", "14-quoted", "15-path"]
  expect tab.texts(css(".test-name small"))[13..] == [`gen "a b" 5`, `"./my gen" 5`]
  tab.click("Edit 13-hand")
  expect tab.value("Input") == "4 1\n9 8 7 6"
}

test "a pasted size with a space in its thousands is refused, and isn't taken for two" {
  tab = open_screen("Tests")
  tab.click("Paste tests")
  tab.type("One test to a line", "13-big 200 000 200 000 gen big")
  tab.click("Add 1 test")
  expect tab.count(css(".sizes")) == 12
  expect tab.is_visible(
    "Line 1: Q is “000”, which looks like the end of a larger number. Write a size with no spaces or leading zeros, as in 200,000 or 200000."
  )
  tab.type("One test to a line", "13-big 200,000 200,000 gen big\n14-none 200 0")
  tab.click("Add 2 tests")
  expect tab.texts(css(".sizes"))[12..] == ["N = 200,000, Q = 200,000", "N = 200, Q = 0"]
  expect tab.texts(css(".group-chips"))[12..].map(it => it.replace(" ", "")) == ["4", "234"]
}

test "the tests can be searched by their input, and sorted by size" {
  tab = open_screen("Tests")
  tab.type("Search", "gen random")
  tab.click("Sizes")
  expect test_names(tab)
    == ["03-small-random", "05-mid-random", "09-large-random", "07-long-random"]
}

test "a row shows only the start of a long input, and that's all that the search sees" {
  input = "gen {"x".repeat(200)} --seed 77"
  tab = open_screen("Tests")
  tab.click("Paste tests")
  tab.type("One test to a line", "13-long 5 2 {input}")
  tab.click("Add 1 test")
  tab.type("Search", "gen xxx")
  expect test_names(tab) == ["13-long"] and tab.texts(css(".test-name small")) == [input[..200]]
  tab.click("Edit 13-long")
  expect tab.value("Input") == input and input.size == 214
  tab.click("Cancel")
  tab.type("Search", "seed")
  expect test_names(tab).is_empty()
}

test "the form shows a test's groups as its sizes are typed" {
  tab = open_screen("Tests")
  tab.click("Edit 08-long-bright")
  tab.type("N =", "5000")
  expect tab.texts(css("dialog .group-chip")) == ["2", "3", "4"]
}

test "a form for a test that another tab has undone isn't saved over the next test" {
  (tab, other) = (open_screen("Tests"), open_screen("Tests"))
  add_test(other, "13", "1", "1")
  tab.click("Edit 13")
  other.click("Undo last change")
  add_test(other, "14", "2", "2")
  tab.click("Save test")
  expect tab.is_visible("That has been deleted, perhaps in another tab.")
  expect test_names(other)[12..] == ["14"]
}
