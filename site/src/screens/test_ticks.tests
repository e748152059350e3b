// Ticking tests, and which of them the button deletes. What it asks first is in deleting.tests.
import test_tabs { BrowserTab, css, open_tab, role }
import ../rules/helpers { race }
import ../steps {
  choose, edit_test, go_to, numbers, open_problem, open_screen, range, sample_scores, scores,
  stored_text, test_names, tick, ticked,
}

with test_tabs

const tick_all = "Tick all that match"

// How many ticked tests are hidden, if any are, and then the button.
fn bar(tab: BrowserTab) -> List<Text> {
  tab.texts(css(".tick-bar > *")).filter(text => not text.is_empty())
}

test "a tick stays with its test through searching, sorting and renaming" {
  tab = open_screen("Tests")
  tick(tab, ["01-sample", "05-mid-random", "06-mid-wide", "06-mid-wide"])
  tab.type("Search", "random")
  expect ticked(tab) == ["05-mid-random"]
  tab.type("Search", "")
  tab.click("Test")
  edit_test(tab, "01-sample", "Name", "last")
  expect ticked(tab) == ["05-mid-random", "last"]
}

test "the heading's box follows the tests that match, and is off when none does" {
  tab = open_screen("Tests")
  tab.type("Search", "mid")
  tick(tab, ["05-mid-random"])
  expect not tab.is_checked(tick_all)
  tab.click(tick_all)
  expect tab.is_checked(tick_all) and ticked(tab) == ["05-mid-random", "06-mid-wide"]
  tab.type("Search", "nothing")
  expect tab.is_disabled(tick_all) and not tab.is_checked(tick_all)
  tab.type("Search", "")
  expect not tab.is_checked(tick_all) and ticked(tab) == ["05-mid-random", "06-mid-wide"]
}

test "a test that's deleted in any tab loses its tick, even if that's undone" {
  (tab, other) = (open_screen("Tests"), open_screen("Tests"))
  tick(tab, ["01-sample", "03-small-random"])
  deleter = if each(true, false) { tab } else { other }
  deleter.click("Delete 03-small-random")
  deleter.click("Undo last change")
  expect test_names(tab).size == 12 and ticked(tab) == ["01-sample"]
}

test "leaving the screen, changing problem or reloading clears the ticks" {
  tab = open_screen("Tests")
  choose(tab, "Add the sample problem")
  tick(tab, ["01-sample"])
  expect ticked(tab) == ["01-sample"]
  match each(0..3) {
    0 => go_to(tab, "Scores")
    1 => choose(tab, "Lantern Festival")
    else => tab.reload()
  }

  go_to(tab, "Tests")
  expect test_names(tab).size == 12 and ticked(tab).is_empty()
}

test "the ticked tests go as one change, pinned or not, and one Undo puts them back as they were" {
  tab = open_screen("Tests")
  expect bar(tab).is_empty()
  go_to(tab, "Smaller set")
  tab.click("Pin 01-sample")
  saved = stored_text(tab)
  go_to(tab, "Tests")
  tick(tab, ["01-sample", "10-large-narrow"])
  tab.click("Delete 2 tests")
  expect tab.is_visible("Deleted 2 tests.") and bar(tab).is_empty()
  expect numbers(test_names(tab)) == "02 03 04 05 06 07 08 09 11 12"
  expect scores(open_tab("/")) == sample_scores
  tab.click("Undo")
  expect test_names(tab).size == 12 and ticked(tab).is_empty() and bar(tab).is_empty()
  expect stored_text(tab) == saved
}

test "the tests that a search finds can be deleted together, and stay so after a reload" {
  tab = open_screen("Tests")
  tab.type("Search", "random")
  tab.click(tick_all)
  expect numbers(ticked(tab)) == "03 05 07 09"
  tab.click("Delete 4 tests")
  tab.type("Search", "")
  for _ in 0..2 {
    go_to(tab, "Tests")
    expect numbers(test_names(tab)) == "01 02 04 06 08 10 11 12" and scores(tab) == sample_scores
    tab.reload()
  }
}

test "a ticked test that the search hides still counts, and the heading's box leaves it alone" {
  tab = open_screen("Tests")
  tick(tab, ["01-sample"])
  tab.type("Search", "random")
  expect bar(tab) == ["1 ticked test is hidden by the search.", "Delete 1 test"]
  tab.click(tick_all)
  expect bar(tab) == ["1 ticked test is hidden by the search.", "Delete 5 tests"]
  tab.click(tick_all)
  expect bar(tab) == ["1 ticked test is hidden by the search.", "Delete 1 test"]
  tab.type("Search", "")
  for _ in 0..2 { tab.click("Test") }
  expect test_names(tab).last() == "01-sample" and ticked(tab) == ["01-sample"]
  expect bar(tab) == ["Delete 1 test"]
  for screen in ["Scores", "Tests"] { go_to(tab, screen) }
  expect ticked(tab).is_empty() and bar(tab).is_empty()
}

test "hidden tests are deleted with the rest" {
  tab = open_screen("Tests")
  tick(tab, ["01-sample", "03-small-random", "04-small-bright"])
  tab.type("Search", "random")
  expect bar(tab) == ["2 ticked tests are hidden by the search.", "Delete 3 tests"]
  tab.click("Delete 3 tests")
  tab.type("Search", "")
  expect numbers(test_names(tab)) == "02 05 06 07 08 09 10 11 12"
}

test "the heading's box ticks every page, and a test on another page isn't called hidden" {
  set_time_limit(120s)
  tab = open_tab("/")
  choose(tab, "New problem…")
  tab.type("Name", "Many")
  tab.click("Save problem")
  go_to(tab, "Tests")
  for (prefix, count) in [("old", 60), ("new", 3)] {
    tab.click("Paste tests")
    tab.type("One test to a line", List.filled_by(count, i => "{prefix}-{i + 1} 1").join("\n"))
    tab.click("Add {count} tests")
  }

  tab.type("Search", "old")
  tab.click(tick_all)
  tab.click("Page 3")
  expect ticked(tab).size == 10 and bar(tab) == ["Delete 60 tests"]
  tab.click("Delete 60 tests")
  tab.type("Search", "")
  expect test_names(tab) == ["new-1", "new-2", "new-3"]
  tab.click("Undo")
  expect tab.texts(css(".problem-head p"))[0].starts_with("63 tests")
}

test "the button follows what another tab deletes and renames" {
  (tab, other) = (open_screen("Tests"), open_screen("Tests"))
  tick(tab, ["01-sample", "03-small-random"])
  other.click("Delete 03-small-random")
  edit_test(other, "01-sample", "Name", "first")
  expect ticked(tab) == ["first"] and bar(tab) == ["Delete 1 test"]
  tab.click("Delete 1 test")
  expect numbers(test_names(tab)) == "02 04 05 06 07 08 09 10 11 12"
    and test_names(other) == test_names(tab)
}

test "the range follows the tests that go, and their times come back with them" {
  tab = open_problem(race())
  go_to(tab, "Tests")
  tick(tab, ["a", "c"])
  tab.click("Delete 2 tests")
  expect scores(tab) == "100 30" and range(tab)[0] == "Limits from 310 ms to 1,799 ms work"
  tab.click("Undo")
  expect range(tab)[0] == "Limits from 400 ms to 1,799 ms work"
}

test "tests can be ticked, deleted and brought back by keyboard" {
  tab = open_screen("Tests")
  tab.type("Search", "random")
  for _ in 0..4 { tab.press("tab") }
  expect tab.is_focused(tick_all)
  tab.press("space")
  for _ in 0..4 { tab.press("tab") }
  expect tab.is_focused("Tick 03-small-random")
  tab.press("space")
  for _ in 0..6 { tab.press("shift+tab") }
  expect tab.is_focused("Delete 3 tests")
  tab.press("enter")
  expect test_names(tab) == ["03-small-random"] and tab.is_focused(css("[role=tabpanel]"))
  tab.press("ctrl+z")
  expect numbers(test_names(tab)) == "03 05 07 09"
}

test "on a phone, the boxes and the button are in reach, and no toast covers the button" {
  set_time_limit(120s)
  tab = open_screen("Tests")
  tab.resize(360, 740)
  tab.click("Delete 04-small-bright")
  tick(tab, ["12-large-bright"])
  tab.type("Search", "random")
  tab.click(css("thead .tick input"))
  expect bar(tab) == ["1 ticked test is hidden by the search.", "Delete 5 tests"]
  box = tab.bounding_box(css(".tick-bar"))
  expect 0.0 <= box.x and box.x + box.width <= 360.0 and box.y + box.height <= 740.0
  expect not box.overlaps(tab.bounding_box(css(".toast")))
  expect not tab.overflows_horizontally(css("html"))
    and not tab.overflows_horizontally(css(".tests"))

  // The toast's Undo takes the button's place.
  tab.double_click("Delete 5 tests")
  tab.type("Search", "")
  expect numbers(test_names(tab)) == "01 02 06 08 10 11" and bar(tab).is_empty()
}

test "on a tablet, the boxes don't push a row's own buttons out of sight" {
  tab = open_screen("Tests")
  tab.resize(768, 1024)
  expect not tab.overflows_horizontally(css(".tests"))
}
