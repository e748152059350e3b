// Ticking tests, and deleting them together.
import json
import test_tabs { BrowserTab, css, open_tab, role }
import ../rules/bank { first_bank }
import ../rules/ids { ProblemId }
import ../rules/sample { sample_problem }
import ../rules/helpers { race }
import ../rules/test_case { Input }
import ../steps {
  choose, edit_test, go_to, open_problem, open_screen, range, sample_scores, scores, store_bank,
  stored_text,
}

with test_tabs

const tick_all = "Tick all that match"

fn tick(tab: BrowserTab, names: [Str]) {
  for name in names { tab.click("Tick {name}") }
}

fn names(tab: BrowserTab) -> List<Text> { tab.texts(css(".test-name strong")) }

fn ticked(tab: BrowserTab) -> List<Text> {
  names(tab).filter(name => tab.is_checked("Tick {name}"))
}

fn numbers(listed: [Text]) -> Text { listed.map(name => name[..2]).join(" ") }

// How many ticked tests are hidden, if any are, and then the button.
fn bar(tab: BrowserTab) -> List<Text> {
  tab.texts(css(".tick-bar > *")).filter(text => not text.is_empty())
}

test "a tick stays with its test through searching, sorting and renaming" {
  tab = open_screen("Tests")
  tick(tab, ["01-sample", "05-mid-random", "06-mid-wide", "06-mid-wide"])
  tab.type("Search", "random")
  expect ticked(tab) == ["05-mid-random"]
  tab.type("Search", "")
  tab.click("Test")
  edit_test(tab, "01-sample", "Name", "last")
  expect ticked(tab) == ["05-mid-random", "last"]
}

test "the heading's box follows the tests that match, and is off when none does" {
  tab = open_screen("Tests")
  tab.type("Search", "mid")
  tick(tab, ["05-mid-random"])
  expect not tab.is_checked(tick_all)
  tab.click(tick_all)
  expect tab.is_checked(tick_all) and ticked(tab) == ["05-mid-random", "06-mid-wide"]
  tab.type("Search", "nothing")
  expect tab.is_disabled(tick_all) and not tab.is_checked(tick_all)
  tab.type("Search", "")
  expect not tab.is_checked(tick_all) and ticked(tab) == ["05-mid-random", "06-mid-wide"]
}

test "a test that's deleted in any tab loses its tick, even if that's undone" {
  (tab, other) = (open_screen("Tests"), open_screen("Tests"))
  tick(tab, ["01-sample", "03-small-random"])
  deleter = if each(true, false) { tab } else { other }
  deleter.click("Delete 03-small-random")
  deleter.click("Undo last change")
  expect names(tab).size == 12 and ticked(tab) == ["01-sample"]
}

test "leaving the screen, changing problem or reloading clears the ticks" {
  tab = open_screen("Tests")
  choose(tab, "Add the sample problem")
  tick(tab, ["01-sample"])
  expect ticked(tab) == ["01-sample"]
  match each(0..3) {
    0 => go_to(tab, "Scores")
    1 => choose(tab, "Lantern Festival")
    else => tab.reload()
  }

  go_to(tab, "Tests")
  expect names(tab).size == 12 and ticked(tab).is_empty()
}

test "the ticked tests go as one change, pinned or not, and one Undo puts them back as they were" {
  tab = open_screen("Tests")
  expect bar(tab).is_empty()
  go_to(tab, "Smaller set")
  tab.click("Pin 01-sample")
  saved = stored_text(tab)
  go_to(tab, "Tests")
  tick(tab, ["01-sample", "10-large-narrow"])
  tab.click("Delete 2 tests")
  expect tab.is_visible("Deleted 2 tests.") and bar(tab).is_empty()
  expect numbers(names(tab)) == "02 03 04 05 06 07 08 09 11 12"
  expect scores(open_tab("/")) == sample_scores
  tab.click("Undo")
  expect names(tab).size == 12 and ticked(tab).is_empty() and bar(tab).is_empty()
  expect stored_text(tab) == saved
}

test "the tests that a search finds can be deleted together, and stay so after a reload" {
  tab = open_screen("Tests")
  tab.type("Search", "random")
  tab.click(tick_all)
  expect numbers(ticked(tab)) == "03 05 07 09"
  tab.click("Delete 4 tests")
  tab.type("Search", "")
  for _ in 0..2 {
    go_to(tab, "Tests")
    expect numbers(names(tab)) == "01 02 04 06 08 10 11 12" and scores(tab) == sample_scores
    tab.reload()
  }
}

test "a ticked test that the search hides still counts, and the heading's box leaves it alone" {
  tab = open_screen("Tests")
  tick(tab, ["01-sample"])
  tab.type("Search", "random")
  expect bar(tab) == ["1 ticked test is hidden by the search.", "Delete 1 test"]
  tab.click(tick_all)
  expect bar(tab) == ["1 ticked test is hidden by the search.", "Delete 5 tests"]
  tab.click(tick_all)
  expect bar(tab) == ["1 ticked test is hidden by the search.", "Delete 1 test"]
  tab.type("Search", "")
  for _ in 0..2 { tab.click("Test") }
  expect names(tab).last() == "01-sample" and ticked(tab) == ["01-sample"]
  expect bar(tab) == ["Delete 1 test"]
  for screen in ["Scores", "Tests"] { go_to(tab, screen) }
  expect ticked(tab).is_empty() and bar(tab).is_empty()
}

test "hidden tests are deleted with the rest" {
  tab = open_screen("Tests")
  tick(tab, ["01-sample", "03-small-random", "04-small-bright"])
  tab.type("Search", "random")
  expect bar(tab) == ["2 ticked tests are hidden by the search.", "Delete 3 tests"]
  tab.click("Delete 3 tests")
  tab.type("Search", "")
  expect numbers(names(tab)) == "02 05 06 07 08 09 10 11 12"
}

test "the heading's box ticks every page, and a test on another page isn't called hidden" {
  set_time_limit(120s)
  tab = open_tab("/")
  choose(tab, "New problem…")
  tab.type("Name", "Many")
  tab.click("Save problem")
  go_to(tab, "Tests")
  for (prefix, count) in [("old", 60), ("new", 3)] {
    tab.click("Paste tests")
    tab.type("One test to a line", List.filled_by(count, i => "{prefix}-{i + 1} 1").join("\n"))
    tab.click("Add {count} tests")
  }

  tab.type("Search", "old")
  tab.click(tick_all)
  tab.click("Page 3")
  expect ticked(tab).size == 10 and bar(tab) == ["Delete 60 tests"]
  tab.click("Delete 60 tests")
  tab.type("Search", "")
  expect names(tab) == ["new-1", "new-2", "new-3"]
  tab.click("Undo")
  expect tab.texts(css(".problem-head p"))[0].starts_with("63 tests")
}

test "the button follows what another tab deletes and renames" {
  (tab, other) = (open_screen("Tests"), open_screen("Tests"))
  tick(tab, ["01-sample", "03-small-random"])
  other.click("Delete 03-small-random")
  edit_test(other, "01-sample", "Name", "first")
  expect ticked(tab) == ["first"] and bar(tab) == ["Delete 1 test"]
  tab.click("Delete 1 test")
  expect numbers(names(tab)) == "02 04 05 06 07 08 09 10 11 12" and names(other) == names(tab)
}

test "the range follows the tests that go, and their times come back with them" {
  tab = open_problem(race())
  go_to(tab, "Tests")
  tick(tab, ["a", "c"])
  tab.click("Delete 2 tests")
  expect scores(tab) == "100 30" and range(tab)[0] == "Limits from 310 ms to 1,799 ms work"
  tab.click("Undo")
  expect range(tab)[0] == "Limits from 400 ms to 1,799 ms work"
}

test "tests that are together the last to catch a mistake are asked about, and all stay or all go" {
  tab = open_screen("Tests")
  tick(tab, ["01-sample", "05-mid-random", "06-mid-wide"])
  tab.click("Delete 3 tests")
  expect tab.is_visible("No test but 05-mid-random and 06-mid-wide catches All pairs in group 2.")
  if each(true, false) { tab.click("Keep them") } else { tab.press("escape") }
  expect names(tab).size == 12 and numbers(ticked(tab)) == "01 05 06"
  tab.click("Delete 3 tests")
  tab.click("Delete anyway")
  expect names(tab).size == 9 and scores(tab) == "100 53 34 34 0 34 53–100"
  tab.click("Undo")
  expect scores(tab) == sample_scores
}

test "the question tells the catches that are certain from those that depend on a missing size" {
  var problem = sample_problem(ProblemId(1))
  for name in ["x", "y"] {
    problem.record(problem.add_test(name, Input {}), problem.solutions[5].id, :crashed)
  }

  tab = open_problem(problem)
  go_to(tab, "Tests")
  tick(tab, ["01-sample", "02-one-lantern", "x", "y"])
  tab.click("Delete 4 tests")
  expect tab.is_visible(
    "No test but 02-one-lantern catches Off by one in group 1. x and y may be the only tests to catch Short array in groups 1 and 2, once their sizes are filled in."
  )
}

test "a test that went unheard isn't counted, and one that came unheard stays" {
  tab = open_screen("Tests")
  tab.type("Search", "small")
  tab.click(tick_all)
  var bank = first_bank()
  edit theirs = bank.problems[0]
  theirs.remove_tests(:one(theirs.tests[2]), [])
  theirs.add_test("13-small", Input {})
  store_bank(tab, bank, is_heard: false)
  tab.click("Delete 2 tests")
  expect tab.is_visible("Deleted 1 test.") and names(tab) == ["13-small"]
  tab.click("Undo")
  expect names(tab) == ["04-small-bright", "13-small"]
}

test "none goes if another tab has made one the last to catch a mistake, unheard" {
  tab = open_screen("Tests")
  tick(tab, ["01-sample", "06-mid-wide"])
  var bank = first_bank()
  bank.problems[0].remove_tests(:one(bank.problems[0].tests[4]), [])
  store_bank(tab, bank, is_heard: false)
  tab.click("Delete 2 tests")
  expect tab.is_visible("The results have changed meanwhile, so no test was deleted.")
  expect stored_text(tab) == json.encode(bank) and numbers(ticked(tab)) == "01 06"
  tab.click("Delete 2 tests")
  expect tab.is_visible("No test but 06-mid-wide catches All pairs in group 2.")
}

test "a yes doesn't cover a loss that another tab causes while the question is open" {
  (tab, other) = (open_screen("Tests"), open_screen("Tests"))
  tick(tab, ["02-one-lantern", "06-mid-wide"])
  tab.click("Delete 2 tests")
  other.click("Delete 05-mid-random")
  tab.click("Delete anyway")
  expect tab.is_visible("The results have changed meanwhile, so no test was deleted.")
  expect names(other).size == 11 and numbers(ticked(tab)) == "02 06"
}

test "a test that loses its tick while the question is open isn't deleted" {
  (tab, other) = (open_screen("Tests"), open_screen("Tests"))
  tick(tab, ["01-sample", "02-one-lantern"])
  tab.click("Delete 2 tests")
  other.click("Delete 01-sample")
  other.click("Undo")
  tab.click("Delete anyway")
  expect tab.is_visible("Deleted 1 test.") and numbers(names(tab)[..2]) == "01 03"
}

test "tests can be ticked, deleted and brought back by keyboard" {
  tab = open_screen("Tests")
  tab.type("Search", "random")
  for _ in 0..4 { tab.press("tab") }
  expect tab.is_focused(tick_all)
  tab.press("space")
  for _ in 0..4 { tab.press("tab") }
  expect tab.is_focused("Tick 03-small-random")
  tab.press("space")
  for _ in 0..6 { tab.press("shift+tab") }
  expect tab.is_focused("Delete 3 tests")
  tab.press("enter")
  expect names(tab) == ["03-small-random"] and tab.is_focused(css("[role=tabpanel]"))
  tab.press("ctrl+z")
  expect numbers(names(tab)) == "03 05 07 09"
}

test "on a phone, the boxes and the button are in reach, and no toast covers the button" {
  set_time_limit(120s)
  tab = open_screen("Tests")
  tab.resize(360, 740)
  tab.click("Delete 04-small-bright")
  tick(tab, ["12-large-bright"])
  tab.type("Search", "random")
  tab.click(css("thead .tick input"))
  expect bar(tab) == ["1 ticked test is hidden by the search.", "Delete 5 tests"]
  box = tab.bounding_box(css(".tick-bar"))
  expect 0.0 <= box.x and box.x + box.width <= 360.0 and box.y + box.height <= 740.0
  expect not box.overlaps(tab.bounding_box(css(".toast")))
  expect not tab.overflows_horizontally(css("html"))
    and not tab.overflows_horizontally(css(".tests"))

  // The toast's Undo takes the button's place.
  tab.double_click("Delete 5 tests")
  tab.type("Search", "")
  expect numbers(names(tab)) == "01 02 06 08 10 11" and bar(tab).is_empty()
}

test "on a tablet, the boxes don't push a row's own buttons out of sight" {
  tab = open_screen("Tests")
  tab.resize(768, 1024)
  expect not tab.overflows_horizontally(css(".tests"))
}
