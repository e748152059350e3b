// Ticking tests, and deleting them together.
import test_tabs { BrowserTab, css, open_tab }
import ../steps { choose, go_to }

with test_tabs

const tick_all = "Tick all that match"

fn open_tests() -> BrowserTab {
  tab = open_tab("/")
  go_to(tab, "Tests")
  tab
}

fn tick(tab: BrowserTab, names: [Str]) {
  for name in names { tab.click("Tick {name}") }
}

fn names(tab: BrowserTab) -> List<Text> { tab.texts(css(".test-name strong")) }

fn ticked(tab: BrowserTab) -> List<Text> {
  names(tab).filter(name => tab.is_checked("Tick {name}"))
}

fn rename(tab: BrowserTab, test: Str, name: Str) {
  tab.click("Edit {test}")
  tab.type("Name", name)
  tab.click("Save test")
}

test "a tick stays with its test through searching, sorting and renaming" {
  tab = open_tests()
  tick(tab, ["01-sample", "05-mid-random", "06-mid-wide", "06-mid-wide"])
  tab.type("Search", "random")
  expect ticked(tab) == ["05-mid-random"]
  tab.type("Search", "")
  tab.click("Test")
  rename(tab, "01-sample", "last")
  expect ticked(tab) == ["05-mid-random", "last"]
}

test "the heading's box follows the tests that match, and is off when none does" {
  tab = open_tests()
  tab.type("Search", "mid")
  tick(tab, ["05-mid-random"])
  expect not tab.is_checked(tick_all)
  tab.click(tick_all)
  expect tab.is_checked(tick_all) and ticked(tab) == ["05-mid-random", "06-mid-wide"]
  tab.type("Search", "nothing")
  expect tab.is_disabled(tick_all) and not tab.is_checked(tick_all)
  tab.type("Search", "")
  expect not tab.is_checked(tick_all) and ticked(tab) == ["05-mid-random", "06-mid-wide"]
}

test "a test that's deleted in any tab loses its tick, even if that's undone" {
  (tab, other) = (open_tests(), open_tests())
  tick(tab, ["01-sample", "03-small-random"])
  deleter = if each(true, false) { tab } else { other }
  deleter.click("Delete 03-small-random")
  deleter.click("Undo last change")
  expect names(tab).size == 12 and ticked(tab) == ["01-sample"]
}

test "leaving the screen, changing problem or reloading clears the ticks" {
  tab = open_tests()
  choose(tab, "Add the sample problem")
  tick(tab, ["01-sample"])
  expect ticked(tab) == ["01-sample"]
  match each(0..3) {
    0 => go_to(tab, "Scores")
    1 => choose(tab, "Lantern Festival")
    else => tab.reload()
  }

  go_to(tab, "Tests")
  expect names(tab).size == 12 and ticked(tab).is_empty()
}
