// What's kept when a save fails, or when another tab saves too.
import test_tabs { BrowserTab, css, open_tab }
import ./steps { add_test, go_to }

with test_tabs

fn open_tests() -> BrowserTab {
  tab = open_tab("/")
  go_to(tab, "Tests")
  tab
}

// The tests that a later visit finds, after the sample's twelve.
fn saved_tests() -> List<Text> { open_tests().texts(css(".test-name strong"))[12..] }

test "undoing a change that couldn't be saved doesn't erase what another tab has saved since" {
  (tab, other) = (open_tests(), open_tests())
  tab.set_storage_full(true)
  add_test(tab, "mine", "1", "1")
  tab.set_storage_full(false)
  add_test(other, "theirs", "1", "1")
  tab.click("Undo last change")
  expect saved_tests() == ["theirs"]
}
