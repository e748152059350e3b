// What becomes of a saved bank that can't be read.
import test_tabs { BrowserTab, css, open_tab }
import ./steps { go_to }

with test_tabs

fn open_with(saved: Str) -> BrowserTab {
  tab = open_tab("/")
  tab.store(:unsent, "bank", saved)
  tab.reload()
  go_to(tab, "Tests")
  tab
}

fn reload(tab: BrowserTab) {
  tab.reload()
  go_to(tab, "Tests")
}

test "an unreadable bank is offered as a file, through changes and reloads, until it's discarded" {
  tab = open_with("[oops")
  tab.click("Delete 01-sample")
  reload(tab)
  expect tab.count(css(".test-name")) == 11
  expect tab.has_text(css("main > .alert"), "couldn't be read")
  tab.click("Save the text to a file")
  expect tab.downloads().map(file => file.text()) == ["[oops"]

  tab.click("Discard the text")
  tab.click("Keep it")
  expect tab.is_visible(css("main > .alert"))
  tab.click("Discard the text")
  tab.click("Discard")
  expect not tab.is_visible(css("main > .alert"))
  reload(tab)
  expect not tab.is_visible(css("main > .alert")) and tab.count(css(".test-name")) == 11
}
