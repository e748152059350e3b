// What becomes of a saved bank that can't be read.
import json
import test_tabs { BrowserTab, becomes_true, css, open_tab }
import ./rules/bank { first_bank }
import ./steps { choose, go_to, open_screen, store_bank, store_text, stored_text }

with test_tabs

fn open_with(saved: Str) -> BrowserTab {
  tab = open_tab("/")
  store_text(tab, saved)
  tab.reload()
  go_to(tab, "Tests")
  tab
}

fn reload(tab: BrowserTab) {
  tab.reload()
  go_to(tab, "Tests")
}

test "an unreadable bank is offered as a file, through changes and reloads, until it's discarded" {
  tab = open_with("[oops")
  tab.click("Delete 01-sample")
  reload(tab)
  expect tab.count(css(".test-name")) == 11
  expect tab.has_text(css("main > .alert"), "couldn't be read")
  tab.click("Save the text to a file")
  expect tab.downloads().map(file => file.text()) == ["[oops"]

  tab.click("Discard the text")
  tab.click("Keep it")
  expect tab.is_visible(css("main > .alert"))
  tab.click("Discard the text")
  tab.click("Discard")
  expect not tab.is_visible(css("main > .alert"))
  reload(tab)
  expect not tab.is_visible(css("main > .alert")) and tab.count(css(".test-name")) == 11
}

// The text of each file that the page offers.
fn offered(tab: BrowserTab) -> List<Text> {
  (earlier, count) = (tab.downloads().size, tab.count(css(".unread")))
  for number in 1..=count {
    tab.click(css(".unread:nth-of-type({number}) button", text: "Save the text to a file"))
  }

  expect becomes_true(2s, () => tab.downloads().size == earlier + count)
  tab.downloads()[earlier..].map(file => file.text())
}

table Damaged | text: Str {
  cut_short   | `{"problems":[{"id":1,"name":"등불`
  empty       | ""
  spaced      | " [oops\r\n\t"
}

fn change(tab: BrowserTab) { choose(tab, "Add the sample problem") }

type Step = damage(Damaged, is_heard: Bool) | change | undo | reload | discard(is_sure: Bool)

test "each unreadable text is offered exactly, whatever happens, until she says to discard it" (
  first: Damaged,
  steps: [Step; 5],
) {
  tab = open_with(first.text)
  go_to(tab, "Groups")  // It's the quickest screen to draw.
  var kept: List<Text> = [first.text]
  for step in steps {
    match step {
      :damage(damaged, is_heard) => {
        // Only a save sets a text aside, so there's one before the next damage lands on it.
        change(tab)
        store_text(tab, damaged.text, is_heard: is_heard)
        if not is_heard { change(tab) }
        if not kept.has(damaged.text) { kept.push(damaged.text) }
      }
      :change => change(tab)
      :undo => tab.press("ctrl+z")
      :reload => tab.reload()
      :discard(is_sure) => if offered(tab).first() is some(text) {
        tab.click(css(".unread:nth-of-type(1) button", text: "Discard the text"))
        tab.click(if is_sure { "Discard" } else { "Keep it" })
        if is_sure { kept.retain(other => other != text) }
      }
    }

    expect offered(tab).sorted() == kept.sorted()
  }
}

test "discarding the text after another tab has saved over it leaves that tab's work" {
  tab = open_with("[oops")
  other = open_screen("Tests")
  tab.click("Discard the text")
  other.click("Delete 01-sample")
  tab.click("Discard")
  expect offered(tab) == [] and offered(other) == []
  reload(tab)
  expect offered(tab) == [] and tab.count(css(".test-name")) == 11
}

test "with storage full the text is still offered, and discarding it loses no unsaved change" {
  tab = open_with("[oops")
  tab.set_storage_full(true)
  tab.click("Delete 01-sample")
  expect tab.is_visible(css(".unsaved")) and offered(tab) == ["[oops"]
  is_still_full = each(false, true)
  tab.set_storage_full(is_still_full)
  tab.click("Discard the text")
  tab.click("Discard")
  expect tab.count(css(".test-name")) == 11 and tab.is_visible(css(".unsaved")) == is_still_full
  if not is_still_full {
    reload(tab)
    expect offered(tab) == [] and tab.count(css(".test-name")) == 11
  }
}

test "a tab that missed a save over the text doesn't take the new bank for an unreadable one" {
  tab = open_with("[oops")
  tab.store(:unsent, "bank.unread", "[oops", is_heard: false)
  store_bank(tab, first_bank(), is_heard: false)
  tab.click("Discard the text")
  tab.click("Discard")
  expect offered(tab) == [] and stored_text(tab) == json.encode(first_bank())
}

test "a second unreadable text, even an empty one, is offered beside the first" {
  tab = open_with("[oops")
  tab.click("Delete 01-sample")
  store_text(tab, "")
  expect offered(tab).sorted() == ["", "[oops"]
}

// A browser has no room for two of these.
test "a text that's too large to set aside isn't saved over" {
  text = "[oops " + "x".repeat(4_000_000)
  tab = open_with(text)
  tab.click("Delete 01-sample")
  expect tab.is_visible(css(".unsaved"))
  expect offered(tab).map(it => it == text) == [true]
  tab.click("Discard the text")
  tab.click("Discard")
  expect not tab.is_visible(css("main > .alert"))
  reload(tab)
  expect not tab.is_visible(css("main > .alert")) and tab.count(css(".test-name")) == 11
}
