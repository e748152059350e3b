// What's kept when a save fails, or when another tab saves too.
import test_tabs { css, role }
import ./rules/bank { first_bank }
import ./rules/proposal { propose }
import ./rules/test_case { Input }
import ./steps { add_test, go_to, open_screen, select_result, store_bank, stored_bank, test_names }

with test_tabs

// The tests that a later visit finds, after the sample's twelve.
fn saved_tests() -> List<Text> { test_names(open_screen("Tests"))[12..] }

test "undoing a change that couldn't be saved doesn't erase what another tab has saved since" {
  (tab, other) = (open_screen("Tests"), open_screen("Tests"))
  tab.set_storage_full(true)
  add_test(tab, "mine", "1", "1")
  tab.set_storage_full(false)
  add_test(other, "theirs", "1", "1")
  tab.click("Undo last change")
  expect saved_tests() == ["theirs"]
}

type Step = add(is_storage_full: Bool) | undo | redo | save_elsewhere(is_heard: Bool)

test "nothing that a tab does erases a test that another has saved" (steps: [Step; 5]) {
  tab = open_screen("Tests")
  var theirs = List<Text>()
  for i, step in steps {
    match step {
      :add(is_storage_full) => {
        tab.set_storage_full(is_storage_full)
        add_test(tab, "mine {i}", "1", "1")
        tab.set_storage_full(false)
      }
      :undo => tab.press("ctrl+z")
      :redo => tab.press("ctrl+y")
      :save_elsewhere(is_heard) => {
        var bank = stored_bank(tab)
        theirs.push("theirs {i}")
        bank.problems[0].add_test("theirs {i}", Input {})
        store_bank(tab, bank, is_heard: is_heard)
      }
    }

    names = stored_bank(tab).problems[0].tests.map(test => test.name)
    expect names.filter(name => name.starts_with("theirs")) == theirs
  }
}

test "the browser asks before a change that couldn't be saved is left behind" {
  tab = open_screen("Tests")
  tab.set_storage_full(true)
  add_test(tab, "mine", "1", "1")
  tab.reload()
  expect tab.browser_messages() == ["Leave site?"]
}

test "the alert that a save has failed is in sight from the foot of a long list" {
  tab = open_screen("Tests")
  tab.resize(1280, 600)
  tab.set_storage_full(true)
  tab.click("Delete 12-large-bright")
  expect tab.bounding_box(css("main > .alert")).y >= 0.0
}

test "on any screen, the page warns for just as long as there's something unsaved" {
  set_time_limit(120s)
  tab = open_screen("Tests")
  tab.resize(each(360, 1280), 400)
  tab.set_storage_full(true)
  add_test(tab, "mine", "1", "1")
  is_saved_later = each(false, true)
  if is_saved_later {
    tab.set_storage_full(false)
    add_test(tab, "next", "1", "1")
  }

  for screen in ["Scores", "Results", "Tests", "Groups", "Smaller set"] {
    go_to(tab, screen)
    tab.scroll_by(role(:tab, screen), 0.0, 5000.0)
    expect tab.is_visible(css("main > .alert")) != is_saved_later
    if not is_saved_later {
      expect 0.0 <= tab.bounding_box(css("main > .alert")).y < 300.0
    }
  }

  tab.reload()
  expect tab.browser_messages().has("Leave site?") != is_saved_later
  expect saved_tests().has("mine") == is_saved_later
}

test "the count of deleted tests is the number that went, whatever the tab had missed" {
  tab = open_screen("Smaller set")
  var bank = first_bank()
  spare = propose(bank.problems[0]).dropped.map(test => test.id)
  for id in spare[..each(0, 1, 6, 7)] { bank.problems[0].pin_test(id, true) }
  _ = bank.problems[0].trim(spare[each(0, 6, 7)..])
  store_bank(tab, bank, is_heard: false)
  tab.click("Delete 7 tests")
  gone = bank.problems[0].tests.size - stored_bank(tab).problems[0].tests.size
  expect tab.is_visible("Deleted {gone.with_noun("test", "tests")}. No score has changed.")
  expect tab.is_visible("Undo") == (gone > 0)
}

test "the count of tests marked as passed is the number that were, whatever the tab had missed" {
  tab = open_screen("Results")
  select_result(tab, "11-large-wide", "Slow input")
  (missing, said) = each((0, "0 tests"), (1, "1 test"), (3, "3 tests"))
  var bank = first_bank()
  edit theirs = bank.problems[0]
  solution = theirs.solutions[6].id
  theirs.accept_missing(solution)
  for at in 0..missing { theirs.record(theirs.tests[at].id, solution, none) }
  store_bank(tab, bank, is_heard: false)
  tab.click("Mark the rest AC")
  expect tab.is_visible("Marked {said} as passed by Slow input.")
  expect tab.is_visible("Undo") == (missing > 0)
}
