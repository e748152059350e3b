import json
import test_tabs { BrowserTab, css, open_tab }
import ./rules/bank { first_bank }
import ./steps {
  add_size, add_test, go_to, open_screen, open_text, sample_scores, scores, store_text,
}

with test_tabs

test "a saved file opens in another browser, beside the problems that are there" {
  tab = open_screen("Tests")
  add_test(tab, "13", "200000", "200000")
  tab.click("Save to a file")
  saved = tab.downloads()[0]
  expect saved.name == "Lantern Festival.json"

  other = open_tab("/", browser: "laptop")
  open_text(other, saved.text())
  expect other.texts(css("h1")) == ["Lantern Festival (2)"]
  expect scores(other) == "53–100 53 11 34 0 34 53–100"
}

test "another kind of file is refused" {
  tab = open_tab("/")
  open_text(tab, `{"name": "Sums"}`)
  expect tab.is_visible("chosen.json isn't a problem that this page saved.")
  expect tab.is_disabled("Undo last change")
}

test "the page says when it can't save, or can't read what was saved" {
  tab = open_tab("/")
  store_text(tab, "[oops")
  expect tab.has_text(css("main > .alert"), "couldn't be read") and scores(tab) == sample_scores
  tab.set_storage_full(true)
  go_to(tab, "Tests")
  tab.click("Delete 01-sample")
  expect tab.has_text(css("main > .alert"), "couldn't save your last change")
  expect tab.count(css(".test-name")) == 11
}

test "a form with a size that another tab has undone is refused, so the backup still opens" {
  (tab, other) = (open_tab("/"), open_tab("/"))
  add_size(other, "max A")
  tab.click("Edit name and sizes")
  other.click("Undo last change")
  tab.click("Save problem")
  expect tab.is_visible("That has been deleted, perhaps in another tab.")
  tab.click("Remove size 3")
  tab.click("Save problem")
  tab.click("Save to a file")
  open_text(tab, tab.downloads()[0].text())
  expect tab.texts(css("h1")) == ["Lantern Festival (2)"]
}

test "sizes too large for a JavaScript number survive a reload and a backup" {
  tab = open_screen("Tests")
  add_test(tab, "13", "10^18", "999999999999999999")
  tab.reload()
  tab.click("Save to a file")
  open_text(tab, tab.downloads()[0].text())
  go_to(tab, "Tests")
  expect tab.texts(css("h1")) == ["Lantern Festival (2)"]
  expect tab.texts(css(".sizes"))[12]
    == "N = 1,000,000,000,000,000,000, Q = 999,999,999,999,999,999"
}

test "saving a problem that the browser had kept damaged says that its file won't open" {
  warning = "This problem's names or ids are damaged, so its file won't open as it is."
  tab = open_tab("/")
  tab.click("Save to a file")
  expect not tab.is_visible(warning)
  damaged = json.encode(first_bank()).replace(`"id":2,"name":"Q"`, `"id":26,"name":"Q"`)
  store_text(tab, damaged)
  tab.click("Save to a file")
  expect tab.is_visible(warning) and tab.downloads().size == 2
}

// The next id is 5, which the solution has ticked and the test has a size for.
const edited_problem = """
  \{"id": 1, "name": "By hand", "last_id": 4,
   "dimensions": [\{"id": 1, "name": "N"}],
   "groups": [\{"id": 2, "points": 40, "limits": []}],
   "solutions": [\{"id": 3, "name": "Wrong", "intent": \{"kind": "wrong", "earns": [5]}}],
   "tests": [\{"id": 4, "name": "1", "input": \{"sizes": [[1, 9], [5, 7]]}, "results": [[3, "wrong_answer"]]}]}
  """

fn open_saved(problem: Str, is_in_bank: Bool) -> BrowserTab {
  tab = open_tab("/")
  if is_in_bank {
    store_text(tab, "\{\"problems\": [{problem}], \"last_id\": 1}")
  } else {
    open_text(tab, "\{\"format\": \"contest-test-case-bank/1\", \"problem\": {problem}}")
  }

  tab
}

// The page may have saved such a problem already, in the bank or in a backup.
fn open_edited_problem(is_in_bank: Bool) -> BrowserTab {
  tab = open_saved(edited_problem, is_in_bank)
  expect tab.texts(css("h1")) == ["By hand"] and scores(tab) == "0"
  tab
}

test "a file's tick for a group that doesn't exist yet isn't for the next one" {
  tab = open_edited_problem(each(false, true))
  go_to(tab, "Groups")
  tab.click("Add group")
  tab.type("Points", "60")
  tab.click("Save group")
  expect tab.has_text(css(".problem-head"), "2 groups · 1 solution · 100 points")
  expect scores(tab) == "0" and tab.texts(css(".deserved")) == ["0"]
}

test "a file's value for a size that doesn't exist yet isn't for the next one" {
  tab = open_edited_problem(each(false, true))
  tab.click("Edit name and sizes")
  tab.click("Add a size")
  tab.type("Size 2", "Q")
  tab.click("Save problem")
  go_to(tab, "Tests")
  expect tab.texts(css(".sizes")) == ["N = 9, Q = ?"] and scores(tab) == "0"
}

// As the page wrote it when there were five verdicts. Group 2 and size 8 have been deleted since
// the tick and the value that name them.
const earlier_problem = """
  \{"id":1,"name":"Earlier","dimensions":[\{"id":1,"name":"N"}],"groups":[\{"id":9,"points":100,"limits":[[1,5]]}],
  "tests":[\{"id":10,"name":"1","is_pinned":false,"input":\{"sizes":[[1,5],[8,3]],"text":""},
  "results":[[3,"accepted"],[4,"wrong_answer"],[5,"too_slow"],[6,"out_of_memory"],[7,"crashed"]]}],
  "solutions":[\{"id":3,"name":"a","intent":\{"kind":"correct","note":"","earns":[]}},
  \{"id":4,"name":"w","intent":\{"kind":"wrong","note":"","earns":[2]}},
  \{"id":5,"name":"t","intent":\{"kind":"slow","note":"","earns":[]}},
  \{"id":6,"name":"m","intent":\{"kind":"slow","note":"","earns":[]}},
  \{"id":7,"name":"r","intent":\{"kind":"wrong","note":"","earns":[]}}],"last_id":10}
  """

test "a bank or a backup that an earlier version saved opens with all its results" {
  tab = open_saved(earlier_problem, each(false, true))
  expect scores(tab) == "100 0 0 0 0"
  go_to(tab, "Results")
  expect tab.texts(css("tbody .verdict")) == ["AC", "WA", "TLE", "MLE", "RE"]
}
