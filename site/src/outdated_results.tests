// A log's form and a time's form, while another tab changes the tests that they'd record on.
import test_tabs { BrowserTab, css, open_tab }
import ./steps { column, go_to, select_result, set_limit }

with test_tabs

const slow_input = 7
const log = "10-large-narrow: WA\n11-large-wide: AC"
const out_of_date = "Another tab has changed this since you opened it. Cancel, and open it again."

fn paste_log(tab: BrowserTab, text: Str) {
  go_to(tab, "Results")
  select_result(tab, 11, slow_input)
  tab.click("Paste a judge's log")
  tab.type("Judge's log", text)
}

fn edit_test(tab: BrowserTab, test: Str, field: Str, typed: Str) {
  go_to(tab, "Tests")
  tab.click("Edit {test}")
  tab.type(field, typed)
  tab.click("Save test")
}

fn complaint(tab: BrowserTab) -> Text { tab.texts(css("dialog .alert.danger")).join("") }

test "a log is refused whole if one of its tests has a new input, and the form keeps its text" {
  (tab, other) = (open_tab("/"), open_tab("/"))
  paste_log(tab, log)
  edit_test(other, "11-large-wide", "Input", "gen wide 200000 200000 --seed 2")
  for _ in 0..2 {
    tab.click("Record 2 results")
    expect complaint(tab) == "11-large-wide has a new input or size. {out_of_date}"
  }

  expect tab.value("Judge's log") == log
  expect column(other, slow_input)[9..11] == ["AC", "?"]
}

test "a log is refused if the limit has changed" {
  (tab, other) = (open_tab("/"), open_tab("/"))
  if each(true, false) { set_limit(tab, "1 s") }
  paste_log(tab, log)
  set_limit(other, "2 s")
  tab.click("Record 2 results")
  expect complaint(tab) == "The time limit is new. {out_of_date}"
  expect tab.value("Judge's log") == log
  expect column(other, slow_input)[9..11] == ["AC", "?"]
}

test "a log is recorded if only another test has a new input" {
  (tab, other) = (open_tab("/"), open_tab("/"))
  paste_log(tab, log)
  edit_test(other, "01-sample", "Input", "1 1")
  tab.click("Record 2 results")
  expect column(other, slow_input)[9..11] == ["WA", "AC"]
}

test "a time is refused if its test has a new input, even with the same verdict again" {
  (tab, other) = (open_tab("/"), open_tab("/"))
  go_to(tab, "Results")
  select_result(tab, 12, 1)
  tab.click("Type a time")
  edit_test(other, "12-large-bright", "Input", "gen bright 200000 200000 --seed 2")
  go_to(other, "Results")
  select_result(other, 12, 1)
  other.press("a")
  tab.type("Time", "900 ms")
  tab.click("Save time")
  expect complaint(tab) == "12-large-bright has a new input or size. {out_of_date}"
  expect tab.value("Time") == "900 ms" and column(other, 1)[11] == "AC"
}
