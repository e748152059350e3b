// Typing a verdict in the results, where W and A are each a key and WA is one verdict.
import test_tabs { BrowserTab, open_tab, wait }
import ./steps { column, go_to, scores, select_result }

with test_tabs

const slow_input = 7

// Slow input has no result on test 11.
fn open_empty_cell() -> BrowserTab {
  tab = open_tab("/")
  go_to(tab, "Results")
  select_result(tab, 11, slow_input)
  tab
}

test "typing WA records WA, as one step for Undo" {
  tab = open_empty_cell()
  for key in each(["w", "a"], ["shift+W", "shift+A"]) { tab.press(key) }
  expect column(tab, slow_input)[10] == "WA" and scores(tab) == "100 53 11 34 0 34 53"
  tab.press("ctrl+z")
  expect column(tab, slow_input)[10] == "?"
}

test "typing WA over a wrong answer leaves it one" {
  tab = open_empty_cell()
  select_result(tab, 2, 5)
  for key in ["w", "a"] { tab.press(key) }
  expect column(tab, 5)[1] == "WA" and scores(tab) == "100 53 11 34 0 34 53–100"
}

test "an A that comes well after a W corrects it" {
  tab = open_empty_cell()
  tab.press("w")
  wait(2s)
  tab.press("a")
  expect column(tab, slow_input)[10] == "AC"
}

test "W, Down and A with no pause mark two cells" {
  tab = open_empty_cell()
  select_result(tab, 10, slow_input)
  for key in ["w", "down", "a"] { tab.press(key) }
  expect column(tab, slow_input)[9..11] == ["WA", "AC"]
}
