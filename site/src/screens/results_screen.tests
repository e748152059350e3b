import test_tabs { css }
import ../steps {
  go_to, open_screen, open_text, paste_log, result_rows, row, row_selector, sample_scores, scores,
  select_result,
}

with test_tabs

test "a key records a result, and the score follows" {
  tab = open_screen("Results")
  expect row(tab, "11-large-wide") == "AC TLE MLE AC WA RE ?"
  select_result(tab, "11-large-wide", "Slow input")
  expect tab.texts(css(".solution-bar p"))
    == ["Slow input scores 53–100, and deserves 53. It has 1 result missing."]
  tab.press("t")
  expect row(tab, "11-large-wide") == "AC TLE MLE AC WA RE TLE"
  expect tab.texts(css(".solution-bar p")) == ["Slow input scores 53, and deserves 53."]
}

test "a block is marked by a button or cleared by Delete, as one step" {
  tab = open_screen("Results")
  select_result(tab, "01-sample", "Plain loop")
  tab.press("shift+down")
  tab.press("shift+right")
  tab.click("Runtime error")
  expect ["01-sample", "02-one-lantern", "03-small-random"].map(test => row(tab, test))
    == ["AC RE RE AC AC AC AC", "AC RE RE AC WA AC AC", "AC AC AC AC AC AC AC"]
  tab.press("delete")
  expect row(tab, "02-one-lantern") == "AC ? ? AC WA AC AC"
  tab.press("ctrl+z")
  tab.press("ctrl+z")
  expect scores(tab) == sample_scores
}

test "a verdict's button asks for a selection if there's none" {
  tab = open_screen("Results")
  tab.click("Accepted")
  expect tab.is_visible("Select the cells to mark first.") and tab.is_disabled("Undo last change")
}

test "after a sort, a key still marks the test that's under the cursor" {
  tab = open_screen("Results")
  tab.click("Test")
  tab.click("Test")
  expect result_rows(tab)[..2] == ["12-large-bright", "11-large-wide"]
  select_result(tab, "11-large-wide", "Slow input")
  tab.press("a")
  expect scores(tab) == "100 53 11 34 0 34 100"
}

test "a column can be cleared, and filled with passes round its failures" {
  tab = open_screen("Results")
  select_result(tab, "05-mid-random", "Prefix sums")
  tab.click("Clear column")
  expect tab.has_text(css(".solution-bar"), "Prefix sums scores 0–100,")
  select_result(tab, "05-mid-random", "Prefix sums")
  tab.press("w")
  tab.click("Mark the rest AC")
  expect tab.is_visible("Marked 11 tests as passed by Prefix sums.")
  expect scores(tab) == "30 53 11 34 0 34 53–100"
}

test "clearing a column says so, and that message's Undo puts it back" {
  tab = open_screen("Results")
  select_result(tab, "01-sample", "Plain loop")
  tab.click("Clear column")
  expect tab.is_visible("Cleared the results of Plain loop.")
  expect scores(tab) == "100 0–100 11 34 0 34 53–100"
  tab.click("Undo")
  expect scores(tab) == sample_scores
}

test "a judge's log is previewed, and then recorded for the solution under the cursor" {
  tab = open_screen("Results")
  select_result(tab, "01-sample", "Slow input")
  tab.click("Paste a judge's log")
  expect tab.is_disabled("Record 0 results")
  tab.type("Judge's log", "Compiled.\n01-sample.in: 맞았습니다!!\n11-large-wide.in: 시간 초과")
  expect tab.texts(css(".tally > span")) == ["AC × 1", "TLE × 1"]
  expect tab.is_visible("No result was found in “Compiled.”.")
  tab.click("Record 2 results")
  expect row(tab, "11-large-wide") == "AC TLE MLE AC WA RE TLE"
}

test "too much output is recorded as a failure, which is saved and warned of like any other" {
  tab = open_screen("Results")
  paste_log(tab, "Slow input", ["11-large-wide: 출력 초과"])
  expect tab.texts(css(".tally > span")) == ["OLE × 1"]
  tab.click("Record 1 result")
  expect row(tab, "11-large-wide") == "AC TLE MLE AC WA RE OLE"
    and tab.is_disabled("Mark the rest AC")
  expect scores(tab) == "100 53 11 34 0 34 53"
  tab.reload()
  expect scores(tab) == "100 53 11 34 0 34 53"
  tab.click("Save to a file")
  open_text(tab, tab.downloads()[0].text())
  expect tab.texts(css("h1")) == ["Lantern Festival (2)"] and scores(tab) == "100 53 11 34 0 34 53"
  go_to(tab, "Tests")
  tab.click("Delete 11-large-wide")
  expect tab.is_visible(
    "No test but 11-large-wide catches Plain loop in group 4; Slow input in group 4."
  )
}

test "a log records a presentation error, and a Korean verdict that has no space" {
  (logged, code) = each(("PE", "PE"), ("시간초과", "TLE"))
  tab = open_screen("Results")
  paste_log(tab, "Slow input", ["11-large-wide: {logged}"])
  expect tab.texts(css(".tally > span")) == ["{code} × 1"]
  tab.click("Record 1 result")
  expect row(tab, "11-large-wide") == "AC TLE MLE AC WA RE {code}"
    and scores(tab) == "100 53 11 34 0 34 53"
}

test "O and P are keys for failures, but a log's line that may mean a pass is listed" {
  tab = open_screen("Results")
  for (key, code) in [("o", "OLE"), ("p", "PE")] {
    select_result(tab, "11-large-wide", "Slow input")
    tab.press(key)
    expect row(tab, "11-large-wide") == "AC TLE MLE AC WA RE {code}"
  }

  line = each("11-large-wide: O", "11-large-wide: OK, presentation error")
  paste_log(tab, "Slow input", [line])
  expect tab.is_visible("No result was found in “{line}”.") and tab.is_disabled("Record 0 results")
}

test "a pass that goes on to name a failure is listed, with a Korean ending or with no spaces" {
  tab = open_screen("Results")
  select_result(tab, "02-one-lantern", "Off by one")
  tab.click("Paste a judge's log")
  for said in ["OK, 오답입니다", "OK 시간 초과로 종료", "OK WrongAnswer", "OK RuntimeError"] {
    line = "02-one-lantern: {said}"
    tab.type("Judge's log", line)
    expect tab.is_visible("No result was found in “{line}”.")
      and tab.is_disabled("Record 0 results")
  }

  for said in ["OK, 3 results read", "OK, 정답입니다"] {
    tab.type("Judge's log", "02-one-lantern: {said}")
    expect tab.texts(css(".tally > span")) == ["AC × 1"]
  }

  tab.click("Cancel")
  expect scores(tab) == sample_scores
}

test "the sample's last test is in sight at 1280 × 800, and a sheet that's cut off says so" {
  tab = open_screen("Results")
  tab.resize(1280, 800)
  (sheet, last) =
    (tab.bounding_box(css(".results")), tab.bounding_box(css(row_selector(tab, "12-large-bright"))))
  expect last.y + last.height <= sheet.y + sheet.height and not tab.is_visible("More tests below")
  tab.resize(1280, 700)
  expect tab.is_visible("More tests below")
  tab.scroll_by(css(".results"), 0.0, 500.0)
  expect not tab.is_visible("More tests below")
}
