// Recording times, from a log or by hand.
import test_tabs { BrowserTab, css, open_tab }
import ./rules/helpers { race, unrun_race }
import ./steps {
  column, edit_test, go_to, open_problem, open_screen, open_text, open_time, paste_log, range,
  record_log, result_of, result_rows, results, scores, select_result, set_limit,
}

with test_tabs

fn expect_race(tab: BrowserTab) {
  expect column(tab, "Fast") == ["AC 1 ms", "AC 5 ms", "AC 400 ms", "AC 310 ms", "AC 300 ms"]
  expect column(tab, "Square")
    == ["AC 1 ms", "AC 120 ms", "AC→TLE 1,100 ms", "AC→TLE 1,200 ms", "AC→TLE 1,800 ms"]
  expect scores(tab) == "100 30" and tab.is_visible("Time limit: 1 s")
  expect range(tab) == [
    "Limits from 400 ms to 1,799 ms work",
    "The lower end is set by Fast on c.",
    "The upper end is set by Square on e.",
  ]
  expect tab.texts(css(".longest .run")) == ["AC 5 ms", "AC 400 ms", "AC 120 ms", "AC→TLE 1,800 ms"]
  expect tab.texts(css(".longest .where")) == ["on b", "on c", "on b", "on e"]
  go_to(tab, "Smaller set")
  expect tab.texts(css(".kept strong")) == ["b", "c", "e"]
}

test "a log's times are kept, through a reload and a backup" {
  set_time_limit(120s)
  tab = open_problem(unrun_race())
  set_limit(tab, "1 s")
  record_log(tab, "Fast", [
    "a: AC 0.2 ms",
    "b: 5 ms AC",
    "c: OK (0.4s)",
    "d: 맞았습니다!! 2020 KB 310 ms",
    "e: AC 300 ms",
  ])
  record_log(tab, "Square", [
    "a: AC 1 ms", "b: AC 120ms", "c: AC 1,100 ms", "d: AC 1.2 sec", "e: 정답 1.8초",
  ])
  expect_race(tab)
  tab.reload()
  expect_race(tab)
  tab.click("Save to a file")
  open_text(tab, tab.downloads()[0].text())
  expect tab.texts(css("h1")) == ["Race (2)"]
  expect_race(tab)
}

test "the form says how many results have a time, and a later log replaces a longer time" {
  tab = open_problem(race())
  paste_log(tab, "Fast", ["c: AC 200 ms", "d: AC 0.3", "e: WA 7 ms"])
  expect tab.texts(css(".timed")) == ["2 of 3 with a time"]
  tab.click("Record 3 results")
  expect results(tab, ["c", "d", "e"], "Fast") == ["AC 200 ms", "AC", "WA 7 ms"]
}

test "runs that were stopped have to be run again for a longer limit" {
  set_time_limit(120s)
  tab = open_problem(race())
  record_log(tab, "Square", ["c: TLE 1000 ms", "d: TLE", "e: TLE 1.5 s"])
  expect range(tab)[0] == "Limits from 400 ms to 1,500 ms work"
  expect tab.texts(css(".longest .where"))[3] == "on e (1 with no time)"
  set_limit(tab, "1,500 ms")
  expect scores(tab) == "100 30"
  set_limit(tab, "1,501 ms")
  expect scores(tab) == "100 30–100" and tab.is_visible("Run it on c, d and e.")
  expect results(tab, ["c", "d", "e"], "Square") == ["TLE→? 1,000 ms", "TLE→?", "TLE→? 1,500 ms"]
  select_result(tab, "c", "Square")
  expect tab.is_disabled("Mark the rest AC")
  expect tab.texts(css(".solution-bar p"))
    == ["Square scores 30–100, and deserves 30. At this limit, 3 results count as missing."]
  set_limit(tab, "1 s")
  expect scores(tab) == "100 30"
}

test "a wrong answer counts at every limit, whatever its time" {
  tab = open_problem(race())
  record_log(tab, "Square", ["d: WA 1200 ms"])
  set_limit(tab, "60 s")
  expect scores(tab) == "100 30" and range(tab)[0] == "Limits from 400 ms work, with no upper end"
}

test "a log's time may have an exponent" {
  set_time_limit(120s)
  tab = open_tab("/")
  set_limit(tab, "1 s")
  for (logged, shown, score) in [
    ("AC 1.23e+03 ms", "AC→TLE 1,230 ms", "53"),
    ("AC 9.5e-05 s", "AC 1 ms", "100"),
    ("AC 1.23e3 ms", "AC→TLE 1,230 ms", "53"),
    ("WA expected 1e+09, 15 ms", "WA 15 ms", "53"),
  ] {
    record_log(tab, "Prefix sums", ["12-large-bright: {logged}"])
    expect result_of(tab, "12-large-bright", "Prefix sums") == shown
      and scores(tab).starts_with("{score} ")
  }
}

test "a time comes from the slower run in a log, can be typed over, and goes with its input" {
  set_time_limit(120s)
  tab = open_problem(race())
  record_log(tab, "Fast", ["c: AC 450 ms", "c: AC 420 ms"])
  expect range(tab)[0] == "Limits from 450 ms to 1,799 ms work"
  open_time(tab, "c", "Fast")
  expect tab.value("Time") == "450 ms"
  tab.type("Time", "2")
  tab.click("Save time")
  expect tab.has_text(css("dialog .alert"), "The time has to be a number with its unit")
  tab.type("Time", "2 s")
  tab.click("Save time")
  expect result_of(tab, "c", "Fast") == "AC→TLE 2,000 ms" and scores(tab) == "30 30"
  expect range(tab) == [
    "No limit is known to work",
    "Fast on c needs 2,000 ms, but Square passes group 2 from 1,800 ms.",
  ]
  edit_test(tab, "c", "Input", "gen 50000")
  expect (result_of(tab, "c", "Fast"), result_of(tab, "c", "Square")) == ("?", "?")
    and scores(tab) == "30–100 30"
}

test "Enter types the time of the result under the cursor, even after a sort, but not of an empty cell" {
  tab = open_screen("Results")
  tab.click("Test")
  tab.click("Test")
  select_result(tab, "11-large-wide", "Slow input")
  tab.press("enter")
  expect tab.is_disabled("Type a time") and tab.count(css("dialog")) == 0
  select_result(tab, "11-large-wide", "Plain loop")
  tab.press("enter")
  expect tab.is_visible("Time of Plain loop on 11-large-wide")
  tab.type("Time", "3초")
  tab.press("enter")
  expect tab.count(css("dialog")) == 0
  tests: List<Text> = ["12-large-bright", "11-large-wide", "10-large-narrow"]
  expect result_rows(tab)[..3] == tests
  expect results(tab, tests, "Plain loop") == ["AC", "TLE 3,000 ms", "AC"]
}
