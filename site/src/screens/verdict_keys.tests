import test_tabs { BrowserTab, wait }
import ../steps { cell, open_screen, result_of, results, row, sample_scores, scores, select_result }

with test_tabs

test "other keys and shortcuts record nothing" {
  tab = open_screen("Results")
  select_result(tab, "11-large-wide", "Slow input")
  for key in ["x", "enter", "ctrl+a", "alt+w"] { tab.press(key) }
  expect tab.is_disabled("Undo last change")
}

test "the browser's shortcut for clearing its history doesn't clear results" {
  tab = open_screen("Results")
  select_result(tab, "01-sample", "Prefix sums")
  tab.press("ctrl+shift+delete")
  expect row(tab, "01-sample") == "AC AC AC AC AC AC AC"
}

test "each of the sheet's keys changes a result by itself, and none does in a shortcut" {
  set_time_limit(120s)
  tab = open_screen("Results")
  for key in ["w", "t", "m", "r", "o", "p", "delete", "a", "backspace"] {
    before = row(tab, "01-sample")
    for held in ["ctrl", "alt", "meta", "ctrl+shift"] {
      select_result(tab, "01-sample", "Prefix sums")
      tab.press("{held}+{key}")
      expect row(tab, "01-sample") == before
    }

    select_result(tab, "01-sample", "Prefix sums")
    tab.press(key)
    expect row(tab, "01-sample") != before
  }
}

fn open_empty_cell() -> BrowserTab {
  tab = open_screen("Results")
  select_result(tab, "11-large-wide", "Slow input")
  tab
}

test "typing WA records WA, as one step for Undo" {
  tab = open_empty_cell()
  for key in each(["w", "a"], ["shift+W", "shift+A"]) { tab.press(key) }
  expect result_of(tab, "11-large-wide", "Slow input") == "WA"
    and scores(tab) == "100 53 11 34 0 34 53"
  tab.press("ctrl+z")
  expect result_of(tab, "11-large-wide", "Slow input") == "?"
}

test "typing WA marks a whole block, and one Undo takes it all back" {
  tab = open_screen("Results")
  select_result(tab, "01-sample", "Prefix sums")
  for key in ["shift+down", "shift+right", "w", "a"] { tab.press(key) }
  for solution in ["Prefix sums", "Plain loop"] {
    expect results(tab, ["01-sample", "02-one-lantern"], solution) == ["WA", "WA"]
  }

  expect scores(tab) == "0 0 11 34 0 34 53–100"
  tab.click("Undo last change")
  expect scores(tab) == sample_scores and tab.is_disabled("Undo last change")
}

test "typing WA over a wrong answer leaves it one" {
  tab = open_empty_cell()
  select_result(tab, "02-one-lantern", "Off by one")
  for key in ["w", "a"] { tab.press(key) }
  expect result_of(tab, "02-one-lantern", "Off by one") == "WA"
    and scores(tab) == "100 53 11 34 0 34 53–100"
}

test "an A that comes well after a W corrects it" {
  tab = open_empty_cell()
  tab.press("w")
  wait(2s)
  tab.press("a")
  expect result_of(tab, "11-large-wide", "Slow input") == "AC"
}

test "W, Down and A with no pause mark two cells" {
  tab = open_empty_cell()
  select_result(tab, "10-large-narrow", "Slow input")
  for key in ["w", "down", "a"] { tab.press(key) }
  expect results(tab, ["10-large-narrow", "11-large-wide"], "Slow input") == ["WA", "AC"]
}

fn shown(tab: BrowserTab) -> Text { tab.texts(cell(tab, "11-large-wide", "Slow input"))[0] }

test "typing any verdict's code gives that verdict, whichever was typed just before" {
  set_time_limit(120s)
  tab = open_empty_cell()
  for first in Verdict.all {
    for second in Verdict.all {
      for verdict in [first, second] {
        for letter in verdict.code.lower_ascii().chars { tab.press("{letter}") }
        expect shown(tab) == verdict.code
      }
    }
  }
}

// What may come between a W and an A. None of them moves the cursor, which is in the last column.
table Between | gives: Str {
  nothing     | "WA"
  short_pause | "WA"
  shift       | "WA"
  held_w      | "WA"
  long_pause  | "AC"
  letter      | "AC"
  another_a   | "AC"
  control     | "AC"
  shortcut    | "AC"
  arrow       | "AC"
  held_arrow  | "AC"
  held_delete | "AC"
  click       | "AC"
  right_click | "AC"
  button      | "AC"
}

test "an A ends a WA only within a second of the W, with nothing but Shift between them" {
  set_time_limit(120s)
  tab = open_empty_cell()
  between = each(Between.all)
  tab.key_down("w")
  if between != :held_w { tab.key_up("w") }
  match between {
    :nothing => {}
    :short_pause => wait(990ms)
    :shift => tab.press("shift")
    :held_w => tab.key_repeat("w")
    :long_pause => wait(1010ms)
    :letter => tab.press("x")
    :another_a => tab.press("a")
    :control => tab.press("ctrl")
    :shortcut => tab.press("alt+w")
    :arrow => tab.press("right")
    :held_arrow => tab.key_down("right")
    :held_delete => tab.key_down("delete")
    :click => select_result(tab, "11-large-wide", "Slow input")
    :right_click => tab.right_click(cell(tab, "11-large-wide", "Slow input"))
    :button => tab.click("Wrong answer")
  }

  tab.press("a")
  expect shown(tab) == between.gives
}

test "the A of a WA changes nothing, however long it's held" {
  tab = open_empty_cell()
  tab.press("w")
  tab.key_down("a")
  for _ in 0..3 {
    wait(500ms)
    tab.key_repeat("a")
  }

  expect shown(tab) == "WA"
}

// A test's tab can't change its layout, so these are the events that a Korean one sends.
test "a Korean keyboard's keys give the verdicts that are printed on them" {
  (key, code, verdict) = each(
    ("ㅁ", "KeyA", Verdict.accepted),
    ("ㅈ", "KeyW", Verdict.wrong_answer),
    ("ㅅ", "KeyT", Verdict.too_slow),
    ("ㅡ", "KeyM", Verdict.out_of_memory),
    ("ㄱ", "KeyR", Verdict.crashed),
    ("ㅐ", "KeyO", Verdict.too_much_output),
    ("ㅔ", "KeyP", Verdict.badly_presented),
  )
  expect verdict_for_key(KeyEvent { key, code }) == verdict
  expect verdict_for_key(KeyEvent { key, code, ctrl: true }) is none
}

test "a Korean keyboard's A ends a WA too, up to a second after the W" {
  expect verdict_for_key(KeyEvent { key: "ㅉ", code: "KeyW", shift: true }) == :wrong_answer
  last_w = LastW { time_stamp: 5_000.0, presses_since: 1 }
  a = KeyEvent { key: each("ㅁ", "Process"), code: "KeyA", time_stamp: 6_000.0 }
  expect ends_wa(a, last_w) and not ends_wa(KeyEvent { ..a, time_stamp: 6_001.0 }, last_w)
}

// On a French keyboard, Q is where the A would be.
expect verdict_for_key(KeyEvent { key: "q", code: "KeyA" }) is none
