// Setting the time limit, and what the page shows at each one.
import test_tabs { css, open_tab }
import ./rules/helpers { race, rerun }
import ./steps {
  column, go_to, open_problem, range, results, sample_scores, scores, select_result, set_limit,
  stored_text,
}

with test_tabs

test "a cell and a solution's details show the time, and what the result counts as" {
  tab = open_problem(race())
  expect scores(tab) == "100 30" and tab.is_visible("Time limit: 1 s")
  shown: List<Text> = [
    "AC 1 ms", "AC 120 ms", "AC→TLE 1,100 ms", "AC→TLE 1,200 ms", "AC→TLE 1,800 ms",
  ]
  tab.click("Square")
  expect tab.texts(css(".group-run:nth-of-type(2) .run")) == shown
  tab.click("Close")
  expect column(tab, "Square") == shown
  expect tab.attribute(css(".run", text: shown[2]), "data-tip")
    == "AC at 1,100 ms. It counts as TLE at 1 s."
}

test "scores and findings follow the limit" {
  tab = open_problem(race())
  set_limit(tab, "399 ms")
  expect scores(tab) == "30 30" and tab.is_visible("Fast fails group 2, which it should pass")
  set_limit(tab, "400 ms")
  expect scores(tab) == "100 30"
  expect tab.is_visible("Fast takes over half the time limit on c, d and e")
  set_limit(tab, "1,800 ms")
  expect scores(tab) == "100 100" and tab.is_visible("Square slips through group 2, for 70 points")
  set_limit(tab, "1,799 ms")
  expect scores(tab) == "100 30"
  go_to(tab, "Tests")
  tab.click("Delete e")
  expect tab.is_visible("No test but e catches Square in group 2.")
  tab.click("Keep it")
  set_limit(tab, "1 s")
  expect tab.is_visible("Square would pass group 2 at twice the time limit")
  go_to(tab, "Tests")
  tab.click("Delete e")
  expect tab.is_visible("Deleted e.") and not tab.is_visible("Keep it")
}

test "a limit that's blank, out of range or has no unit is refused, and changes nothing" {
  tab = open_problem(race())
  saved = stored_text(tab)
  tab.click("Time limit: 1 s")
  for typed in ["0 ms", "61 s", "2", "", "60.0001 s"] {
    tab.type("Time limit", typed)
    tab.click("Save limit")
    expect tab.has_text(css("dialog .alert"), "The limit has to be from 1 ms to 60 s")
    expect stored_text(tab) == saved
  }

  (typed, shown) = each(("0.2 ms", "1 ms"), ("60초", "60 s"))
  tab.type("Time limit", typed)
  tab.click("Save limit")
  expect tab.is_visible("Time limit: {shown}")
}

test "the sample's results are taken as recorded under its first limit, as the form says" {
  set_time_limit(120s)
  tab = open_tab("/")
  note = "The results so far will be taken as recorded under this first limit"
  expect range(tab).is_empty()
  tab.click("Set a time limit")
  expect tab.has_text(css("dialog"), note)
  tab.click("Cancel")
  set_limit(tab, "1 s")
  expect scores(tab) == sample_scores
  expect range(tab) == ["No limit is known to work", "Slow input hasn't been run on 11-large-wide."]
  expect tab.count(css(".longest .muted", text: "No times")) == 28
  tab.click("Time limit: 1 s")
  expect not tab.has_text(css("dialog"), note)
  tab.click("Cancel")
  tests = ["04-small-bright", "05-mid-random", "06-mid-wide", "07-long-random"]
  set_limit(tab, "2 s")
  expect scores(tab) == "100 53–100 11–34 34 0 34 53–100"
  expect results(tab, tests, "All pairs") == ["AC", "TLE→?", "TLE→?", "MLE"]
  set_limit(tab, "500 ms")
  expect scores(tab) == "0–100 0–53 0–11 0–34 0 0–34 0–100"
  expect results(tab, tests, "All pairs") == ["AC→?", "TLE", "TLE", "MLE"]
  set_limit(tab, "1 s")
  expect scores(tab) == sample_scores
}

test "marking the rest fills only the empty cells, and a key replaces a time with none" {
  tab = open_problem(race())
  go_to(tab, "Results")
  for (test, key) in [("c", "t"), ("d", "delete")] {
    select_result(tab, test, "Square")
    tab.press(key)
  }

  set_limit(tab, "2 s")
  go_to(tab, "Results")
  select_result(tab, "a", "Square")
  tab.click("Mark the rest AC")
  expect tab.is_visible("Marked 1 test as passed by Square.")
    and tab.is_disabled("Mark the rest AC")
  expect results(tab, ["c", "d", "e"], "Square") == ["TLE→?", "AC", "AC 1,800 ms"]
}

test "times and the range fit a phone" {
  tab = open_problem(race())
  tab.resize(360, 740)
  for screen in ["Scores", "Results", "Smaller set"] {
    go_to(tab, screen)
    expect not tab.overflows_horizontally(css("html"))
  }
}

test "a form for the first limit is refused once another tab has set one" {
  (tab, other) = (open_tab("/"), open_tab("/"))
  tab.click("Set a time limit")
  set_limit(other, "1 s")
  tab.type("Time limit", "2 s")
  tab.click("Save limit")
  expect tab.has_text(css("dialog"), "Another tab has changed this since you opened it.")
  expect other.is_visible("Time limit: 1 s")
}

test "the range is green only if the limit is in it, and otherwise says which side that's on" {
  set_time_limit(120s)
  (limit, said) = each(
    ("399 ms", "The limit of 399 ms is below the range."),
    ("400 ms", ""),
    ("1,799 ms", ""),
    ("1,800 ms", "The limit of 1,800 ms is above the range."),
  )
  tab = open_problem(race())
  set_limit(tab, limit)
  expect range(tab)[0] == "Limits from 400 ms to 1,799 ms work"
  expect tab.texts(css(".limit-range .outside")).join("") == said
  expect tab.is_visible(css(".limit-range.met")) == said.is_empty()
}

test "with no range, the limit is on neither side of it, and it isn't green" {
  var problem = race()
  rerun(edit problem, "Fast", "c", :accepted, 2_000)
  tab = open_problem(problem)
  expect range(tab)[0] == "No limit is known to work"
  expect tab.count(css(".limit-range.met, .limit-range .outside")) == 0
}
