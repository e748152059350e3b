import test_tabs { css, open_tab }
import ./rules/bank { Bank }
import ./rules/ids { ProblemId }
import ./rules/problem { Problem }
import ./rules/solution { Intent }
import ./rules/test_case { Input }
import ./steps { add_test, go_to, open_screen, scores, store_bank }

with test_tabs

test "a first visit shows the sample's scores beside what each deserves" {
  tab = open_tab("/")
  expect tab.texts(css(".score")) == ["100", "53", "11", "34", "0", "34", "53–100"]
  expect tab.texts(css(".deserved")) == ["100", "53", "11", "11", "0", "34", "53"]
  expect tab.texts(css(".tile"))[12..16] == ["11", "23 undeserved", "0", "0"]
  expect tab.texts(css(".finding strong")) == [
    "32-bit sums slips through group 2, for 23 points",
    "Slow input is undecided in group 4",
    "7 tests add nothing",
  ]
}

test "Undo and Redo step through the changes, and a toast's Undo goes at the next change" {
  tab = open_tab("/")
  expect tab.is_disabled("Undo last change")
  go_to(tab, "Tests")
  tab.click("Delete 01-sample")
  expect tab.is_visible("Undo")
  add_test(tab, "13", "1", "1")
  expect not tab.is_visible("Undo")
  tab.press("ctrl+z")
  expect tab.count(css(".test-name")) == 11
  tab.click("Undo last change")
  expect tab.is_visible("01-sample") and tab.is_disabled("Undo last change")
  tab.click("Redo")
  expect not tab.is_visible("01-sample")
}

test "the sample is called one until something has been saved" {
  tab = open_tab("/")
  tab.click("Start your own problem")
  tab.type("Name", "Rice Cakes")
  tab.click("Save problem")
  expect tab.texts(css(".problem-head p")) == ["0 tests · 0 groups · 0 solutions · 0 points"]
}

test "every screen fits a phone" {
  tab = open_tab("/")
  tab.resize(360, 740)
  for screen in ["Scores", "Results", "Tests", "Groups", "Smaller set"] {
    go_to(tab, screen)
    expect not tab.overflows_horizontally(css("html"))
  }
}

// Group k holds tests 1 to 25k, and solution s fails only the tests numbered 10s and 10s + 1.
fn large_bank() -> Bank {
  var problem = Problem(ProblemId(1), "Large")
  n = problem.add_dimension("N")
  for k in 1..=8 { problem.add_group(10, Map.of_pairs([(n, 25 * k)])) }
  for s in 0..20 { problem.add_solution("s{s}", Intent { kind: :wrong }) }
  for number in 1..=200 {
    test = problem.add_test("{number}", Input { sizes: Map.of_pairs([(n, number)]) })
    for s, solution in copy problem.solutions {
      problem.record(
        test,
        solution.id,
        if s > 0 and number / 2 == 5 * s { :wrong_answer } else { :accepted },
      )
    }
  }

  Bank { problems: [problem], last_id: 1 }
}

test "a problem with 200 tests and 20 solutions is scored and trimmed" {
  set_time_limit(120s)
  by_hand = "80 0 0 10 10 10 20 20 30 30 30 40 40 50 50 50 60 60 70 70"
  tab = open_tab("/")
  store_bank(tab, large_bank())
  expect scores(tab) == by_hand
  go_to(tab, "Smaller set")
  tab.click("Delete 176 tests")
  expect scores(tab) == by_hand
}

test "clicking and typing at random never breaks the page" {
  set_time_limit(120s)
  tab = open_screen(each("Scores", "Results", "Tests", "Groups", "Smaller set"))
  tab.run_random_steps(40)
}
