// Steps that the page tests share.
import json
import test_tabs { BrowserTab, css, open_tab, role }
import ./rules/bank { Bank }
import ./rules/problem { Problem }

pub fn go_to(tab: BrowserTab, screen: Str) { tab.click(role(:tab, screen)) }

pub fn scores(tab: BrowserTab) -> Text {
  go_to(tab, "Scores")
  tab.texts(css(".score")).join(" ")
}

pub fn add_test(tab: BrowserTab, name: Str, n: Str, q: Str) {
  tab.click("Add test")
  tab.type("Name", name)
  tab.type("N =", n)
  tab.type("Q =", q)
  tab.click("Save test")
}

pub const sample_scores = "100 53 11 34 0 34 53–100"

// Clicks a cell of the results. Rows and columns count from 1, as the sample's tests do.
pub fn select_result(tab: BrowserTab, test: Int, solution: Int) {
  tab.click(css("tbody tr[aria-rowindex='{test + 1}'] > :nth-child({solution + 1})"))
}

pub fn choose(tab: BrowserTab, item: Str) {
  tab.click("Problems")
  tab.click(item)
}

pub fn add_size(tab: BrowserTab, name: Str) {
  tab.click("Edit name and sizes")
  tab.click("Add a size")
  tab.type("Size 3", name)
  tab.click("Save problem")
}

pub fn set_max_a(tab: BrowserTab, test: Str, size: Str) {
  go_to(tab, "Tests")
  tab.click("Edit {test}")
  tab.type("max A =", size)
  tab.click("Save test")
}

// Leaves 01-sample alone in group 1. Tests 02, 03 and 04 are out of it only for want of a max A.
pub fn limit_max_a(tab: BrowserTab) {
  add_size(tab, "max A")
  go_to(tab, "Groups")
  tab.click("Edit group 1")
  tab.type("max A ≤", "100")
  tab.click("Save group")
  set_max_a(tab, "01-sample", "5")
}

pub fn open_text(tab: BrowserTab, text: Str) {
  tab.add_file("chosen.json", "application/json", text.bytes)
  tab.type(css("input[type=file]"), "chosen.json")
}

pub fn open_problem(problem: Problem) -> BrowserTab {
  tab = open_tab("/")
  tab.store(:unsent, "bank", json.encode(Bank { problems: [problem], last_id: 1 }))
  tab
}

pub fn set_limit(tab: BrowserTab, limit: Str) {
  go_to(tab, "Scores")
  tab.click(css(".time-limit"))
  tab.type("Time limit", limit)
  tab.click("Save limit")
}

// What the results show for one solution, counting from 1, on each test.
pub fn column(tab: BrowserTab, solution: Int) -> List<Text> {
  go_to(tab, "Results")
  tab.texts(css("tbody tr[aria-rowindex] > :nth-child({solution + 1})"))
}

pub fn record_log(tab: BrowserTab, solution: Int, lines: [Str]) {
  go_to(tab, "Results")
  select_result(tab, 1, solution)
  tab.click("Paste a judge's log")
  tab.type("Judge's log", lines.join("\n"))
  tab.click(css("dialog button.primary"))
}

// The range of limits, and then what sets its ends or is in its way.
pub fn range(tab: BrowserTab) -> List<Text> {
  go_to(tab, "Scores")
  tab.texts(css(".limit-range strong, .limit-range p"))
}
