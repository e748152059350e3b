// Steps that the page tests share.
import json
import test_tabs { BrowserTab, css, open_tab, role }
import ./rules/bank { Bank, first_bank }
import ./rules/problem { Problem }

pub fn go_to(tab: BrowserTab, screen: Str) { tab.click(role(:tab, screen)) }

pub fn open_screen(screen: Str) -> BrowserTab {
  tab = open_tab("/")
  go_to(tab, screen)
  tab
}

pub fn scores(tab: BrowserTab) -> Text {
  go_to(tab, "Scores")
  tab.texts(css(".score")).join(" ")
}

pub fn add_test(tab: BrowserTab, name: Str, n: Str, q: Str) {
  tab.click("Add test")
  tab.type("Name", name)
  tab.type("N =", n)
  tab.type("Q =", q)
  tab.click("Save test")
}

pub fn edit_test(tab: BrowserTab, test: Str, field: Str, typed: Str) {
  go_to(tab, "Tests")
  tab.click("Edit {test}")
  tab.type(field, typed)
  tab.click("Save test")
}

// The tests that have a row under Tests, from the top.
pub fn test_names(tab: BrowserTab) -> List<Text> { tab.texts(css(".test-name strong")) }

pub fn tick(tab: BrowserTab, names: [Str]) {
  for name in names { tab.click("Tick {name}") }
}

pub fn ticked(tab: BrowserTab) -> List<Text> {
  test_names(tab).filter(name => tab.is_checked("Tick {name}"))
}

// The sample's tests are numbered, so "01 05" stands for 01-sample and 05-mid-random.
pub fn numbers(names: [Text]) -> Text { names.map(name => name[..2]).join(" ") }

pub const sample_scores = "100 53 11 34 0 34 53–100"

pub fn choose(tab: BrowserTab, item: Str) {
  tab.click("Problems")
  tab.click(item)
}

pub fn add_size(tab: BrowserTab, name: Str) {
  tab.click("Edit name and sizes")
  tab.click("Add a size")
  tab.type("Size 3", name)
  tab.click("Save problem")
}

// Leaves 01-sample alone in group 1. Tests 02, 03 and 04 are out of it only for want of a max A.
pub fn limit_max_a(tab: BrowserTab) {
  add_size(tab, "max A")
  go_to(tab, "Groups")
  tab.click("Edit group 1")
  tab.type("max A ≤", "100")
  tab.click("Save group")
  edit_test(tab, "01-sample", "max A =", "5")
}

pub fn open_text(tab: BrowserTab, text: Str) {
  tab.add_file("chosen.json", "application/json", text.bytes)
  tab.type(css("input[type=file]"), "chosen.json")
}

// Each of these three saves as another tab would. A tab that's frozen doesn't hear of that.
pub fn store_text(tab: BrowserTab, text: Str, is_heard: Bool = true) {
  tab.store(:unsent, "bank", text, is_heard: is_heard)
}

pub fn store_bank(tab: BrowserTab, bank: Bank, is_heard: Bool = true) {
  store_text(tab, json.encode(bank), is_heard: is_heard)
}

pub fn store_problem(tab: BrowserTab, problem: Problem, is_heard: Bool = true) {
  store_bank(tab, Bank { problems: [problem], last_id: 1 }, is_heard: is_heard)
}

pub fn stored_text(tab: BrowserTab) -> Text? { tab.stored(:unsent, "bank") }

// The bank that a later visit would find.
pub fn stored_bank(tab: BrowserTab) -> Bank {
  stored_text(tab).map(text => json.decode<Bank>(text)) else first_bank()
}

pub fn open_problem(problem: Problem) -> BrowserTab {
  tab = open_tab("/")
  store_problem(tab, problem)
  tab
}

pub fn set_limit(tab: BrowserTab, limit: Str) {
  go_to(tab, "Scores")
  tab.click(css(".time-limit"))
  tab.type("Time limit", limit)
  tab.click("Save limit")
}

// The range of limits, and then what sets its ends or is in its way.
pub fn range(tab: BrowserTab) -> List<Text> {
  go_to(tab, "Scores")
  tab.texts(css(".limit-range strong, .limit-range p"))
}

// The tests that have a row under Results, from the top.
pub fn result_rows(tab: BrowserTab) -> List<Text> { tab.texts(css(".result-test > :first-child")) }

// ARIA and CSS count from 1, and the heading and the tests' names come first.
pub fn row_selector(tab: BrowserTab, test: Str) -> Text {
  at = result_rows(tab).find(test) else panic("{test} has no row")
  "tr[aria-rowindex='{at + 2}']"
}

fn column_selector(tab: BrowserTab, solution: Str) -> Text {
  at = tab.texts(css(".results th")).find(solution) else panic("{solution} has no column")
  ":nth-child({at + 1})"
}

// A cell of the results, as a target.
pub fn cell(tab: BrowserTab, test: Str, solution: Str) -> Text {
  css("{row_selector(tab, test)} > {column_selector(tab, solution)}")
}

pub fn select_result(tab: BrowserTab, test: Str, solution: Str) {
  tab.click(cell(tab, test, solution))
}

// Each solution's verdict on one test.
pub fn row(tab: BrowserTab, test: Str) -> Text {
  tab.texts(css("{row_selector(tab, test)} .verdict")).join(" ")
}

// What Results shows for one solution on each test.
pub fn column(tab: BrowserTab, solution: Str) -> List<Text> {
  go_to(tab, "Results")
  tab.texts(css("tbody tr[aria-rowindex] > {column_selector(tab, solution)}"))
}

pub fn results(tab: BrowserTab, tests: [Str], solution: Str) -> List<Text> {
  go_to(tab, "Results")
  tests.flat_map(test => tab.texts(cell(tab, test, solution)))
}

pub fn result_of(tab: BrowserTab, test: Str, solution: Str) -> Text {
  results(tab, [test], solution)[0]
}

pub fn open_time(tab: BrowserTab, test: Str, solution: Str) {
  go_to(tab, "Results")
  select_result(tab, test, solution)
  tab.click("Type a time")
}

pub fn paste_log(tab: BrowserTab, solution: Str, lines: [Str]) {
  go_to(tab, "Results")
  select_result(tab, result_rows(tab)[0], solution)
  tab.click("Paste a judge's log")
  tab.type("Judge's log", lines.join("\n"))
}

pub fn record_log(tab: BrowserTab, solution: Str, lines: [Str]) {
  paste_log(tab, solution, lines)
  tab.click(css("dialog button.primary"))
}
