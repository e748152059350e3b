// Deleting a test whose TLE counts as missing at the present limit.
import test_tabs { BrowserTab, css, open_tab }
import ./steps { add_test, go_to, record_log, sample_scores, scores, set_limit }

with test_tabs

const about_plain_loop = "The TLE on 11-large-wide counts as missing at this limit, but may be the only catch of Plain loop in group 4."

fn open_at_raised_limit() -> BrowserTab {
  tab = open_tab("/")
  for limit in ["1 s", "2 s"] { set_limit(tab, limit) }
  expect scores(tab) == "100 53–100 11–34 34 0 34 53–100"
  go_to(tab, "Tests")
  tab
}

fn has_test(tab: BrowserTab, name: Str) -> Bool { tab.texts(css(".test-name strong")).has(name) }

test "the only test that timed a solution out at a lower limit is asked about" {
  tab = open_at_raised_limit()
  tab.click("Delete 11-large-wide")
  expect tab.is_visible(about_plain_loop)
  tab.click("Keep it")
  expect has_test(tab, "11-large-wide")
  set_limit(tab, "1 s")
  expect scores(tab) == sample_scores
}

test "two such tests are asked about together, but not for a group where another test catches" {
  tab = open_at_raised_limit()
  for name in ["05-mid-random", "06-mid-wide"] { tab.click("Tick {name}") }
  tab.click("Delete 2 tests")
  expect tab.is_visible(
    "The TLEs on 05-mid-random and 06-mid-wide count as missing at this limit, but may be the only catch of All pairs in group 2."
  )
  tab.click("Keep them")
  tab.click("Delete 05-mid-random")
  expect tab.is_visible("Deleted 05-mid-random.") and not tab.is_visible("Keep it")
  tab.click("Delete 06-mid-wide")
  expect tab.is_visible(
    "The TLE on 06-mid-wide counts as missing at this limit, but may be the only catch of All pairs in group 2."
  )
}

test "so is a TLE that was stopped just short of the limit, and it goes after a yes" {
  tab = open_tab("/")
  set_limit(tab, "1 s")
  record_log(tab, "Plain loop", ["11-large-wide: TLE 998 ms"])
  expect scores(tab) == "100 53–100 11 34 0 34 53–100"
  go_to(tab, "Tests")
  tab.click("Delete 11-large-wide")
  expect tab.is_visible(about_plain_loop)
  tab.click("Delete anyway")
  expect not has_test(tab, "11-large-wide")
  tab.click("Undo")
  expect has_test(tab, "11-large-wide") and scores(tab) == "100 53–100 11 34 0 34 53–100"
}

test "a catch is asked about even if such a TLE is left, and both are told if they go together" {
  tab = open_at_raised_limit()
  record_log(tab, "All pairs", ["06-mid-wide: TLE"])
  go_to(tab, "Tests")
  tab.click("Delete 06-mid-wide")
  expect tab.is_visible("No test but 06-mid-wide catches All pairs in group 2.")
  tab.click("Keep it")
  for name in ["05-mid-random", "06-mid-wide", "11-large-wide"] { tab.click("Tick {name}") }
  tab.click("Delete 3 tests")
  expect tab.is_visible("No test but 06-mid-wide catches All pairs in group 2. {about_plain_loop}")
}

test "such a TLE is asked about on a test that's in no group" {
  tab = open_at_raised_limit()
  add_test(tab, "13-huge", "300000", "1")
  record_log(tab, "Prefix sums", ["13-huge: TLE 1.5 s"])
  go_to(tab, "Tests")
  tab.click("Delete 13-huge")
  expect tab.is_visible(
    "The TLE on 13-huge counts as missing at this limit, but may be the only catch of Prefix sums."
  )
}

test "a test isn't deleted if another tab has left it with the last such TLE, unasked" {
  (tab, other) = (open_at_raised_limit(), open_tab("/"))
  for name in ["06-mid-wide", "11-large-wide"] { tab.click("Tick {name}") }
  tab.click("Delete 2 tests")
  go_to(other, "Tests")
  other.click("Delete 05-mid-random")
  tab.click("Delete anyway")
  expect tab.is_visible("The results have changed meanwhile, so no test was deleted.")
  expect has_test(other, "06-mid-wide") and has_test(other, "11-large-wide")
}
