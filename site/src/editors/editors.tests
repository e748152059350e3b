// Forms that are open while another tab changes the same problem.
import test_tabs { css, open_tab }
import ../steps { go_to }

with test_tabs

test "changing a group's points doesn't put back a limit that another tab has changed" {
  (tab, other) = (open_tab("/"), open_tab("/"))
  for each_tab in [tab, other] {
    go_to(each_tab, "Groups")
    each_tab.click("Edit group 1")
  }

  other.type("N ≤", "50")
  other.click("Save group")
  tab.type("Points", "12")
  tab.click("Save group")
  expect other.texts(css(".limit"))[0] == "N ≤ 50"
}
