import test_tabs { css, open_tab }

with test_tabs

test "a first visit shows the sample's scores beside what each deserves" {
  tab = open_tab("/")
  expect tab.texts(css(".score")) == ["100", "53", "11", "34", "0", "34", "53–100"]
  expect tab.texts(css(".deserved")) == ["100", "53", "11", "11", "0", "34", "53"]
  expect tab.texts(css(".tile"))[12..16] == ["11", "23 undeserved", "0", "0"]
  expect tab.texts(css(".finding strong"))
    == ["32-bit sums slips through group 2, for 23 points", "Slow input is undecided in group 4"]
}
