import test_tabs { css, open_tab }

with test_tabs

test "the page opens on the whole of the sample season" {
  tab = open_tab("/")
  expect tab.texts(css(".period")) == ["Apr 1 – Jun 30, 2026"]
  expect tab.count(css(".city .lane")) == 12
}

test "the timeline zooms from months to minutes" {
  tab = open_tab("/")
  tab.click("10 min")
  expect tab.texts(css(".tick")).all(label => label.has(':'))
  tab.click("Season")
  expect tab.texts(css(".period")) == ["Apr 1 – Jun 30, 2026"]
}
