import test_tabs { css }
import ../helpers { figure, fund, new_tab }

with test_tabs

test "the town is dark at first, and a discovery lights its own windows" {
  tab = new_tab()
  expect tab.count(css(".windows.lit")) == 0 and figure(tab, "lit") == "0%"
  fund(tab, "Carbon spark")
  tab.click("Next year")
  expect figure(tab, "lit") == "0%"

  tab.click("Skip ahead")
  expect figure(tab, "lit") == "1%"
  expect tab.attribute(css(".near .windows.lit"), "data-circuit") == "carbon_spark"
  expect tab.count(css(".premises[data-owner=you] .pane.lit")) == 2
  expect tab.count(css(".pane.lit")) == 2
}
