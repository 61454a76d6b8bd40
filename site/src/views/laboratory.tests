import test_tabs { css }
import ../helpers { figure, go_to, new_tab }

with test_tabs

test "each expansion raises the lectures, and the institute is the last" {
  tab = new_tab("Publish it")
  go_to(tab, 1845)
  expect (figure(tab, "cash"), figure(tab, "income")) == ("£6,699", "£266")
  for (price, income) in [("£250", "£290"), ("£1,200", "£338"), ("£5,000", "£386")] {
    expect figure(tab, "expand").starts_with("Expand for {price} ")
    tab.click(css("#expand"))
    expect figure(tab, "income") == income
  }

  expect figure(tab, "cash") == "£249" and tab.texts(css(".laboratory h2")) == ["Your institute"]
  expect tab.texts(css(".benches li")) == ["4 free benches: nothing you can fund now"]
  expect not tab.is_visible(css("#expand"))
}
