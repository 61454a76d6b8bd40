import test_tabs { css }
import ../helpers { fund, new_tab }

with test_tabs

test "the paper reports what has happened, newest first, and nothing that's to come" {
  tab = new_tab("Sell licences")
  fund(tab, "Constant cell")
  expect tab.texts(css(".gazette li span")) == [
    "You began work on Constant cell.",
    "You patented Twitching wire, until 1835.",
    "You discovered Twitching wire.",
  ]
}

test "a rival's invention is reported when it creates demand for the player's device" {
  tab = new_tab("Publish it")
  fund(tab, "Constant cell")
  tab.click("Skip ahead")
  tab.click("Keep it secret")
  expect tab.count(css(".gazette .yours")) == 5
  for _ in 1823..1835 { tab.click("Next year") }

  // The telegraph's market is £80 and the engine's is £60. Half of each goes on cells.
  expect tab.is_visible("Needle telegraph added £40 a year to the demand for your Constant cell.")
  expect tab.is_visible("Rocking engine added £30 a year to the demand for your Constant cell.")
  tab.click("Constant cell")

  // The cell has been copied by now, so the player has 40% of that demand.
  expect tab.texts(css(".invention .figures dd")) == ["£100", "£40", "0"]
}

test "a craze is announced when it begins, for as long as it lasts" {
  tab = new_tab()
  for year in 1821..1840 {
    expect tab.is_visible("A craze for signals, until 1839") == (1834 <= year < 1839)
    tab.click("Next year")
  }
}
