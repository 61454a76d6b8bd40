import test_tabs { css }
import ../helpers { fund, go_to, new_tab }

with test_tabs

test "the paper reports what has happened, newest first, and nothing that's to come" {
  tab = new_tab("Sell licences")
  fund(tab, "Constant cell")
  expect tab.texts(css(".gazette li span")) == [
    "You began work on Constant cell.",
    "You patented Twitching wire, until 1835.",
    "You discovered Twitching wire.",
  ]
}

test "a rival's invention is reported when it creates demand for the player's device" {
  tab = new_tab("Publish it")
  fund(tab, "Constant cell")
  tab.click("Skip ahead")
  tab.click("Keep it secret")
  expect tab.count(css(".gazette .yours")) == 5
  for _ in 1823..1835 { tab.click("Next year") }

  // The telegraph's market is £80 and the engine's is £60. Half of each goes on cells.
  expect tab.is_visible("Needle telegraph added £40 a year to the demand for your Constant cell.")
  expect tab.is_visible("Rocking engine added £30 a year to the demand for your Constant cell.")
  tab.click("Constant cell")

  // The cell has been copied by now, so the player has 40% of that demand.
  expect tab.texts(css(".invention .figures dd")) == ["£100", "£40", "0"]
}

test "a craze is announced when it begins, for as long as it lasts" {
  tab = new_tab()
  for year in 1821..1840 {
    expect tab.is_visible("A craze for signals, until 1839") == (1834 <= year < 1839)
    tab.click("Next year")
  }
}

test "a copy's start and finish are reported, and stand out when it's of the player's secret" {
  tab = new_tab()
  go_to(tab, 1824)
  began = "1821 Thorne began a copy of your Twitching wire, due in 1825."
  expect tab.texts(css(".gazette li")) == [began, "1821 You discovered Twitching wire."]

  is_published = each(false, true)
  if is_published {
    for button in ["Publish it…", "Publish it"] { tab.click(button) }
  }

  tab.click("Next year")
  ending = if is_published { "" } else { ", and the secret is out" }
  stories = tab.texts(css(".gazette .yours"))
  expect stories.first() == "1825 Thorne finished a copy of your Twitching wire{ending}."
  expect stories.last() == began
}

test "the player's own copy is reported too" {
  tab = new_tab("Sell licences")
  go_to(tab, 1823)
  for button in ["Constant cell", "Copy it for £210 · 4 years"] { tab.click(button) }
  expect tab.texts(css(".gazette li span"))[0]
    == "You began a copy of Thorne's Constant cell, due in 1827."
  go_to(tab, 1827)
  expect tab.is_visible("You finished a copy of Thorne's Constant cell, and the secret is out.")
}
