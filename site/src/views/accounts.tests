import test_tabs { BrowserTab, css }
import ../helpers { figure, fund, go_to, history_until, idle_history, new_tab, resume, tips_after }
import ../rules/game { Move }
import ../rules/history { History }

with test_tabs

test "the accounts split this year's income by invention and by kind" {
  tab = new_tab("Sell licences")
  tab.click("Accounts")
  expect tab.texts(css(".accounts .amount")) == ["£9", "£0", "£3", "£0", "£0", "£12"]
  expect tab.count(css(".receipts rect")) == 0
}

fn row(tab: BrowserTab, invention: Str) -> List<Text> {
  tab.texts(css("tr:has([aria-label='Show {invention}']) .amount"))
}

test "royalties that are owed come off a row, and a quarter of a rival's patent gets its own" {
  // The player patents the glowing wire, whose market is £25. It builds on Bellamy's patent.
  tab = new_tab("Publish it")
  go_to(tab, 1824)
  fund(tab, "Glowing wire")
  go_to(tab, 1827)
  for button in ["Sell licences", "Carbon spark", "Accounts"] { tab.click(button) }
  expect row(tab, "Glowing wire") == ["£15", "£0", "£6", "£0", "−£4", "£17"]
  expect row(tab, "Carbon spark").is_empty()

  // Bellamy's spark has £3 from the town and that £4, and this year a quarter gets £1 of each.
  tab.click(css("#buy"))
  expect row(tab, "Carbon spark") == ["£0", "£0", "£2", "£0", "£0", "£2"]
}

test "the chart stacks each year's receipts, and its key adds them up" {
  tab = new_tab("Publish it")
  for _ in 0..2 { tab.click("Next year") }
  tab.click("Accounts")
  expect tab.texts(css(".receipts .key")) == [
    "Instrument trade £280",
    "Lectures £60",
    "Products £12",
    "Licences and royalties £0",
    "Quarters sold £0",
  ]

  // The plot is 140 high for £200 and stands at 150, and £30 of lectures go on £140 of trade.
  lectures = css("[data-year='1822'] [data-source=lectures]")
  expect tab.attribute(lectures, "height")?.to_float()?.round() == 21.0
  expect tab.attribute(lectures, "y")?.to_float()?.round() == 31.0
  expect tab.count(css("[data-year='1823'] rect")) == 0
}

test "a quarter's price is among the receipts as soon as it's sold" {
  tab = new_tab("Sell licences")
  for _ in 0..3 { tab.click(css("#sell")) }
  tab.click("Accounts")
  expect tab.is_visible("Quarters sold £21") and tips_after(tab, "Accounts") == ["1821: £21"]
  expect tab.count(css("[data-year='1821'] [data-source=quarters]")) == 1
  tab.click("Undo")
  expect tab.is_visible("Quarters sold £14")
}

test "late in a game, the accounts agree with the top bar" {
  tab = resume(history_until(1860))
  tab.click("Accounts")
  expect tab.is_visible("With £140 from making instruments, that's {figure(tab, "income")} a year.")
}

test "each year's receipts can be read with the keyboard" {
  tab = new_tab("Publish it")
  for _ in 0..2 { tab.click("Next year") }
  tab.click("Accounts")
  expect tips_after(tab, "Accounts") == ["1821: £176", "1822: £176"]
}

test "the accounts of 1871, and no earlier ones, say that their sums aren't paid" {
  year = each(1870, 1871)
  tab = resume(history_until(year))
  tab.click("Accounts")
  expect tab.is_visible("Payments have ended, so the sums for 1871 are only on paper.")
    == (year == 1871)
}

test "the player's copy has a row once it's finished, and is in the year's sum" {
  moves: List<Move> = [:disclose(:wire, :publish), :end_year, :end_year, :fund_copy(:cell)]
  tab = resume(idle_history(1826, moves))
  tab.click("Accounts")
  expect row(tab, "Constant cell").is_empty()

  tab.click("Next year")
  expect row(tab, "Constant cell") == ["£12", "£0", "£0", "£0", "£0", "£12"]
  expect tab.is_visible("Thorne · out · your copy")
  expect tab.is_visible("With £140 from making instruments, that's {figure(tab, "income")} a year.")
}

test "a licence fee that's paid to the player's own quarters is in the price and the receipts" {
  tab = resume(History(94, [:disclose(:wire, :publish)]))
  go_to(tab, 1825)
  for patented in ["Spur wheel", "Silk-covered wire"] {
    tab.click(patented)
    for _ in 0..3 { tab.click(css("#buy")) }
  }

  for control in ["Rocking engine", "Accounts"] { tab.click(control) }
  expect figure(tab, "cash") == "£1,292" and tab.is_visible("Licences and royalties £0")
  tab.click("Fund it for £948 · 3 years")
  expect figure(tab, "cash") == "£463" and tab.is_visible("Licences and royalties £119")
}
