import test_tabs { css }
import ../helpers { before_late_lamp, figure, history_until, new_tab, resume }
import ../rules/inventions { Invention }
import ./words { pounds, short_name }

with test_tabs

test "a quarter that's sold takes its part of the royalties with it" {
  tab = new_tab("Sell licences")
  expect tab.texts(css(".rights li")) == ["You all £3"]

  // That's 70% of a quarter of £3 for 14 years.
  tab.click("Sell ¼ to Thorne for £7")
  expect tab.texts(css(".rights li")) == ["You ¾ £2", "Thorne ¼ £1"]
  expect (figure(tab, "cash"), figure(tab, "income")) == ("£607", "£151")

  tab.click("Buy ¼ from Thorne for £11")
  expect tab.texts(css(".rights li")) == ["You all £3"] and figure(tab, "cash") == "£596"
}

test "the last quarter isn't offered for sale" {
  tab = new_tab("Sell licences")
  for _ in 0..3 { tab.click(css("#sell")) }
  expect tab.texts(css(".rights li")) == ["You ¼ £0", "Thorne ¾ £3"]
  expect not tab.is_visible(css("#sell"))
}

test "royalties stop in the year that the card states" {
  tab = new_tab("Sell licences")
  expect tab.is_visible("Royalties of £3 this year. They stop in 1835.")
  for _ in 1821..1834 { tab.click("Next year") }
  expect tab.is_visible(css(".rights"))

  tab.click("Next year")
  expect tab.is_visible("You found it in 1821. Its patent expired in 1835, so it's free to use.")
  expect not tab.is_visible(css(".rights"))
  expect tab.attribute("Twitching wire", "data-standing") == "expired"
    and tab.is_visible("You · expired")
  expect tab.count(
    css(
      ".gazette li",
      text: "1835 The patent on Twitching wire expired, and its royalties stopped.",
    )
  ) == 1

  // All that's left is the trade, and 40% of the wire's £15 market.
  expect figure(tab, "income") == "£146"
}

test "in 1871 a patent's card gives its holders and its expiry, and no royalties" {
  tab = before_late_lamp()
  tab.click("Next year")
  tab.click("Sell licences")
  expect tab.texts(css(".rights p")) == ["The patent runs until 1885, but payments have ended."]
  expect tab.texts(css(".rights li")) == ["You all"]
  expect not tab.has_text(css("#card"), "this year")
}

test "every card gives the royalties that are then paid, and in 1871 there are none" {
  set_time_limit(120s)
  history = history_until(each(1870, 1871), :patenting)
  var game = history.replay()
  (year, registry) = (game.year, copy game.registry)
  if year < 1871 { game.play(:end_year) }

  tab = resume(history)
  in_force = Invention.all.filter(it => registry.patent(it)?.is_in_force(year) == true)
  expect in_force.size > 3
  for invention in in_force {
    patent = registry.patent(invention) else panic("it's in force")
    paid = game.books.payments
      .filter(it => it.year == year and it.reason is :royalty(under, _) and under == invention)
      .sum(it => it.pounds)
    tab.click(invention.label)
    holder = "{short_name(patent.inventor())} all"
    expect tab.texts(css(".rights p, .rights li"))
      == if year < 1871 {
        [
          "Royalties of {pounds(paid)} this year. They stop in {patent.expires}.",
          "{holder} {pounds(paid)}",
        ]
      } else {
        ["The patent runs until {patent.expires}, but payments have ended.", holder]
      }
  }
}

test "the odd pound of a royalty comes round to the player's quarter" {
  tab = new_tab("Sell licences")
  for _ in 0..3 { tab.click("Sell ¼ to Thorne for £7") }
  expect figure(tab, "cash") == "£621"

  // The town pays £3 a year, and from 1823 Thorne's cell pays £9 too.
  for (yours, thornes) in [(0, 3), (1, 2), (1 + 2, 2 + 7)] {
    expect tab.texts(css(".rights li")) == ["You ¼ £{yours}", "Thorne ¾ £{thornes}"]
    tab.click("Next year")
  }

  // That includes £6 of the £22 that Quill pays for a licence to copy the cell.
  tab.click("Next year")
  expect (figure(tab, "year"), figure(tab, "cash")) == ("1825", "£1,267")
}
