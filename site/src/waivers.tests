// Letting rivals use a patent free, as the player sees it. These games are in the first town,
// unless they name another.
import test_tabs { BrowserTab, css, open_tab }
import ./helpers {
  before_late_lamp, figure, fund, go_to, history_until, idle_until, marks, new_tab, resume,
  save_key,
}
import ./rules/game { Move }
import ./rules/history { History }
import ./rules/inventions { Invention }

with test_tabs

const let_off = "Let rivals use it free"

fn gives_up(pounds: Int) -> Text { "You'd give up £{pounds} of this year's income." }

fn purse(tab: BrowserTab) -> (Text, Text) { (figure(tab, "cash"), figure(tab, "income")) }

// The Rivals tab has to be showing.
fn plans_of(tab: BrowserTab, rival: Str) -> Text {
  tab.texts(css("tr:has(.who[data-owner={rival}]) .plans")).join("")
}

test "in 1821 it costs nothing yet, and the rivals change their plans at once" {
  set_time_limit(120s)
  tab = new_tab("Sell licences")
  tab.click("Rivals")
  expect figure(tab, "forgone") == gives_up(0)
  expect plans_of(tab, "bellamy") == "Saving up"
  expect plans_of(tab, "okoro").starts_with("Wants Carbon spark,")

  tab.click(let_off)
  expect purse(tab) == ("£600", "£152") and not tab.is_visible(css("dialog"))
  expect plans_of(tab, "bellamy").starts_with("Wants Carbon spark,")
  expect plans_of(tab, "okoro").starts_with("Wants Iron magnet,")

  go_to(tab, 1822)
  expect plans_of(tab, "bellamy") == "At work on Carbon spark"
  expect plans_of(tab, "okoro") == "At work on Iron magnet" and figure(tab, "cash") == "£752"

  go_to(tab, 1834)
  expect figure(tab, "income") == "£152" and tab.is_visible(css("#waived"))
  go_to(tab, 1835)
  expect figure(tab, "income") == "£146" and not tab.is_visible(css("#waived"))
  go_to(tab, 1871)
  expect (figure(tab, "cash"), figure(tab, "renown")) == ("£7,994", "0")
}

test "in 1824 this year's royalties from rivals go at once" {
  tab = idle_until(1824, wire: :patent)
  expect figure(tab, "forgone") == gives_up(18) and purse(tab) == ("£1,175", "£170")
  expect tab.texts(css(".rights li")) == ["You all £21"]

  tab.click(let_off)
  expect purse(tab) == ("£1,175", "£152") and tab.texts(css(".rights li")) == ["You all £3"]
  expect tab.is_visible("Royalties of £3 this year. They stop in 1835.")
  expect figure(tab, "waived") == "You've let rivals use it free since 1824."
  expect not tab.is_visible(let_off) and not tab.is_visible(css("#forgone"))

  tab.click("Accounts")
  expect tab.texts(css("tr:has([aria-label='Show Twitching wire']) .amount"))
    == ["£9", "£0", "£3", "£0", "£0", "£12"]
  go_to(tab, 1825)
  expect figure(tab, "cash") == "£1,327"
}

test "Undo takes it back in that year, and after that it's for good" {
  // That includes £3 from Quill's copy of the cell.
  tab = idle_until(1828, wire: :patent)
  expect figure(tab, "forgone") == gives_up(22) and figure(tab, "income") == "£174"
  tab.click(let_off)
  expect figure(tab, "income") == "£152"

  tab.click("Undo")
  expect figure(tab, "income") == "£174" and not tab.is_visible(css("#waived"))
  tab.click(let_off)
  go_to(tab, 1829)
  expect figure(tab, "cash") == "£2,080" and tab.is_disabled("Undo")
  tab.reload()
  expect figure(tab, "waived") == "You've let rivals use it free since 1828."
}

test "each patent has its own button" {
  tab = new_tab("Sell licences")
  fund(tab, "Iron magnet")
  go_to(tab, 1824)
  tab.click("Sell licences")
  go_to(tab, 1827)
  for button in ["Iron magnet", let_off, "Twitching wire"] { tab.click(button) }
  expect figure(tab, "forgone") == gives_up(18)

  go_to(tab, 1828)
  tab.click("Rivals")
  expect plans_of(tab, "bellamy") == "At work on Induction ring" and figure(tab, "cash") == "£1,746"
}

test "there's no button on an expired patent, a rival's, a secret or a publication" {
  expect idle_until(1834, wire: :patent).is_visible(let_off)
  expect not idle_until(1835, wire: :patent).is_visible(let_off)

  tab = idle_until(1824, wire: :patent)
  tab.click("Silk-covered wire")
  expect tab.is_visible(css(".rights")) and not tab.is_visible(let_off)
  tab.click(css("#buy"))
  expect not tab.is_visible(let_off)

  for choice in [Move.keep_secret(:wire), :disclose(:wire, :publish)] {
    expect not resume(History(1821, [choice])).is_visible(let_off)
  }
}

test "in 1871 there's no button, even on a patent that's in force" {
  tab = before_late_lamp()
  for button in ["Next year", "Sell licences"] { tab.click(button) }
  expect tab.is_visible(css(".rights")) and not tab.is_visible(let_off)
}

test "a game that was saved before there was such a button goes on as it was" {
  tab = open_tab("/")
  years = List.filled(9, Text(`"end_year"`)).join(",")
  tab.store(
    :local,
    save_key,
    `{"seed":1821,"rules":4,"moves":[{"disclose":["wire","patent"]},` + years + "]}",
  )
  tab.reload()
  expect figure(tab, "year") == "1830" and purse(tab) == ("£2,276", "£173")
  expect tab.is_visible(let_off)
}

test "the player gives up only their own part, and the card says who is still paid" {
  // The town pays £3, and rivals £9, £6 and three of £1. Quill's parts are £2 of £9 and £1 of £6.
  tab = idle_until(1824, wire: :patent)
  tab.click(css("#sell"))
  expect tab.texts(css(".rights li")) == ["You ¾ £18", "Quill ¼ £3"]
  expect figure(tab, "forgone") == gives_up(15)
  expect tab.is_visible("Rivals would still pay the part that goes to Quill.")

  tab.click(let_off)
  expect tab.texts(css(".rights li")) == ["You ¾ £3", "Quill ¼ £3"]
  expect figure(tab, "income") == "£152"
  expect tab.is_visible(
    "They still pay the part that goes to Quill. A quarter that you buy back earns only the town's royalties."
  )

  tab.click(css("#buy"))
  expect tab.texts(css(".rights li")) == ["You all £3"]
  expect tab.is_visible("If you sell a quarter, they'll pay the part that goes to its buyer.")
}

test "quarters that are sold afterwards fetch their full price, and rivals pay for them again" {
  tab = idle_until(1824, wire: :patent)
  tab.click(let_off)
  for buyer in ["Quill", "Thorne", "Okoro"] { tab.click("Sell ¼ to {buyer} for £40") }
  expect purse(tab) == ("£1,295", "£150")
  expect tab.is_visible("Royalties of £13 this year. They stop in 1835.")
  expect tab.texts(css(".rights li")) == ["You ¼ £1", "Quill ¼ £4", "Thorne ¼ £5", "Okoro ¼ £3"]
  expect figure(tab, "buy") == "Buy ¼ from Okoro for £63"
}

test "a cheaper copy can put a secret at risk, which the button doesn't say" {
  tab = resume(History(1, [:disclose(:wire, :patent)]))
  fund(tab, "Constant cell")
  go_to(tab, 1823)
  for button in ["Keep it secret", "Twitching wire"] { tab.click(button) }
  expect figure(tab, "forgone") == gives_up(3) and not tab.is_visible(css(".threats"))

  tab.click(let_off)
  expect tab.texts(css(".threats li")) == ["Constant cell At risk"]
  tab.click("Undo")
  expect not tab.is_visible(css(".threats"))

  for button in [let_off, "Next year"] { tab.click(button) }
  expect tab.texts(css(".threats li")) == ["Constant cell Bellamy is copying it until 1827"]
}

test "the web marks it while the patent lasts" {
  tab = idle_until(1833, wire: :patent)
  expect marks(tab, "wire") == ["You · until 1835"]
  tab.click(let_off)
  expect marks(tab, "wire") == ["You · until 1835", "Free to rivals"]
  expect tab.attribute("Twitching wire", "aria-description") == "You · until 1835 · Free to rivals"

  tab.click(css("#sell"))
  go_to(tab, 1834)
  expect marks(tab, "wire") == ["You · until 1835", "Your part is free"]
  go_to(tab, 1835)
  expect marks(tab, "wire") == ["You · expired"]
}

test "the Gazette has the decision under its year, unless it's undone" {
  story = "1824 You let rivals use your patent on Twitching wire free."
  tab = idle_until(1824, wire: :patent)
  tab.click(let_off)
  expect tab.texts(css(".gazette li"))[0] == story
  tab.click("Undo")
  expect not tab.texts(css(".gazette li")).has(story)

  tab.click(let_off)
  go_to(tab, 1825)
  expect tab.texts(css(".gazette li")).filter(it => it.starts_with("1824"))[..3] == [
    "1824 Okoro began work on Iron magnet, building on your Twitching wire.",
    "1824 Quill began a copy of Thorne's Constant cell, due in 1828.",
    story,
  ]
}

test "a patent that's let off in 1870 still says so in 1871" {
  var history = history_until(1870, :patenting)
  game = history.replay()
  patented = Invention.all.last_where(
    it => game.can_waive(it) and game.registry.patent(it)?.is_in_force(1871) == true
  ) else panic("the player has no patent that outlasts the game")
  history.add(:waive(patented))
  history.add(:end_year)
  for found in history.replay().undecided { history.add(:keep_secret(found)) }

  tab = resume(history)
  tab.click(patented.label)
  expect figure(tab, "waived") == "You've let rivals use it free since 1870."
  expect tab.texts(css(".node .mark")) == ["Free to rivals"] and not tab.is_visible(css(".others"))
}
