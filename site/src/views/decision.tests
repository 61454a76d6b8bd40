import test_tabs { BrowserTab, css, open_tab }
import ../helpers { figure, fund, go_to, history_until, new_tab, resume, started_tab }
import ../rules/history { History }

with test_tabs

test "each choice gives what the discovery would earn on those terms" {
  tab = started_tab()
  expect tab.texts(css(".choice strong")) == ["£15", "£12", "£36"]
  expect tab.texts(css(".choice .parts"))
    == ["£15 sales", "£9 sales · £3 royalties", "£6 sales · £30 lectures"]
  expect tab.has_text(
    css("dialog"),
    "royalties stop in 1835. A rival who builds on it pays £22, and then 30%",
  )
}

test "the income becomes what the choice promised" {
  (choice, expected) =
    each(("Keep it secret", "£155"), ("Sell licences", "£152"), ("Publish it", "£176"))
  expect figure(new_tab(choice), "income") == expected
}

const answers: List<Text> = ["Keep it secret", "Sell licences", "Publish it"]

// In town 94, the Rocking engine is built on two rivals' patents. The player buys these quarters of
// them, and is asked about the engine in 1828.
fn asked_about_the_engine(of_wheel: Int, of_wire: Int) -> BrowserTab {
  tab = resume(History(94, [:disclose(:wire, :publish)]))
  go_to(tab, 1825)
  for (patented, quarters) in [("Spur wheel", of_wheel), ("Silk-covered wire", of_wire)] {
    tab.click(patented)
    for _ in 0..quarters { tab.click(css("#buy")) }
  }

  fund(tab, "Rocking engine")
  go_to(tab, 1828)
  tab
}

test "the royalties owed in a question leave out the player's own quarters" {
  tab = asked_about_the_engine(3, 3)
  expect tab.texts(css(".choice .parts")) == [
    "£60 sales · −£9 royalties owed",
    "£36 sales · £15 royalties · −£5 royalties owed",
    "£24 sales · £20 lectures · −£3 royalties owed",
  ]
}

test "a question's figures differ as the incomes do, however many quarters the player holds" {
  (of_wheel, of_wire, figures, incomes) = each(
    (3, 3, ["£51", "£46", "£41"], ["£325", "£320", "£315"]),
    (0, 1, ["£29", "£34", "£32"], ["£297", "£302", "£300"]),
    (0, 0, ["£24", "£31", "£30"], ["£290", "£297", "£296"]),
  )
  tab = asked_about_the_engine(of_wheel, of_wire)
  expect tab.texts(css(".choice strong")) == figures.map(it => Text(it))
  for at, answer in answers {
    tab.click(answer)
    expect figure(tab, "income") == incomes[at]
    tab.click("Undo")
  }
}

test "so do the figures for an older secret" {
  (answer, income) = each((answers[0], "£326"), (answers[1], "£321"), (answers[2], "£311"))
  tab = asked_about_the_engine(3, 3)
  tab.click("Keep it secret")
  go_to(tab, 1830)
  tab.click("License or publish it…")
  expect tab.texts(css(".choice strong")) == ["£51", "£46", "£36"]
  tab.click(answer)
  expect figure(tab, "income") == income
}

test "the accounts show what the player pays to their own quarters going out and coming in" {
  tab = asked_about_the_engine(3, 3)
  for button in ["Keep it secret", "Accounts"] { tab.click(button) }
  expect tab.texts(css("tr:has([aria-label='Show Rocking engine']) .amount"))
    == ["£60", "£0", "£0", "£0", "−£36", "£24"]
  expect tab.is_visible("With £140 from making instruments, that's £325 a year.")
}

test "rivals only begin experiments once the wire is out" {
  tab = new_tab()
  tab.click("Next year")
  expect tab.count(css(".node[data-standing=underway]")) == 0

  tab.click("Publish it…")
  expect tab.has_text(css("dialog"), "You win 5 renown")
  tab.click("Publish it")
  expect figure(tab, "renown") == "5"
  tab.click("Next year")

  // Thorne's bench is still taken by its copy of the wire.
  expect tab.count(css(".node[data-standing=underway]")) == 4
}

test "an old secret's choices count the orders that it has gained since" {
  tab = resume(history_until(1870, :secretive, seed: 3))
  tab.click("Steam dynamo")
  tab.click("License or publish it…")

  // Orders have raised its £485 to £810, and the news is stale, so it wins 7 renown and not 14.
  expect tab.texts(css(".choice .parts"))
    == ["£810 sales", "£486 sales · £202 royalties", "£324 sales · £42 lectures"]
}

test "Escape keeps the secret, and Undo asks again" {
  tab = started_tab()
  tab.press("escape")
  expect not tab.is_visible(css("dialog")) and tab.is_visible("You · secret")
  tab.click("Undo")
  expect tab.is_visible(css("dialog"))
}

test "two discoveries in one year are asked about in turn" {
  tab = new_tab()
  tab.click(css("#expand"))
  fund(tab, "Needle gauge")
  tab.click("Next year")
  fund(tab, "Constant cell")
  for _ in 0..2 { tab.click("Next year") }
  expect figure(tab, "discovery") == "Needle gauge"
  tab.click("Publish it")
  expect figure(tab, "discovery") == "Constant cell"
  tab.click("Sell licences")
  expect tab.is_visible("You · published") and tab.is_visible("You · until 1838")
}

test "a question closes when another tab answers it" {
  tab = new_tab()
  tab.click("License or publish it…")
  other = open_tab("/")
  other.click("License or publish it…")
  other.click("Publish it")
  expect not tab.is_visible(css("dialog"))
}

test "the first of a year's two answers can be taken back" {
  tab = new_tab()
  tab.click(css("#expand"))
  fund(tab, "Needle gauge")
  fund(tab, "Carbon spark")
  go_to(tab, 1824)
  tab.click("Publish it")
  expect ["year", "discovery", "renown"].map(id => figure(tab, id)) == ["1824", "Carbon spark", "4"]

  tab.click("Undo the last answer")
  expect ["year", "discovery", "renown"].map(id => figure(tab, id)) == ["1824", "Needle gauge", "0"]
  expect not tab.is_visible("Undo the last answer")
}

test "a question about an older secret doesn't offer to undo some other move" {
  tab = new_tab()
  tab.click(css("#expand"))
  tab.click("License or publish it…")
  expect tab.is_visible(css("dialog")) and not tab.is_visible("Undo the last answer")
}

test "a question about an older secret isn't carried into another tab's new game" {
  tab = new_tab()
  tab.click("License or publish it…")
  other = open_tab("/")
  for button in ["New game", "Open the laboratory", "Start again", "Keep it secret"] {
    other.click(button)
  }

  expect not tab.is_visible(css("dialog"))
}
