// What the page says about how long a secret can still be licensed or published.
import test_tabs { BrowserTab, css }
import ../helpers { figure, fund, go_to, resume }
import ../rules/game { Move }
import ../rules/history { History }

with test_tabs

const last_call = "This is the last year to license or publish it."

// In town 1, the Electric lift takes five years.
fn asked_about_the_lift(funded: Int) -> BrowserTab {
  first: List<Move> = [:disclose(:wire, :publish)]
  tab = resume(History(1, first + List.filled(funded - 1821, Move.end_year)))
  fund(tab, "Electric lift")
  go_to(tab, funded + 5)
  tab
}

test "a question in 1870 says that it's the last year, and so does the secret's card" {
  tab = asked_about_the_lift(1865)
  expect tab.has_text(css("dialog"), last_call) and not tab.has_text(css("dialog"), "later")
  tab.click("Keep it secret")
  expect tab.has_text(css("#card"), last_call)
  tab.click("Next year")
  expect figure(tab, "renown") == "24" and tab.is_visible("The greatest renown: missed")
  expect not tab.has_text(css("#card"), "last year")
}

test "publishing in 1870 counts toward the honours" {
  tab = asked_about_the_lift(1865)
  for button in ["Publish it", "Next year"] { tab.click(button) }
  expect figure(tab, "renown") == "72" and tab.is_visible("The greatest renown: won")
}

test "a question in 1869 names 1870 as the last year, and the card then says that it has come" {
  tab = asked_about_the_lift(1864)
  expect tab.has_text(css("dialog"), "The last year for either is 1870.")
  tab.click("Keep it secret")
  expect not tab.has_text(css("#card"), last_call)
  tab.click("Next year")
  expect tab.has_text(css("#card"), last_call)
  for button in ["License or publish it…", "Publish it"] { tab.click(button) }
  expect figure(tab, "renown") == "67" and not tab.has_text(css("#card"), last_call)
}

test "How to play names the last year" {
  tab = resume(History(1, [:keep_secret(:wire)]))
  tab.click("How to play")
  expect tab.has_text(css("dialog"), "1870 is the last year to license or publish an older secret")
}
