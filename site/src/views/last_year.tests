// What the page says about how long a secret can still be licensed or published.
import test_tabs { BrowserTab, css }
import ../helpers { figure, fund, go_to, history_until, idle_until, resume }
import ../rules/game { Game, Move }
import ../rules/helpers as players { allows }
import ../rules/history { History }
import ../rules/inventions { Invention }

with test_tabs

const last_call = "This is the last year to license or publish it."

// In town 1, the Electric lift takes five years.
fn asked_about_the_lift(funded: Int) -> BrowserTab {
  tab = idle_until(funded, wire: :publish, seed: 1)
  fund(tab, "Electric lift")
  go_to(tab, funded + 5)
  tab
}

test "a question in 1870 says that it's the last year, and so does the secret's card" {
  tab = asked_about_the_lift(1865)
  expect tab.has_text(css("dialog"), last_call) and not tab.has_text(css("dialog"), "later")
  tab.click("Keep it secret")
  expect tab.has_text(css("#card"), last_call)
  tab.click("Next year")
  expect figure(tab, "renown") == "24" and tab.is_visible("The greatest renown: missed")
  expect not tab.has_text(css("#card"), "last year")
}

test "publishing in 1870 counts toward the honours" {
  tab = asked_about_the_lift(1865)
  for button in ["Publish it", "Next year"] { tab.click(button) }
  expect figure(tab, "renown") == "72" and tab.is_visible("The greatest renown: won")
}

test "a question in 1869 names 1870 as the last year, and the card then says that it has come" {
  tab = asked_about_the_lift(1864)
  expect tab.has_text(css("dialog"), "The last year for either is 1870.")
  tab.click("Keep it secret")
  expect not tab.has_text(css("#card"), last_call)
  tab.click("Next year")
  expect tab.has_text(css("#card"), last_call)
  for button in ["License or publish it…", "Publish it"] { tab.click(button) }
  expect figure(tab, "renown") == "67" and not tab.has_text(css("#card"), last_call)
}

test "How to play names the last year" {
  tab = resume(History(1, [:keep_secret(:wire)]))
  tab.click("How to play")
  expect tab.has_text(css("dialog"), "1870 is the last year to license or publish an older secret")
}

// The last year in which the rules let the player publish this, found by waiting until they don't.
fn last_chance(take game: Game, secret: Invention) -> Int {
  while allows(game, :disclose(secret, :publish)) { game.play(:end_year) }
  game.year - 1
}

test "what a secret's card and question say of the time that's left is what the rules allow" {
  set_time_limit(120s)

  // In 1870 this player has secrets that nobody has copied, and one that's being copied.
  history = history_until(each(1822, 1850, 1868, 1869, 1870), :secretive, seed: each(35, 44))
  game = history.replay()
  tab = resume(history)
  secrets = Invention.all.filter(it => game.registry.is_secret_of(:you, it))
  expect not secrets.is_empty()
  if game.year == 1870 {
    expect Set.of(secrets.map(it => game.registry.is_copied(it))).size == 2
  }

  for secret in secrets {
    last = last_chance(game, secret)
    can_license = allows(game, :disclose(secret, :patent))
    ways = if can_license { "license or publish" } else { "publish" }
    tab.press_in(secret.label, "enter")
    tab.click(css("#card > button"))
    question = tab.texts(css("dialog")).join("")
    tab.press("escape")
    for said in [question, figure(tab, "card")] {
      expect said.contains("This is the last year to {ways} it.") == (game.year == 1870)
      if said.contains("later") {
        expect game.year < 1870 and said.contains("The last year for either is 1870.")
      }

      if game.year == 1870 {
        expect last == 1870
      } else if not can_license {
        expect said.contains("Your last year to publish it is {last}.")
      }
    }
  }
}
