import json
import test_tabs { css, open_tab }
import ../helpers { before_late_lamp, figure, history_until, new_tab, save_key }
import ../rules/history { History }

with test_tabs

test "another town number gives another web" {
  tab = new_tab()
  first_prices = tab.texts(css(".node .caption"))
  other = open_tab("/", browser: "a friend's")
  other.type("Town number", "7")
  other.click("Open the laboratory")
  other.click("Keep it secret")
  expect other.texts(css(".node .caption")) != first_prices
  expect other.is_visible("Town number 7")
}

test "a town number that won't do is refused, with the reason" {
  tab = open_tab("/")
  tab.type("Town number", each("", "0", "-4", "1000000", "1.5", "seven"))
  tab.click("Open the laboratory")
  expect tab.is_visible("Choose a whole number from 1 to 999999.")
}

test "a game in progress is only lost once the player has agreed" {
  tab = new_tab()
  tab.click("Next year")
  tab.click("New game")
  tab.click("Open the laboratory")
  tab.press("escape")
  tab.click("Back to 1822")
  expect figure(tab, "year") == "1822"

  tab.click("New game")
  tab.click("Open the laboratory")
  tab.click("Start again")
  expect (figure(tab, "year"), figure(tab, "discovery")) == ("1821", "Twitching wire")
}

test "a finished game is only lost once the player has agreed" {
  tab = before_late_lamp()
  for button in ["Skip ahead", "Sell licences"] { tab.click(button) }
  ending = tab.texts(css("main"))
  expect tab.is_visible(css("#epitaph"))
  for button in ["New game", "Open the laboratory", "Cancel", "Back to 1871"] { tab.click(button) }
  expect tab.texts(css("main")) == ending

  for button in ["New game", "Open the laboratory", "Start again"] { tab.click(button) }
  expect figure(tab, "cash") == "£600"
}

test "at any stage of a game, its save stays as it was until the player agrees to start again" {
  whole = history_until(1871, each(:shrewd, :secretive)).moves
  save = json.encode(History(1821, whole[..each(1, whole.size / 2, whole.size - 1, whole.size)]))

  // An open question would cover "New game", so this tab is at the title already.
  tab = open_tab("/")
  tab.store(:local, save_key, save)
  tab.click("Open the laboratory")
  expect tab.stored(:local, save_key) == save and tab.is_visible("Start again?")
  tab.press("escape")
  expect tab.stored(:local, save_key) == save
}

test "a save that can't be read leaves the player at the title" {
  tab = open_tab("/")
  tab.store(:local, save_key, `{"seed": 0, "moves": 7}`)
  tab.reload()
  tab.click("Open the laboratory")
  expect figure(tab, "year") == "1821"
}
