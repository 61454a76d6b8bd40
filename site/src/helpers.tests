import json
import test_tabs { BrowserTab, css, open_blank_tab, open_tab, role, wait }
import ./rules/game { Game, Move }
import ./rules/helpers as players
import ./rules/history { History }
import ./rules/web { Seed, Web }

// Starts a game in the first town, which begins with a question about the wire.
pub fn started_tab() -> BrowserTab {
  tab = open_tab("/")
  tab.click("Open the laboratory")
  tab
}

// Starts a game, and makes this choice about the wire.
pub fn new_tab(choice: Str = "Keep it secret") -> BrowserTab {
  tab = started_tab()
  tab.click(choice)
  tab
}

pub fn figure(tab: BrowserTab, id: Str) -> Text { tab.texts(css("#{id}")).join("") }

pub fn fund(tab: BrowserTab, invention: Str) {
  tab.click(invention)
  tab.click(css("#fund"))
}

// Presses Next year until it's this year.
pub fn go_to(tab: BrowserTab, year: Int) {
  now = figure(tab, "year").to_int() else panic("no year is showing")
  for _ in now..year { tab.click("Next year") }
}

// A town's history up to a year, as a simple player would have made it.
pub fn history_until(year: Int, style: players.Style = :shrewd, seed: Seed = 1821) -> History {
  var history = History(seed), game = Game(Web(seed))
  while game.year < year or not game.undecided.is_empty() {
    move = players.next_move(game, style)
    game.play(move)
    history.moves.push(move)
  }

  history
}

// The player makes this choice about the wire, and does nothing more for fifty years.
pub fn after_idle_years(choice: Move, seed: Seed = 1821) -> BrowserTab {
  resume(History(seed, [choice] + List.filled(50, Move.end_year)))
}

// It's 1870 for a secretive player, whose Filament lamp arrives in 1871. The Harbour light is one
// of their older secrets.
pub fn before_late_lamp() -> BrowserTab { resume(history_until(1870, :secretive, seed: 81)) }

pub fn resume(history: History) -> BrowserTab {
  tab = open_tab("/")
  tab.store(:local, "twitching-wire", json.encode(history))
  tab.reload()
  tab
}

// Phones from the smallest up, upright and on their sides, then the widths at which the layout
// changes, and then larger screens.
pub const screens: List<(Int, Int)> = [
  (320, 568), (360, 740), (390, 664), (412, 915), (430, 932),
  (568, 320), (667, 375), (740, 360), (844, 390), (932, 430),
  (736, 414), (737, 320), (1056, 500), (1057, 500), (1264, 600), (1265, 600),
  (1345, 600), (820, 1180), (1920, 1080),
]

pub fn resume_on_touch_screen(history: History, width: Int, height: Int) -> BrowserTab {
  tab = open_blank_tab()
  tab.add_touch_screen()
  tab.resize(width, height)
  tab.store(:local, "twitching-wire", json.encode(history))
  tab.visit("/")
  tab
}

// The tooltips that appear as someone presses Tab a few times, starting from a control.
pub fn tips_after(tab: BrowserTab, control: Str) -> List<Text> {
  var tips = List<Text>()
  tab.focus(control)
  for _ in 0..4 {
    tab.press("tab")
    wait(1s)
    tips.extend(tab.texts(role(:tooltip)))
  }

  tips
}
