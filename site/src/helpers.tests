import json
import test_tabs { BrowserTab, css, open_blank_tab, open_tab, role, wait }
import ./rules/game { Game, Move }
import ./rules/helpers as players
import ./rules/history { History }
import ./rules/registry { Disclosure }
import ./rules/web { Seed, Web }

// Starts a game in the first town, which begins with a question about the wire.
pub fn started_tab() -> BrowserTab {
  tab = open_tab("/")
  tab.click("Open the laboratory")
  tab
}

// Starts a game, and makes this choice about the wire.
pub fn new_tab(choice: Str = "Keep it secret") -> BrowserTab {
  tab = started_tab()
  tab.click(choice)
  tab
}

pub fn figure(tab: BrowserTab, id: Str) -> Text { tab.texts(css("#{id}")).join("") }

// The caption of an invention in the web, and its mark if it has one.
pub fn marks(tab: BrowserTab, invention: Str) -> List<Text> {
  tab.texts(css(".node[data-invention={invention}] :is(.caption, .mark)"))
}

pub fn fund(tab: BrowserTab, invention: Str) {
  tab.click(invention)
  tab.click(css("#fund"))
}

// Presses Next year until it's this year.
pub fn go_to(tab: BrowserTab, year: Int) {
  now = figure(tab, "year").to_int() else panic("no year is showing")
  for _ in now..year { tab.click("Next year") }
}

// A town's history up to a year, as a simple player would have made it.
pub fn history_until(year: Int, style: players.Style = :shrewd, seed: Seed = 1821) -> History {
  var history = History(seed), game = Game(Web(seed))
  while game.year < year or not game.undecided.is_empty() {
    move = players.next_move(game, style)
    game.play(move)
    history.moves.push(move)
  }

  history
}

// The player makes these moves, and then only presses Next year until this year.
pub fn idle_history(year: Int, take moves: List<Move>, seed: Seed = 1821) -> History {
  reached = 1821 + moves.count(move => move == :end_year)
  History(seed, moves + List.filled(year - reached, Move.end_year))
}

// The player answers for the wire, and does nothing more until this year. None keeps it secret.
pub fn idle_until(year: Int, wire: Disclosure?, seed: Seed = 1821) -> BrowserTab {
  answer: Move = if wire is some(way) { :disclose(:wire, way) } else { :keep_secret(:wire) }
  resume(idle_history(year, [answer], seed))
}

// It's 1870 for a secretive player, whose Filament lamp arrives in 1871. The Harbour light is one
// of their older secrets.
pub fn before_late_lamp() -> BrowserTab { resume(history_until(1870, :secretive, seed: 81)) }

// This is spelt out apart from the page's, since a change to that would lose every saved game.
pub const save_key = "twitching-wire"

// The page hears of this as if another tab had saved it.
pub fn put_save(tab: BrowserTab, history: History) {
  tab.store(:local, save_key, json.encode(history))
}

pub fn resume(history: History) -> BrowserTab {
  tab = open_tab("/")
  put_save(tab, history)
  tab.reload()
  tab
}

// Phones from the smallest up, upright and on their sides, then the widths at which the layout
// changes, and then larger screens.
pub const screens: List<(Int, Int)> = [
  (320, 568), (360, 740), (390, 664), (412, 915), (430, 932),
  (568, 320), (667, 375), (740, 360), (844, 390), (932, 430),
  (736, 414), (737, 320), (1056, 500), (1057, 500), (1264, 600), (1265, 600),
  (1345, 600), (820, 1180), (1920, 1080),
]

pub fn resume_on_touch_screen(history: History, width: Int, height: Int) -> BrowserTab {
  tab = open_blank_tab()
  tab.add_touch_screen()
  tab.resize(width, height)
  put_save(tab, history)
  tab.visit("/")
  tab
}

// The tooltips that appear as someone presses Tab a few times, starting from a control.
pub fn tips_after(tab: BrowserTab, control: Str) -> List<Text> {
  var tips = List<Text>()
  tab.focus(control)
  for _ in 0..4 {
    tab.press("tab")
    wait(1s)
    tips.extend(tab.texts(role(:tooltip)))
  }

  tips
}
