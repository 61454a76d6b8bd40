// A saved game continues exactly as it was left, or the player is told that it can't.
import test_tabs { BrowserTab, css, open_tab, role }
import ./helpers { figure, new_tab, started_tab }

with test_tabs

fn notices(tab: BrowserTab) -> List<Text> { tab.texts(css("#lost")) }

fn has_way_back(tab: BrowserTab) -> Bool { tab.has_text(css("form"), "Back to") }

// This is how the page saved a game in town 77 before saves named their rules.
fn old_save(years: Int) -> Text {
  moves = [`{"keep_secret":"wire"}`] + List.filled(years, `"end_year"`)
  "\{\"seed\":77,\"moves\":[{moves.join(",")}]}"
}

test "a game from before saves named their rules is kept, but can't be continued" {
  save = old_save(each(9, 50))
  tab = open_tab("/")
  tab.store(:local, save_key, save)
  for _ in 0..2 {
    tab.reload()
    expect notices(tab)
      == ["Your game in town 77 was played under other rules and can't be continued."]
    expect tab.value("Town number") == "77" and not has_way_back(tab)
    expect tab.stored(:local, save_key) == save
  }

  tab.click("Open the laboratory")
  expect figure(tab, "year") == "1821" and tab.is_visible("Town number 77")
  tab.click("Publish it")
  tab.reload()
  expect tab.is_visible("You · published") and tab.is_visible("Town number 77")
  tab.click("New game")
  expect notices(tab).is_empty() and has_way_back(tab)
}

test "a game that was saved just before secrets could be copied can't be continued" {
  tab = open_tab("/")
  expect_told(
    tab,
    old_save(9).replace(`"moves"`, `"rules":3,"moves"`),
    "Your game in town 77 was played under other rules and can't be continued.",
  )
}

test "a first visit has no notice" {
  tab = open_tab("/")
  expect notices(tab).is_empty() and tab.value("Town number") == "1821"
}

test "a save with a move that's refused is damaged" {
  tab = new_tab()
  save = tab.stored(:local, save_key) else panic("nothing was saved")
  tab.store(:local, save_key, save.replace(`{"keep_secret":"wire"}`, `{"fund":"dynamo"}`))
  tab.reload()
  expect notices(tab) == ["Your game in town 1821 can't be continued, because the save is damaged."]
  expect tab.value("Town number") == "1821" and not has_way_back(tab)
}

// The page's own save of a game in town 77, in which three years have passed.
fn played_in_77(tab: BrowserTab) -> Text {
  tab.type("Town number", "77")
  for button in ["Open the laboratory", "Publish it"] + List.filled(3, "Next year") {
    tab.click(button)
  }

  tab.stored(:local, save_key) else panic("nothing was saved")
}

// Whether it comes from another tab or is found on a reload, the player is told and it's left
// alone.
fn expect_told(tab: BrowserTab, save: Str, notice: Str) {
  tab.store(:local, save_key, save)
  if each(false, true) { tab.reload() }
  expect notices(tab) == [notice] and not has_way_back(tab) and figure(tab, "year") == ""
  if notice.contains("town 77") { expect tab.value("Town number") == "77" }
  expect tab.stored(:local, save_key) == save

  tab.click("Open the laboratory")
  expect (figure(tab, "year"), figure(tab, "discovery")) == ("1821", "Twitching wire")
}

test "no move is passed over, wherever it stands and even if it can't be read" {
  tab = open_tab("/")
  (start, rest) = played_in_77(tab).cut_text(`"moves":[`)
  var moves: List<Text> = [`{"disclose":["wire","publish"]}`] + List.filled(3, `"end_year"`)
  end = rest?.strip_prefix(moves.join(",")) else panic("these aren't the moves")
  moves.insert(each(0, 2, 4), each(`{"sell_quarter":"wire"}`, `{"fund":"radio"}`, "null"))
  expect_told(
    tab,
    "{start}\"moves\":[{moves.join(",")}{end}",
    "Your game in town 77 can't be continued, because the save is damaged.",
  )
}

test "no game is continued under rules that aren't its own, even if all its moves are allowed" {
  tab = open_tab("/")
  _ = played_in_77(tab)
  rules = each("", `"rules":null,`, `"rules":0,`, `"rules":999,`, `"rules":"next",`)
  move = each(`"end_year"`, `"bribe"`)
  expect_told(
    tab,
    "\{\"seed\":77,{rules}\"moves\":[{move}]}",
    "Your game in town 77 was played under other rules and can't be continued.",
  )
}

test "a save that doesn't even name its town is reported too" {
  tab = open_tab("/")
  save = played_in_77(tab)
  expect_told(
    tab,
    each(save.first_bytes(5), save.replace("77", "0"), "[]"),
    "Your game can't be continued, because the save is damaged.",
  )
}

test "a question that's open goes without touching a save that can't be continued" {
  tab = started_tab()
  save = each(old_save(0), "not a save")
  tab.store(:local, save_key, save)
  tab.press("escape")
  expect notices(tab).size == 1 and tab.stored(:local, save_key) == save

  // This is the very game that the tab last saved.
  tab.type("Town number", "1821")
  tab.click("Open the laboratory")
  expect figure(tab, "discovery") == "Twitching wire"
}

test "an old save with no moves has lost nothing, even in a tab that's playing" {
  tab = started_tab()
  tab.store(:local, save_key, `{"seed":77,"moves":[]}`)
  other = open_tab("/")
  expect notices(other).is_empty() and other.value("Town number") == "77"

  tab.click("Publish it")
  tab.reload()
  expect tab.is_visible("You · published") and tab.is_visible("Town number 77")
}

test "a game that another tab begins in place of a lost one isn't replaced without a question" {
  tab = open_tab("/")
  tab.store(:local, save_key, old_save(9))
  other = open_tab("/")
  for button in ["Open the laboratory", "Publish it"] { other.click(button) }
  expect notices(tab).is_empty() and has_way_back(tab)
  tab.click("Open the laboratory")
  expect tab.is_visible("Start again?")
}

test "with storage full, a new game can still be played in place of a lost one" {
  tab = open_tab("/")
  tab.store(:local, save_key, each(old_save(9), "not a save"))
  tab.set_storage_full(true)
  for button in ["Open the laboratory", "Publish it", "Next year"] { tab.click(button) }
  expect figure(tab, "year") == "1822"
  expect tab.has_text(role(:alert), "couldn't be saved")
}
