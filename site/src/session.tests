// A saved game continues exactly as it was left, or the player is told that it can't.
import test_tabs { BrowserTab, css, open_tab }
import ./helpers { figure, new_tab }

with test_tabs

const save_key = "twitching-wire"

fn notices(tab: BrowserTab) -> List<Text> { tab.texts(css("#lost")) }

fn has_way_back(tab: BrowserTab) -> Bool { tab.has_text(css("form"), "Back to") }

// This is how the page saved a game in town 77 before saves named their rules.
fn old_save(years: Int) -> Text {
  moves = [`{"keep_secret":"wire"}`] + List.filled(years, `"end_year"`)
  "\{\"seed\":77,\"moves\":[{moves.join(",")}]}"
}

test "a game from before saves named their rules is kept, but can't be continued" {
  save = old_save(each(9, 50))
  tab = open_tab("/")
  tab.store(:local, save_key, save)
  for _ in 0..2 {
    tab.reload()
    expect notices(tab)
      == ["Your game in town 77 was played under other rules and can't be continued."]
    expect tab.value("Town number") == "77" and not has_way_back(tab)
    expect tab.stored(:local, save_key) == save
  }

  tab.click("Open the laboratory")
  expect figure(tab, "year") == "1821" and tab.is_visible("Town number 77")
  tab.click("Publish it")
  tab.reload()
  expect tab.is_visible("You · published") and tab.is_visible("Town number 77")
  tab.click("New game")
  expect notices(tab).is_empty() and has_way_back(tab)
}

test "a first visit has no notice" {
  tab = open_tab("/")
  expect notices(tab).is_empty() and tab.value("Town number") == "1821"
}

test "a save with a move that's refused is damaged" {
  tab = new_tab()
  save = tab.stored(:local, save_key) else panic("nothing was saved")
  tab.store(:local, save_key, save.replace(`{"keep_secret":"wire"}`, `{"fund":"dynamo"}`))
  tab.reload()
  expect notices(tab) == ["Your game in town 1821 can't be continued, because the save is damaged."]
  expect tab.value("Town number") == "1821" and not has_way_back(tab)
}
