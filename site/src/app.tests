import json
import test_tabs { css, open_tab }
import ./helpers { figure, fund, history_until, idle_history, new_tab, put_save, resume, save_key }
import ./rules/helpers as players
import ./rules/history { History }

with test_tabs

// In the first town, the wire's market is £15 and its renown is 6. The cell costs £210, takes two
// years, and has a market of £30 and a renown of 2.

test "the opening in README.md plays as it's shown" {
  tab = open_tab("/")
  expect tab.value("Town number") == "1821"
  tab.click("Open the laboratory")
  expect figure(tab, "cash") == "£600" and tab.texts(css(".choice strong")) == ["£15", "£12", "£36"]
  expect tab.has_text(css("dialog"), "A rival who builds on it pays £22,")
  tab.click("Sell licences")
  expect figure(tab, "income") == "£152" and tab.count(css(".node[data-standing=ready]")) == 6

  for button in ["Constant cell", "Fund it for £210 · 2 years"] { tab.click(button) }
  expect figure(tab, "cash") == "£390"
  tab.click("Skip ahead")
  expect ["year", "discovery", "cash"].map(id => figure(tab, id))
    == ["1823", "Constant cell", "£804"]
  expect tab.texts(css(".choice strong")) == ["£30", "£25", "£22"]
  tab.click("Sell licences")
  expect figure(tab, "income") == "£177"

  tab.click("Skip ahead")
  expect ["year", "cash", "lit"].map(id => figure(tab, id)) == ["1824", "£981", "1%"]
  expect tab.is_visible("1 free bench: 4 experiments and 1 copy are ready to fund")
}

test "the web begins with the wire, and six experiments that are ready" {
  tab = new_tab()
  expect tab.count(css(".node")) == 37
  expect tab.texts(css("[data-standing=secret] .caption")) == ["You · secret"]
  expect tab.count(css(".node[data-standing=ready]")) == 6
  expect ["year", "cash", "income", "renown"].map(id => figure(tab, id))
    == ["1821", "£600", "£155", "0"]
}

test "a card gives what an invention would earn, and the web marks its links" {
  tab = new_tab()
  tab.click("Constant cell")
  expect tab.texts(css(".invention .figures dd")) == ["£30", "£25", "£22"]
  expect tab.texts(css("[data-links='Leads to'] button")) == ["Law of resistance", "Silver plating"]
  expect tab.count(css(".lead.chosen")) == 3
    and tab.count(css(".lead.chosen[data-link='cell plating']")) == 1
  expect tab.count(css(".tag", text: "buys it")) == 5

  tab.click("Show Needle telegraph")
  expect tab.attribute(css(".tag"), "data-invention") == "cell"
  expect tab.texts(css("[data-links='Builds on'] button"))
    == ["Silk-covered wire (not yet found)", "Iron magnet (not yet found)"]
  expect tab.is_disabled(css("#fund"))
  expect tab.is_visible("You need access to everything that it builds on.")
}

test "funding an experiment takes its price and a bench" {
  tab = new_tab()
  fund(tab, "Constant cell")
  expect figure(tab, "cash") == "£390"
  expect tab.texts(css(".benches li")) == ["Constant cell due 1823"]
  tab.click("Iron magnet")
  expect tab.is_disabled(css("#fund")) and tab.is_visible("You have no free bench.")

  tab.click(css("#expand"))
  expect figure(tab, "cash") == "£140"
  expect tab.is_visible("You can't afford it yet.") and tab.is_disabled(css("#expand"))
  expect tab.is_visible("1 free bench: nothing you can fund now")
}

test "a year pays the income that the top bar promised" {
  tab = new_tab()
  tab.click("Next year")
  expect (figure(tab, "year"), figure(tab, "cash")) == ("1822", "£755")
}

test "skipping ahead stops at a discovery, and can't be undone" {
  tab = new_tab()
  fund(tab, "Iron magnet")

  // The first skip stops when Thorne begins to copy the wire.
  for _ in 0..2 { tab.click("Skip ahead") }
  expect (figure(tab, "year"), figure(tab, "discovery")) == ("1824", "Iron magnet")
  tab.click("Publish it")
  tab.click("Skip ahead")
  expect tab.is_disabled("Undo")
}

test "a move can be undone until the year ends" {
  tab = new_tab()
  fund(tab, "Constant cell")
  tab.click("Undo")
  expect figure(tab, "cash") == "£600"
  fund(tab, "Constant cell")
  tab.click("Next year")
  expect tab.is_disabled("Undo")
}

test "throughout a game, the page can take back every move that ends no year" {
  set_time_limit(120s)
  tab = new_tab()
  var undone_in_a_question = 0
  for style in [players.Style.shrewd, :secretive] {
    moves = history_until(1871, style).moves
    for at, move in moves {
      if move is :end_year | :skip_ahead { continue }
      put_save(tab, History(1821, moves[..at + 1]))

      if tab.is_visible(css("dialog")) {
        tab.click("Undo the last answer")
        undone_in_a_question += 1
      } else {
        tab.click("Undo")
      }

      expect tab.stored(:local, save_key) == json.encode(History(1821, moves[..at]))
    }
  }

  expect undone_in_a_question > 0
}

test "the game is still there after a reload, and two tabs share it" {
  tab = new_tab()
  fund(tab, "Constant cell")
  tab.reload()
  other = open_tab("/")
  other.click("Next year")
  tab.click("Next year")
  expect figure(tab, "cash") == "£{390 + 155 + 155}" and figure(other, "year") == "1823"
}

test "whatever a tab has open, it follows the save to any other game" {
  set_time_limit(120s)
  (year, style, steps) = each(
    (1841, players.Style.secretive, ["Hand magneto", "License or publish it…"]),
    (1845, :secretive, ["Arc lamp", "Accounts"]),
    (1871, :shrewd, ["Trace Wireless waves", "Rivals"]),
  )
  tab = resume(history_until(year, style))
  for step in steps { tab.click(step) }

  other = idle_history(each(1821, 1871), [:keep_secret(:wire)], seed: each(7, 1821))
  put_save(tab, other)
  fresh = open_tab("/")
  for part in [".purse", "dialog", "#lineage", ".idea", ".honours", ".gazette li"] {
    expect tab.texts(css(part)) == fresh.texts(css(part))
  }
}

test "a card is chosen with the keyboard too" {
  tab = new_tab()
  tab.press_in("Arc lamp", "enter")
  expect tab.texts(css(".invention h2")) == ["Arc lamp"]
}

test "the keyboard can reach whatever has a tooltip, on every screen" {
  tab = resume(history_until(each(1821, 1845, 1871)))
  for paper in ["Inventions", "Accounts", "Rivals"] {
    tab.click(paper)
    expect tab.count(css("[data-tip]")) > 0
    expect tab.count(css("[data-tip]:not(button):not([tabindex='0'])")) == 0
  }
}

// Which of the two is right depends on how the figure is said, as in "a 9" but "an 8".
test "no screen puts \"a\" or \"an\" just before a figure" {
  tab = resume(history_until(each(1821, 1845, 1871)))
  for control in ["Inventions", "Accounts", "Rivals", "How to play"] {
    tab.click(control)
    words = tab.screen().lower_ascii().words().list().map(word => Text(word))
    for at in 1..words.size {
      bare = words[at].strip_prefix("£") else words[at]
      if bare.bytes.first()?.is_digit() == true { expect words[at - 1] is not "a" | "an" }
    }
  }
}

test "the rules can be read in the middle of a game" {
  tab = new_tab()
  tab.click("How to play")
  expect tab.has_text(css("dialog"), "A patent lasts 14 years. You keep 60% of the demand")
  expect tab.has_text(css("dialog"), "uses its own patent free, even after selling quarters")
  expect tab.has_text(css("dialog"), "Rivals don't look ahead, or wait for something better.")
  expect tab.has_text(css("dialog"), "It takes twice the experiment's years, must finish by 1871")
  expect tab.has_text(css("dialog"), "From then on the copier takes 40% of the demand")
  expect tab.has_text(css("dialog"), "They then pay you no licence fee or royalty under it")
  expect tab.has_text(css("dialog"), "you keep 60% of the demand, the town's makers pay their 25%")
  tab.click("Back to the bench")
  expect not tab.is_visible(css("dialog"))
}

test "nothing spills off the side of the screen" {
  set_time_limit(120s)
  tab = resume(history_until(each(1865, 1871)))
  tab.resize(each(390, 820, 1280), 800)
  for paper in ["Inventions", "Accounts", "Rivals"] {
    tab.click(paper)
    expect not tab.overflows_horizontally(css("html"))
  }
}

test "the workshop's list of threatened secrets fits on the narrowest phone" {
  tab = resume(history_until(1845, :secretive))
  tab.resize(320, 700)
  expect tab.is_visible(css(".threats")) and not tab.overflows_horizontally(css(".laboratory"))
}

test "clicking about at random breaks nothing" {
  set_time_limit(120s)
  resume(history_until(each(1821, 1845, 1869))).run_random_steps(40)
}
