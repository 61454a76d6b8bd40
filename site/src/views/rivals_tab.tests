import test_tabs { BrowserTab, css }
import ../helpers { fund, go_to, new_tab, resume }
import ../rules/history { History }

with test_tabs

// A workshop's plans and its cash.
fn row(tab: BrowserTab, workshop: Str) -> List<Text> {
  tab.texts(css("tr:has([data-owner={workshop}]) :is(.plans, .cash)"))
}

test "the standings rank the workshops by fortune" {
  tab = new_tab("Publish it")
  tab.click("Rivals")
  expect tab.texts(css(".who strong"))
    == ["You", "Thorne & Sons", "Okoro Foundry", "Quill Institute", "Bellamy & Co.", "Madame Voss"]

  // The player has £600, and five years of £6 in sales and £30 in lectures.
  expect tab.texts(css(".fortune")) == ["£780", "£260", "£220", "£200", "£180", "£140"]
  expect tab.texts(css(".cash"))[0] == "£600" and tab.texts(css(".renown"))[0] == "6"
}

test "a rival says what it wants and why, and then does it" {
  tab = new_tab("Publish it")
  tab.click("Rivals")

  // Thorne would get the cell's whole £30 market, for three quarters of £210.
  expect tab.texts(css("tr:has([data-owner=thorne]) .plans"))
    == ["Wants Constant cell, for a return of 19%"]
  tab.click("Next year")
  expect tab.texts(css("tr:has([data-owner=thorne]) .plans")) == ["At work on Constant cell"]
}

test "while the wire is a secret, one rival can copy it and the rest have nothing to pursue" {
  tab = new_tab()
  tab.click("Rivals")

  // Each would get £6 a year for £55.
  expect tab.count(css(".plans", text: "Wants to copy your Twitching wire, for a return of 10%"))
    == 5
  tab.click("Next year")
  expect row(tab, "thorne") == ["Copying your Twitching wire", "£255"]
  expect tab.count(css(".plans", text: "Has nothing to pursue")) == 4
}

test "a rival that can't afford what's open is saving up" {
  tab = new_tab("Publish it")
  for _ in 0..4 { tab.click("Next year") }
  tab.click("Rivals")
  expect tab.texts(css("tr:has([data-owner=voss]) .plans")) == ["Saving up"]
}

test "a rival takes the better of two returns that show as the same percentage" {
  tab = resume(History(1, [:disclose(:wire, :publish)]))
  tab.click("Rivals")
  expect row(tab, "okoro") == ["Wants Constant cell, for a return of 20%", "£220"]

  // Thorne takes the cell first. The magnet gives Okoro £30 for £187, and the gauge £24 for £150.
  tab.click("Next year")
  expect row(tab, "okoro") == ["At work on Iron magnet", "£103"]
  expect row(tab, "quill") == ["At work on Needle gauge", "£168"]

  // The spark gives Voss £22 for £187, and the wheel £24 for £205.
  tab.click("Next year")
  expect row(tab, "voss")[0] == "At work on Carbon spark"
}

test "rivals weigh a copy against an experiment, each at its own price" {
  tab = resume(History(2, [:disclose(:wire, :publish)]))
  go_to(tab, 1824)
  tab.click("Rivals")

  // The copy gives £16 a year, for Okoro's £165 or Voss's £220. The wheel gives £22 for £230.
  expect row(tab, "okoro")[0] == "Wants to copy Thorne's Iron magnet, for a return of 9%"
  expect row(tab, "voss")[0] == "Wants Spur wheel, for a return of 9%"
  tab.click("Next year")
  expect row(tab, "okoro")[0] == "Copying Thorne's Iron magnet"
  expect row(tab, "bellamy")[0] == "At work on Spur wheel"

  tab.click("Inventions")
  tab.click("Iron magnet")
  go_to(tab, 1829)
  expect tab.is_visible("Thorne · secret") and tab.texts(css(".figures dd"))[1] == "£40"
  tab.click("Next year")
  expect tab.is_visible("Thorne · out") and tab.texts(css(".figures dd"))[1] == "£16"
  expect tab.is_visible("Okoro finished a copy in 1830, which takes £16 a year.")
}

test "the player's row has both their experiments and their copies" {
  tab = new_tab("Sell licences")
  go_to(tab, 1823)
  for button in ["Constant cell", "Copy it for £210 · 4 years"] { tab.click(button) }
  tab.click(css("#expand"))
  fund(tab, "Iron magnet")
  tab.click("Rivals")
  expect row(tab, "you")[0] == "At work on Iron magnet. Copying Thorne's Constant cell"
}

test "a return of 11% reads properly" {
  tab = new_tab("Sell licences")
  tab.click("Rivals")
  expect row(tab, "thorne")[0] == "Wants Constant cell, for a return of 11%"
}

test "in 1871 the table counts each workshop's discoveries, and can be sorted by renown" {
  set_time_limit(120s)
  tab = new_tab("Publish it")
  tab.click("Rivals")
  expect tab.texts(css("thead th"))[1] == "This year"
  go_to(tab, 1871)
  expect tab.texts(css("thead th"))[1] == "Discoveries"

  for _ in 0..2 { tab.click("Renown") }
  expect tab.texts(css(".who strong"))
    == ["Quill Institute", "Thorne & Sons", "Okoro Foundry", "You", "Madame Voss", "Bellamy & Co."]
  expect tab.texts(css(".renown")) == ["192", "54", "53", "24", "15", "0"]
  expect tab.texts(css(".plans")) == ["7", "8", "5", "1", "4", "8"]
}
