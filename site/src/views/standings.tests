import test_tabs { BrowserTab, css }
import ../helpers { new_tab, resume }
import ../rules/history { History }

with test_tabs

// A workshop's plans and its cash.
fn row(tab: BrowserTab, workshop: Str) -> List<Text> {
  tab.texts(css("tr:has([data-owner={workshop}]) :is(.plans, .cash)"))
}

test "the standings rank the workshops by fortune" {
  tab = new_tab("Publish it")
  tab.click("Rivals")
  expect tab.texts(css(".who strong"))
    == ["You", "Thorne & Sons", "Okoro Foundry", "Quill Institute", "Bellamy & Co.", "Madame Voss"]

  // The player has £600, and five years of £6 in sales and £30 in lectures.
  expect tab.texts(css(".fortune")) == ["£780", "£260", "£220", "£200", "£180", "£140"]
  expect tab.texts(css(".cash"))[0] == "£600" and tab.texts(css(".renown"))[0] == "6"
}

test "a rival says what it wants and why, and then does it" {
  tab = new_tab("Publish it")
  tab.click("Rivals")

  // Thorne would get the cell's whole £30 market, for three quarters of £210.
  expect tab.texts(css("tr:has([data-owner=thorne]) .plans"))
    == ["Wants Constant cell, for a 19% return"]
  tab.click("Next year")
  expect tab.texts(css("tr:has([data-owner=thorne]) .plans")) == ["At work on Constant cell"]
}

test "rivals have nothing to pursue while the wire is a secret" {
  tab = new_tab()
  tab.click("Rivals")
  expect tab.count(css(".plans", text: "Has nothing to pursue")) == 5
}

test "a rival that can't afford what's open is saving up" {
  tab = new_tab("Publish it")
  for _ in 0..3 { tab.click("Next year") }
  tab.click("Rivals")
  expect tab.texts(css("tr:has([data-owner=voss]) .plans")) == ["Saving up"]
}

test "a rival takes the better of two returns that show as the same percentage" {
  tab = resume(History(1, [:disclose(:wire, :publish)]))
  tab.click("Rivals")
  expect row(tab, "okoro") == ["Wants Constant cell, for a 20% return", "£220"]

  // Thorne takes the cell first. The magnet gives Okoro £30 for £187, and the gauge £24 for £150.
  tab.click("Next year")
  expect row(tab, "okoro") == ["At work on Iron magnet", "£103"]
  expect row(tab, "quill") == ["At work on Needle gauge", "£168"]

  // The spark gives Voss £22 for £187, and the wheel £24 for £205.
  tab.click("Next year")
  expect row(tab, "voss")[0] == "At work on Carbon spark"
}
