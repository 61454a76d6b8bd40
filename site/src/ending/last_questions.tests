// The questions that come between the last year and the ending.
import test_tabs { BrowserTab, css, open_tab }
import ../helpers { before_late_lamp, figure, history_until, new_tab, resume }

with test_tabs

// The lamp's market is £955 and its renown is 24, which lectures pay £6 for. If it stays a secret,
// the player's fortune is £25,368, and the richest rival's is £24,770.
fn after_late_lamp() -> BrowserTab {
  tab = before_late_lamp()
  tab.click("Next year")
  tab
}

// The telephone's market is £685 and its renown is 24, and the lift's are £445 and 48. Lectures pay
// £8. If both stay secrets, the player's fortune is £45,958.
fn after_two_late_discoveries() -> BrowserTab {
  tab = resume(history_until(1870, :secretive, seed: 593))
  tab.click("Skip ahead")
  tab
}

fn has_fortune(tab: BrowserTab, pounds: Str) -> Bool {
  tab.has_text(css(".honours p"), "Yours is {pounds}. The richest rival")
}

test "a discovery of 1871 is asked about before the ending, which counts the answer" {
  tab = after_late_lamp()
  expect ["year", "cash", "discovery"].map(id => figure(tab, id))
    == ["1871", "£10,243", "Filament lamp"]
  expect tab.count(css(".honours")) == 0

  tab.click("Publish it")
  expect ["epitaph", "renown", "cash"].map(id => figure(tab, id))
    == ["A Footnote in the Proceedings", "24", "£10,243"]

  // The fortune loses five years of £573 in sales, and gains five of £144 in lectures.
  expect has_fortune(tab, "£23,223")
}

test "a secret that's kept in 1871 is kept for good, and so is an older one" {
  tab = after_late_lamp()
  if each(true, false) { tab.click("Keep it secret") } else { tab.press("escape") }
  expect ["epitaph", "renown"].map(id => figure(tab, id)) == ["The Miser in the Dark", "0"]
  expect has_fortune(tab, "£25,368")
  for secret in ["Filament lamp", "Harbour light"] {
    tab.click(secret)
    expect tab.has_text(css("#card"), "It's a secret")
    expect not tab.is_visible("License or publish it…")
  }
}

test "Undo asks again in 1871, and goes no further back" {
  tab = after_late_lamp()
  tab.click("Keep it secret")
  tab.click("Undo")
  expect ["year", "discovery"].map(id => figure(tab, id)) == ["1871", "Filament lamp"]
  expect tab.count(css(".honours")) == 0 and tab.count(css(".turn button:disabled")) == 3

  tab.click("Sell licences")
  expect tab.is_visible("You · until 1885")
  expect has_fortune(tab, "£23,458") and figure(tab, "cash") == "£10,243"
  expect tab.is_visible(css(".rights")) and tab.count(css(".deals button")) == 0
}

test "two discoveries of 1871 are asked about in turn, across a reload" {
  tab = after_two_late_discoveries()
  expect ["year", "cash", "discovery"].map(id => figure(tab, id))
    == ["1871", "£21,628", "Speaking telephone"]

  tab.click("Publish it")
  tab.reload()
  expect figure(tab, "discovery") == "Electric lift" and tab.count(css(".honours")) == 0
  tab.click("Publish it")

  // The fortune loses five years of £411 and £267 in sales, and gains five of £576 in lectures.
  expect figure(tab, "renown") == "72" and has_fortune(tab, "£45,448")
}

test "a game that was saved at its ending, with no answer for 1871, is asked" {
  var history = history_until(1870, :secretive, seed: 81)
  history.add(:end_year)
  tab = resume(history)
  expect figure(tab, "discovery") == "Filament lamp" and tab.count(css(".honours")) == 0
}

test "with no discovery in 1871, the ending comes at once" {
  tab = new_tab("Publish it")
  for _ in 0..50 { tab.click("Next year") }
  expect tab.count(css(".honours")) == 1 and not tab.is_visible(css("dialog"))
  expect tab.is_disabled("Undo")
}

test "a question about an older secret gives way when another tab reaches 1871" {
  tab = before_late_lamp()
  tab.click("Harbour light")
  tab.click("License or publish it…")
  expect figure(tab, "discovery") == "Harbour light"
  other = open_tab("/")
  other.click("Skip ahead")
  expect figure(tab, "discovery") == "Filament lamp"
  other.click("Publish it")
  expect not tab.is_visible(css("dialog"))
    and figure(tab, "epitaph") == "A Footnote in the Proceedings"
}

test "a question in 1871 promises nothing that can no longer happen" {
  tab = after_late_lamp()
  expect tab.texts(css(".choice .yield"))
    == ["£955 a year on paper", "£811 a year on paper", "£526 a year on paper"]
  expect tab.texts(css(".choice .terms")) == [
    "The whole market is yours, and it stays a secret for good.",
    "A patent until 1885, with no time left to earn from it.",
    "You win 24 renown, which counts toward the honours.",
  ]
  expect tab.has_text(css("dialog"), "nothing more is paid. Your fortune counts 5 years of these")
  expect not tab.is_visible(css(".outlook"))
}

test "a question in 1870 still looks ahead" {
  tab = resume(history_until(1869, :secretive, seed: 1))
  tab.click("Skip ahead")
  expect ["year", "discovery"].map(id => figure(tab, id)) == ["1870", "Line transformer"]

  // That's £920 of sales, less 30% under Bellamy's patent.
  for promise in ["£644 a year now", "the last year to", "stop in 1884", "lectures for life"] {
    expect tab.has_text(css("dialog"), promise)
  }

  expect tab.is_visible(css(".outlook")) and not tab.is_visible(css(".reckoning"))
}

test "both answers of 1871 can be taken back, on a phone too" {
  tab = after_two_late_discoveries()
  tab.resize(each(320, 1440), 700)
  for _ in 0..2 { tab.press("escape") }
  expect figure(tab, "epitaph") == "The Miser in the Dark"
  expect not tab.overflows_horizontally(css(".turn"))

  tab.click("Undo")
  expect figure(tab, "discovery") == "Electric lift"
  tab.click("Undo the last answer")
  expect ["year", "discovery"].map(id => figure(tab, id)) == ["1871", "Speaking telephone"]
  expect not tab.is_visible("Undo the last answer")

  for _ in 0..2 { tab.click("Publish it") }
  expect figure(tab, "renown") == "72" and has_fortune(tab, "£45,448")
}
