// The questions that come between the last year and the ending.
import test_tabs { BrowserTab, css, open_tab }
import ../helpers { figure, fund, new_tab, resume }
import ../rules/game { Move }
import ../rules/history { History }

with test_tabs

// The player keeps the wire secret until 1868, and then makes these moves.
fn from_1868(moves: List<Move> = []) -> BrowserTab {
  first: List<Move> = [:keep_secret(:wire)]
  resume(History(1821, first + List.filled(47, Move.end_year) + moves))
}

// The needle gauge takes three years, so it arrives in 1871.
fn after_late_gauge() -> BrowserTab {
  tab = from_1868()
  fund(tab, "Needle gauge")
  for _ in 0..3 { tab.click("Next year") }
  tab
}

fn has_fortune(tab: BrowserTab, pounds: Str) -> Bool {
  tab.has_text(css(".honours p"), "Yours is {pounds}. The richest rival")
}

test "a discovery of 1871 is asked about before the ending, which counts the answer" {
  tab = after_late_gauge()
  expect ["year", "cash", "discovery"].map(id => figure(tab, id))
    == ["1871", "£8,205", "Needle gauge"]
  expect tab.count(css(".honours")) == 0

  tab.click("Publish it")
  expect ["epitaph", "renown", "cash"].map(id => figure(tab, id))
    == ["The Prophet by Candlelight", "4", "£8,205"]
  expect has_fortune(tab, "£8,410")
}

test "a secret that's kept in 1871 is kept for good, and so is an older one" {
  tab = after_late_gauge()
  if each(true, false) { tab.click("Keep it secret") } else { tab.press("escape") }
  expect ["epitaph", "renown"].map(id => figure(tab, id)) == ["A Footnote in the Proceedings", "0"]
  expect has_fortune(tab, "£8,355")
  for secret in ["Needle gauge", "Twitching wire"] {
    tab.click(secret)
    expect tab.has_text(css("#card"), "It's a secret")
    expect not tab.is_visible("License or publish it…")
  }
}

test "Undo asks again in 1871, and goes no further back" {
  tab = after_late_gauge()
  tab.click("Keep it secret")
  tab.click("Undo")
  expect ["year", "discovery"].map(id => figure(tab, id)) == ["1871", "Needle gauge"]
  expect tab.count(css(".honours")) == 0 and tab.count(css(".turn button:disabled")) == 3

  tab.click("Sell licences")
  expect tab.is_visible("You · until 1885")
  expect has_fortune(tab, "£8,325") and figure(tab, "cash") == "£8,205"
  expect tab.is_visible(css(".rights")) and tab.count(css(".deals button")) == 0
}

test "two discoveries of 1871 are asked about in turn, across a reload" {
  tab = from_1868()
  tab.click(css("#expand"))
  fund(tab, "Needle gauge")
  fund(tab, "Carbon spark")
  tab.click("Skip ahead")
  expect ["year", "cash", "discovery"].map(id => figure(tab, id))
    == ["1871", "£7,795", "Needle gauge"]

  tab.click("Publish it")
  tab.reload()
  expect figure(tab, "discovery") == "Carbon spark" and tab.count(css(".honours")) == 0
  tab.click("Publish it")
  expect figure(tab, "renown") == "8" and has_fortune(tab, "£8,170")
}

test "a game that was saved at its ending, with no answer for 1871, is asked" {
  tab = from_1868([:fund(:galvanometer), :end_year, :end_year, :end_year])
  expect figure(tab, "discovery") == "Needle gauge" and tab.count(css(".honours")) == 0
}

test "with no discovery in 1871, the ending comes at once" {
  tab = new_tab("Publish it")
  for _ in 0..50 { tab.click("Next year") }
  expect tab.count(css(".honours")) == 1 and not tab.is_visible(css("dialog"))
  expect tab.is_disabled("Undo")
}

test "a question about an older secret gives way when another tab reaches 1871" {
  tab = from_1868([:fund(:galvanometer)])
  tab.click("License or publish it…")
  expect figure(tab, "discovery") == "Twitching wire"
  other = open_tab("/")
  other.click("Skip ahead")
  expect figure(tab, "discovery") == "Needle gauge"
  other.click("Publish it")
  expect not tab.is_visible(css("dialog"))
    and figure(tab, "epitaph") == "The Prophet by Candlelight"
}

test "a question in 1871 promises nothing that can no longer happen" {
  tab = after_late_gauge()
  expect tab.texts(css(".choice .yield"))
    == ["£15 a year on paper", "£12 a year on paper", "£26 a year on paper"]
  expect tab.texts(css(".choice .terms")) == [
    "The whole market is yours, and it stays a secret for good.",
    "A patent until 1885, with no time left to earn from it.",
    "You win 4 renown, which counts toward the honours.",
  ]
  expect tab.has_text(css("dialog"), "nothing more is paid. Your fortune counts 5 years of these")
  expect not tab.is_visible(css(".outlook"))
}

test "a question in 1870 still looks ahead" {
  tab = from_1868([:fund(:cell), :skip_ahead])
  expect ["year", "discovery"].map(id => figure(tab, id)) == ["1870", "Constant cell"]
  for promise in ["£30 a year now", "publish it later", "stop in 1884", "lectures for life"] {
    expect tab.has_text(css("dialog"), promise)
  }

  expect tab.is_visible(css(".outlook")) and not tab.is_visible(css(".reckoning"))
}

test "both answers of 1871 can be taken back, on a phone too" {
  tab = from_1868([:expand, :fund(:galvanometer), :fund(:carbon_spark), :skip_ahead])
  tab.resize(each(320, 1440), 700)
  for _ in 0..2 { tab.press("escape") }
  expect figure(tab, "epitaph") == "A Footnote in the Proceedings"
  expect not tab.overflows_horizontally(css(".turn"))

  tab.click("Undo")
  expect figure(tab, "discovery") == "Carbon spark"
  tab.click("Undo the last answer")
  expect ["year", "discovery"].map(id => figure(tab, id)) == ["1871", "Needle gauge"]
  expect not tab.is_visible("Undo the last answer")

  for _ in 0..2 { tab.click("Publish it") }
  expect figure(tab, "renown") == "8" and has_fortune(tab, "£8,170")
}
