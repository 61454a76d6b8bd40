// The questions that come between the last year and the ending.
import test_tabs { BrowserTab, css }
import ../helpers { figure, fund, resume }
import ../rules/game { Move }
import ../rules/history { History }

with test_tabs

// The player keeps the wire secret until 1868, and then makes these moves.
fn from_1868(moves: List<Move> = []) -> BrowserTab {
  first: List<Move> = [:keep_secret(:wire)]
  resume(History { seed: 1821, moves: first + List.filled(47, Move.end_year) + moves })
}

// The needle gauge takes three years, so it arrives in 1871.
fn after_late_gauge() -> BrowserTab {
  tab = from_1868()
  fund(tab, "Needle gauge")
  for _ in 0..3 { tab.click("Next year") }
  tab
}

fn has_fortune(tab: BrowserTab, pounds: Str) -> Bool {
  tab.has_text(css(".honours p"), "Yours is {pounds}. The richest rival")
}

test "a discovery of 1871 is asked about before the ending, which counts the answer" {
  tab = after_late_gauge()
  expect ["year", "cash", "discovery"].map(id => figure(tab, id))
    == ["1871", "£8,205", "Needle gauge"]
  expect tab.count(css(".honours")) == 0

  tab.click("Publish it")
  expect ["epitaph", "renown", "cash"].map(id => figure(tab, id))
    == ["The Prophet by Candlelight", "4", "£8,205"]
  expect has_fortune(tab, "£8,410")
}
