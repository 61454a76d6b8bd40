import json
import test_tabs { BrowserTab, css }
import ../helpers { figure, history_until, new_tab, resume }
import ../rules/game { Move }
import ../rules/history { History }

with test_tabs

// The player patents the wire, and does nothing more for fifty years.
fn after_one_patent() -> BrowserTab {
  moves: List<Move> = [:disclose(:wire, :patent)]
  resume(History(1821, moves + List.filled(50, Move.end_year)))
}

test "fifty idle years end in the dark, and can't be played on" {
  tab = new_tab()
  for _ in 0..10 { tab.click("Skip ahead") }
  expect figure(tab, "epitaph") == "A Footnote in the Proceedings"
  expect ["Undo", "Next year", "Skip ahead"].all(button => tab.is_disabled(button))
  expect not tab.is_visible("License or publish it…")

  // The player has £600, 50 years of £155, £35 from the craze for motion, and five more years of
  // £15. Quill has £200, and 50 years of a trade that grew from £80 to £570.
  expect tab.texts(css(".honours p")) == [
    "Yours is £8,460. The richest rival, Quill, has £16,450.",
    "Yours is 0. The best of the rivals has 0.",
    "Nobody reached Town lighting, so the streets are still dark.",
  ]
  expect tab.count(css(".honours .won")) == 0 and tab.count(css(".idea")) == 1
}

test "a shrewd player wins every honour" {
  tab = resume(history_until(1871))
  expect figure(tab, "epitaph") == "The Prometheus of the High Street"
  expect tab.count(css(".honours .won")) == 3
  expect tab.count(css(".idea")) == 37 and tab.count(css(".descent")) == 6 + 30 * 2
}

test "a secretive player is rich in a town that's never lit" {
  expect figure(resume(history_until(1871, :secretive)), "epitaph") == "The Miser in the Dark"
}

test "looking back winds back the town and the tree" {
  tab = resume(history_until(1871))
  expect figure(tab, "looking-back") == "The town in 1871, 100% lit"
  tab.type("Year to look back at", "1821")
  expect figure(tab, "looking-back") == "The town in 1821, 0% lit"
  expect tab.count(css(".idea")) == 1 and tab.count(css(".windows.lit")) == 0
}

test "the tree places an idea by its year, in its inventor's colour" {
  tab = after_one_patent()
  expect tab.attribute("Trace Constant cell", "transform")
    == "translate({46 + 2 * 25} {58 + 5 * 96})"
  expect tab.attribute("Trace Constant cell", "data-owner") == "thorne"
  expect tab.attribute(css(".descent[data-link='wire cell']"), "data-owner") == "you"
}

test "an idea's story adds up what it took" {
  tab = resume(History(1821, List.filled(50, Move.end_year)))
  tab.click("Trace Twitching wire")
  expect figure(tab, "lineage")
    == "You found Twitching wire in 1821. It took £785 from sales and patents, paid £0 to earlier patents, and led to 0 inventions."
}

test "tracing an idea fades all but its family, until it's chosen again" {
  tab = resume(history_until(1871))
  tab.click("Trace Electrotype press")
  expect tab.count(css("g:not(.faded) > .idea[aria-label='Trace Constant cell']")) == 1
  expect tab.count(css(".faded > .idea[aria-label='Trace Arc lamp']")) == 1
  tab.click("Trace Electrotype press")
  expect tab.count(css(".faded")) == 0
}

test "an idea's size and a line's thickness follow the money" {
  // The player patents the wire in 1868, and in 1870 Thorne sells £30 of cells under it.
  late: List<Move> = [:disclose(:wire, :patent), :skip_ahead]
  tab = resume(History(1821, List.filled(47, Move.end_year) + late))
  tab.click("Trace Constant cell")
  expect tab.has_text(
    css("#lineage"),
    "It took £30 from sales and patents, paid £31 to earlier patents",
  )
  radius = tab.attribute(css("[aria-label='Trace Constant cell'] > circle"), "r")
  thickness = tab.attribute(css(".descent[data-link='wire cell']"), "stroke-width")
  expect [radius, thickness].map(it => it?.to_float()?.to_fixed(1) else "") == ["13.5", "1.6"]
}

test "a traced idea is let go when another tab's finished game lacks it" {
  tab = resume(history_until(1871))
  tab.click("Trace Arc lamp")
  idle = History(1821, List.filled(50, Move.end_year))
  tab.store(:local, "twitching-wire", json.encode(idle))
  expect tab.count(css(".idea")) == 1 and tab.count(css(".faded")) == 0
  expect tab.has_text(css("#lineage"), "Choose an idea to trace its family.")
}
