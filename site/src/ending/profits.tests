import test_tabs { BrowserTab, css, wait }
import ../helpers { resume }
import ../rules/game { Move }
import ../rules/history { History }

with test_tabs

// The player patents the wire in 1868, so only the quickest experiments pay anything by the end.
fn after_late_patent() -> BrowserTab {
  late: List<Move> = [:disclose(:wire, :patent), :skip_ahead]
  resume(History { seed: 1821, moves: List.filled(47, Move.end_year) + late })
}

fn after_published_wire() -> BrowserTab {
  first: List<Move> = [:disclose(:wire, :publish)]
  resume(History { seed: 1821, moves: first + List.filled(50, Move.end_year) })
}

// In pixels. The side is "given" or "gained".
fn bar_length(tab: BrowserTab, other: Str, side: Str) -> F64 {
  parts = css("[data-other={other}] .{side} i")
  if tab.count(parts) == 0 { 0.0 } else { tab.bounding_boxes(parts).sum(part => part.width) }
}

fn sums(tab: BrowserTab, other: Str) -> List<Text> { tab.texts(css("[data-other={other}] .sum")) }

test "each side of a row has what that workshop made from the other" {
  tab = after_late_patent()

  // Thorne paid £22 for a licence. In 1870 it sold £30 of cells, and paid 30% of that.
  expect sums(tab, "thorne") == ["£30", "£31"]
  expect tab.attribute(css("[data-other=thorne] .gained i"), "data-tip")
    == "Licences and royalties: £31"

  tab.click("Follow Thorne")
  expect tab.attribute(css("[data-other=you] .given i"), "style")?.contains("width: 80") == true
  expect tab.attribute(css("[data-other=you] .gained i"), "style")?.contains("width: 77.4") == true
  expect sums(tab, "you") == ["£31", "£30"] and sums(tab, "voss") == ["£0", "£0"]
  expect tab.texts(css(".totals p"))
    == ["Others made £31 from Thorne", "Thorne made £30 from others"]
}

test "nobody profits from a secret" {
  tab = resume(History { seed: 1821, moves: List.filled(50, Move.end_year) })
  expect tab.texts(css(".totals strong")) == ["£0", "£0"] and tab.count(css(".exchange i")) == 0
}

test "Thorne's longest bar is the one for Okoro, on any screen" {
  set_time_limit(120s)
  tab = after_published_wire()
  tab.click("Follow Thorne")
  expect tab.texts(css(".gained .sum")) == ["£819", "£9,992", "£7,626", "£10,170", "£13,134"]
  expect sums(tab, "voss") == ["£11,688", "£10,170"]
  for width in [1440, 820, 390, 320] {
    tab.resize(width, 800)
    wait(1s)
    longest = bar_length(tab, "okoro", "gained")
    percents = [bar_length(tab, "quill", "gained"), bar_length(tab, "voss", "given")].map(
      length => (100.0 * length / longest).to_fixed(0)
    )
    expect (width, percents.join(" ")) == (width, "76 89")
  }
}
