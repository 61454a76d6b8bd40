import test_tabs { BrowserTab, css }
import ../helpers { figure, history_until, resume, tips_after }
import ../rules/game { Move }
import ../rules/history { History }
import ../rules/workshops { Workshop }
import ../views/words { short_name }

with test_tabs

// The player patents the wire in 1868, so only the quickest experiments pay anything by the end.
fn after_late_patent() -> BrowserTab {
  late: List<Move> = [:disclose(:wire, :patent), :skip_ahead]
  resume(History(1821, List.filled(47, Move.end_year) + late))
}

fn after_published_wire() -> BrowserTab {
  first: List<Move> = [:disclose(:wire, :publish)]
  resume(History(1821, first + List.filled(50, Move.end_year)))
}

// In pixels. The side is "given" or "gained".
fn bar_length(tab: BrowserTab, other: Str, side: Str) -> F64 {
  tab.bounding_boxes(css("[data-other={other}] .{side} i")).sum(part => part.width)
}

fn sums(tab: BrowserTab, other: Str) -> List<Text> { tab.texts(css("[data-other={other}] .sum")) }

test "each side of a row has what that workshop made from the other" {
  tab = after_late_patent()

  // Thorne paid £22 for a licence. In 1870 it sold £30 of cells, and paid 30% of that.
  expect sums(tab, "thorne") == ["£30", "£31"]
  expect tab.attribute(css("[data-other=thorne] .gained i"), "data-tip")
    == "Licences and royalties: £31"

  tab.click("Follow Thorne")
  expect tab.attribute(css("[data-other=you] .given i"), "style")?.contains("width: 80") == true
  expect tab.attribute(css("[data-other=you] .gained i"), "style")?.contains("width: 77.4") == true
  expect sums(tab, "you") == ["£31", "£30"] and sums(tab, "voss") == ["£0", "£0"]
  expect tab.texts(css(".totals p"))
    == ["Others made £31 from Thorne", "Thorne made £30 from others"]
}

// The tooltips of a bar's parts.
fn parts(tab: BrowserTab, other: Str, side: Str) -> List<Text> {
  bar = "[data-other={other}] .{side}"
  List.filled_by(tab.count(css("{bar} i")), at => {
    tab.attribute(css("{bar} i:nth-of-type({at + 1})"), "data-tip") else "no tooltip"
  })
}

test "a quarter's price is its seller's profit, and the town's royalties are then its buyer's" {
  sold: List<Move> = [:disclose(:wire, :patent)] + List.filled(3, Move.sell_quarter(:wire))
  tab = resume(History(1821, sold + List.filled(50, Move.end_year)))
  expect figure(tab, "cash") == "£8,085"
  expect sums(tab, "thorne") == ["£1,476", "£74"]
  expect parts(tab, "thorne", "gained") == ["Licences and royalties: £53", "Deals in quarters: £21"]
  expect parts(tab, "thorne", "given").last() == "Deals in quarters: £32"
  for (other, pounds) in [("quill", 8), ("bellamy", 22), ("voss", 8), ("okoro", 11)] {
    expect parts(tab, other, "gained") == ["Licences and royalties: £{pounds}"]
  }

  expect tab.texts(css(".kinds span")).last() == "Deals in quarters"
}

test "a quarter that the player buys counts the other way round" {
  first: List<Move> = [:disclose(:wire, :publish), :end_year, :end_year, :end_year]
  bought: List<Move> = [:buy_quarter(:carbon_spark)]
  tab = resume(History(1821, first + bought + List.filled(47, Move.end_year)))
  expect figure(tab, "cash") == "£13,704"
  expect sums(tab, "bellamy") == ["£345", "£24"]
  expect parts(tab, "bellamy", "gained") == ["Deals in quarters: £24"]
  expect parts(tab, "bellamy", "given").last() == "Deals in quarters: £11"
  expect parts(tab, "thorne", "gained") == ["Licences and royalties: £44"]
  expect parts(tab, "voss", "gained") == ["Licences and royalties: £22"]
  tab.click("Accounts")
  expect tab.is_visible("Quarters sold £0")
}

test "the parts of a bar can be read with the keyboard" {
  tab = after_late_patent()
  tab.click("Follow Thorne")
  expect tips_after(tab, "Follow Okoro")
    == ["Licences and royalties: £31", "Sales of devices built on the other's ideas: £30"]
}

test "nobody profits from a secret" {
  tab = resume(History(1821, List.filled(50, Move.end_year)))
  expect tab.texts(css(".totals strong")) == ["£0", "£0"] and tab.count(css(".exchange i")) == 0
}

test "Thorne's longest bar is the one for Okoro, on any screen" {
  set_time_limit(120s)
  tab = after_published_wire()
  tab.click("Follow Thorne")
  expect tab.texts(css(".gained .sum")) == ["£819", "£9,992", "£7,626", "£10,170", "£13,134"]
  expect sums(tab, "voss") == ["£11,688", "£10,170"]
  for width in [1440, 820, 390, 320] {
    tab.resize(width, 800)
    longest = bar_length(tab, "okoro", "gained")
    percents = [bar_length(tab, "quill", "gained"), bar_length(tab, "voss", "given")].map(
      length => (100.0 * length / longest).to_fixed(0)
    )
    expect (width, percents.join(" ")) == (width, "76 89")
  }
}

// Each bar's sum, as its figure gives it, and its length.
fn measured_bars(tab: BrowserTab) -> List<(F64, F64)> {
  sides = tab.bounding_boxes(css("[data-other] > div"))
  parts = tab.bounding_boxes(css(".exchange i"))
  var bars = List<(F64, F64)>()
  for at, figure in tab.texts(css(".sum")) {
    sum = figure.replace("£", "").replace(",", "").to_float() else panic("not a sum")
    bars.push((sum, parts.filter(part => part.overlaps(sides[at])).sum(part => part.width)))
  }

  bars
}

test "every bar is to one scale and every figure shows whole, whoever is followed at any width" {
  set_time_limit(120s)
  tab = if each(true, false) { after_published_wire() } else { resume(history_until(1871)) }
  for subject in Workshop.all {
    tab.click("Follow {short_name(subject)}")
    for width in [1440, 1000, 820, 737, 736, 540, 390, 320] {
      tab.resize(width, 800)
      bars = measured_bars(tab)
      (largest, longest) = bars.max_by(bar => bar.0) else panic("no bars")
      expect bars.size == 10 and longest >= F64(width) / 5.0
      for (sum, length) in bars { expect (length - longest * sum / largest).abs() <= 2.0 }

      // Nothing covers a figure, is cut off or leaves the screen.
      figures = tab.bounding_boxes(css(".sum"))
      others = tab.bounding_boxes(css(".exchange i, .other"))
      expect not figures.any(figure => others.any(other => figure.overlaps(other)))
      everything = tab.bounding_boxes(css(".exchange *, .segmented button, .kinds span"))
      expect everything.all(box => box.x >= 0.0 and box.x + box.width <= F64(width))
      expect not tab.overflows_horizontally(css("html, .segmented, .exchange, .exchange > *, .sum"))
    }
  }
}
