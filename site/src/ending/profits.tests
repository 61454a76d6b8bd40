import test_tabs { BrowserTab, css }
import ../helpers { figure, history_until, idle_history, idle_until, resume, tips_after }
import ../rules/game { Move }
import ../rules/workshops { Workshop }
import ../views/words { short_name }

with test_tabs

// In pixels. The side is "given" or "gained".
fn bar_length(tab: BrowserTab, other: Str, side: Str) -> F64 {
  tab.bounding_boxes(css("[data-other={other}] .{side} i")).sum(part => part.width)
}

fn sums(tab: BrowserTab, other: Str) -> List<Text> { tab.texts(css("[data-other={other}] .sum")) }

test "each side of a row has what that workshop made from the other" {
  tab = idle_until(1871, wire: :patent)

  // Thorne sold £30 of cells for five years and £12 for 43, with £30 more in a craze. It paid £22
  // for a licence, and royalties of £9 for five years, £3 for six and £7 for one.
  expect sums(tab, "thorne") == ["£696", "£92"]
  expect tab.attribute(css("[data-other=thorne] .gained i"), "data-tip")
    == "Licences and royalties: £92"

  // The largest sum is Bellamy's £802.
  expect tab.attribute(css("[data-other=bellamy] .given i"), "style")?.contains("width: 80") == true
  expect tab.attribute(css("[data-other=thorne] .given i"), "style")?.contains("width: 69.4")
    == true
  expect tab.texts(css(".totals p")) == ["Others made £2,755 from you", "You made £430 from others"]

  tab.click("Follow Thorne")
  expect sums(tab, "you") == ["£92", "£696"] and sums(tab, "voss") == ["£14,949", "£12,241"]
  expect tab.texts(css(".totals p"))
    == ["Others made £36,860 from Thorne", "Thorne made £22,887 from others"]
}

// The tooltips of a bar's parts.
fn parts(tab: BrowserTab, other: Str, side: Str) -> List<Text> {
  bar = "[data-other={other}] .{side}"
  List.filled_by(tab.count(css("{bar} i")), at => {
    tab.attribute(css("{bar} i:nth-of-type({at + 1})"), "data-tip") else "no tooltip"
  })
}

test "a quarter's price is its seller's profit, and the town's royalties are then its buyer's" {
  sold: List<Move> = [:disclose(:wire, :patent)] + List.filled(3, Move.sell_quarter(:wire))
  tab = resume(idle_history(1871, sold))
  expect figure(tab, "cash") == "£8,095"
  expect sums(tab, "thorne") == ["£1,268", "£63"]
  expect parts(tab, "thorne", "gained") == ["Licences and royalties: £42", "Deals in quarters: £21"]
  expect parts(tab, "thorne", "given").last() == "Deals in quarters: £32"
  for (other, pounds) in [("quill", 8), ("bellamy", 29), ("voss", 8), ("okoro", 25)] {
    expect parts(tab, other, "gained") == ["Licences and royalties: £{pounds}"]
  }

  expect tab.texts(css(".kinds span")).last() == "Deals in quarters"
}

test "a quarter that the player buys counts the other way round" {
  first: List<Move> = [:disclose(:wire, :publish), :end_year, :end_year, :end_year]
  tab = resume(idle_history(1871, first + [Move.buy_quarter(:carbon_spark)]))
  expect figure(tab, "cash") == "£13,654"
  expect sums(tab, "bellamy") == ["£345", "£18"]
  expect parts(tab, "bellamy", "gained") == ["Deals in quarters: £18"]
  expect parts(tab, "bellamy", "given").last() == "Deals in quarters: £11"
  expect parts(tab, "thorne", "gained").is_empty()
  expect parts(tab, "voss", "gained") == ["Licences and royalties: £22"]
  tab.click("Accounts")
  expect tab.is_visible("Quarters sold £0")
}

test "the parts of a bar can be read with the keyboard" {
  tab = idle_until(1871, wire: :patent)
  expect tips_after(tab, "Follow Okoro") == [
    "Sales of devices built on the other's ideas: £282",
    "Licences and royalties: £80",
    "Sales of devices built on the other's ideas: £696",
    "Licences and royalties: £92",
  ]
}

test "rivals profit from a secret that's copied, and its keeper gets nothing from them" {
  tab = idle_until(1871, wire: none)
  expect figure(tab, "cash") == "£7,946"

  // That's £286 from Thorne's copy of the wire, and the rest from its cell and its wheel.
  expect parts(tab, "thorne", "given") == ["Sales of devices built on the other's ideas: £1,130"]
  expect tab.texts(css(".totals strong")) == ["£2,895", "£0"] and tab.count(css(".gained i")) == 0
}

test "Thorne's longest bar is what Bellamy made from it, on any screen" {
  set_time_limit(120s)
  tab = idle_until(1871, wire: :publish)
  tab.click("Follow Thorne")
  expect tab.texts(css(".gained .sum")) == ["£696", "£4,765", "£6,529", "£444", "£7,568"]
  expect sums(tab, "bellamy") == ["£10,464", "£6,529"]
  for width in [1440, 820, 390, 320] {
    tab.resize(width, 800)
    longest = bar_length(tab, "bellamy", "given")
    percents = [bar_length(tab, "okoro", "gained"), bar_length(tab, "voss", "given")].map(
      length => (100.0 * length / longest).to_fixed(0)
    )
    expect (width, percents.join(" ")) == (width, "72 41")
  }
}

// Each bar's sum, as its figure gives it, and its length.
fn measured_bars(tab: BrowserTab) -> List<(F64, F64)> {
  sides = tab.bounding_boxes(css("[data-other] > div"))
  parts = tab.bounding_boxes(css(".exchange i"))
  var bars = List<(F64, F64)>()
  for at, figure in tab.texts(css(".sum")) {
    sum = figure.replace("£", "").replace(",", "").to_float() else panic("not a sum")
    bars.push((sum, parts.filter(part => part.overlaps(sides[at])).sum(part => part.width)))
  }

  bars
}

test "every bar is to one scale and every figure shows whole, whoever is followed at any width" {
  set_time_limit(120s)
  tab = if each(true, false) {
    idle_until(1871, wire: :publish)
  } else {
    resume(history_until(1871))
  }

  for subject in Workshop.all {
    tab.click("Follow {short_name(subject)}")
    for width in [1440, 1000, 820, 737, 736, 540, 390, 320] {
      tab.resize(width, 800)
      bars = measured_bars(tab)
      (largest, longest) = bars.max_by(bar => bar.0) else panic("no bars")
      expect bars.size == 10 and longest >= F64(width) / 5.0
      for (sum, length) in bars { expect (length - longest * sum / largest).abs() <= 2.0 }

      // Nothing covers a figure, is cut off or leaves the screen.
      figures = tab.bounding_boxes(css(".sum"))
      others = tab.bounding_boxes(css(".exchange i, .other"))
      expect not figures.any(figure => others.any(other => figure.overlaps(other)))
      everything = tab.bounding_boxes(css(".exchange *, .segmented button, .kinds span"))
      expect everything.all(box => box.x >= 0.0 and box.x + box.width <= F64(width))
      expect not tab.overflows_horizontally(css("html, .segmented, .exchange, .exchange > *, .sum"))
    }
  }
}
