import test_tabs { BrowserTab, css }
import ../helpers { figure, history_until, idle_history, idle_until, new_tab, put_save, resume }
import ../rules/helpers as players

with test_tabs

test "fifty idle years end in the dark, and can't be played on" {
  tab = new_tab()
  while figure(tab, "year") != "1871" { tab.click("Skip ahead") }
  expect figure(tab, "epitaph") == "A Footnote in the Proceedings"
  expect ["Undo", "Next year", "Skip ahead"].all(button => tab.is_disabled(button))
  expect not tab.is_visible("License or publish it…")

  // The player has £600 and 50 years of £140. The wire sold £15 for four years and £6 for 46, with
  // £10 from the craze for motion, and five more years of £6 are counted. The rivals' figures were
  // recorded.
  expect tab.texts(css(".honours p")) == [
    "Yours is £7,976. The richest rival, Thorne, has £72,002.",
    "Yours is 0. The best of the rivals has 118.",
    "Nobody reached Town lighting, so the streets are still dark.",
  ]
  expect tab.count(css(".honours .won")) == 0 and tab.count(css(".idea")) == 33
}

test "a shrewd player wins every honour" {
  tab = resume(history_until(1871, seed: 4))
  expect figure(tab, "epitaph") == "The Prometheus of the High Street"
  expect tab.count(css(".honours .won")) == 3
  expect tab.count(css(".idea")) == 37 and tab.count(css(".descent")) == 6 + 30 * 2
}

test "a secretive player leaves the town dark, and may or may not be the richest in it" {
  (seed, epitaph) = each((3, "The Miser in the Dark"), (1821, "A Footnote in the Proceedings"))
  expect figure(resume(history_until(1871, :secretive, seed: seed)), "epitaph") == epitaph
}

test "the other five epitaphs each go with their own honours" {
  set_time_limit(120s)
  (seed, style, epitaph, fortune, renown) = each(
    (1, players.Style.shrewd, "The Lion of an Unlit Town", "£106,878", 112),
    (1, :patenting, "The Baron of the Bright Town", "£75,859", 0),
    (2, :publishing, "The Prophet by Candlelight", "£41,299", 242),
    (3, :publishing, "The Teacher Who Lit the Town", "£28,420", 222),
    (3, :shrewd, "The Spark That Others Fanned", "£35,990", 123),
  )
  tab = resume(history_until(1871, style, seed: seed))
  expect figure(tab, "epitaph") == epitaph
  honours = tab.texts(css(".honours p"))
  expect honours[0].starts_with("Yours is {fortune}. ")
  expect honours[1].starts_with("Yours is {renown}. ")
}

test "looking back winds back the town and the tree" {
  tab = resume(history_until(1871))
  expect figure(tab, "looking-back") == "The town in 1871, 100% lit"
  tab.type("Year to look back at", "1821")
  expect figure(tab, "looking-back") == "The town in 1821, 0% lit"
  expect tab.count(css(".idea")) == 1 and tab.count(css(".windows.lit")) == 0
}

test "the tree places an idea by its year, in its inventor's colour" {
  tab = idle_until(1871, wire: :patent)
  expect tab.attribute("Trace Constant cell", "transform")
    == "translate({46 + 2 * 25} {68 + 5 * 110})"
  expect tab.attribute("Trace Constant cell", "data-owner") == "thorne"
  expect tab.attribute(css(".descent[data-link='wire cell']"), "data-owner") == "you"
}

test "an idea's story adds up what it took" {
  tab = resume(idle_history(1871, []))
  tab.click("Trace Twitching wire")

  // The player took £346, and Thorne £286.
  expect figure(tab, "lineage")
    == "You found Twitching wire in 1821. It took £632 from sales and patents, paid £0 to earlier patents, and led to 32 inventions. "
      + "Thorne & Sons finished a copy in 1825, and had £286 of those takings."
}

test "tracing an idea fades all but its family, until it's chosen again" {
  tab = resume(history_until(1871))
  tab.click("Trace Electrotype press")
  expect tab.count(css("g:not(.faded) > .idea[aria-label='Trace Constant cell']")) == 1
  expect tab.count(css(".faded > .idea[aria-label='Trace Arc lamp']")) == 1
  tab.click("Trace Electrotype press")
  expect tab.count(css(".faded")) == 0
}

test "an idea's size and a line's thickness follow the money" {
  // Voss's wheel sells £4 for 47 years, and £10 more in a craze. Its licence costs £22, and it pays
  // £1 a year from 1824 to 1834.
  tab = idle_until(1871, wire: :patent)
  tab.click("Trace Spur wheel")
  expect tab.has_text(
    css("#lineage"),
    "It took £198 from sales and patents, paid £33 to earlier patents",
  )
  radius = tab.attribute(css("[aria-label='Trace Spur wheel'] > circle"), "r")
  thickness = tab.attribute(css(".descent[data-link='wire spur_wheel']"), "stroke-width")
  expect [radius, thickness].map(it => it?.to_float()?.to_fixed(1) else "") == ["14.3", "1.6"]
}

test "a traced idea is let go when another tab's finished game lacks it" {
  tab = resume(history_until(1871))
  tab.click("Trace Town lighting")
  put_save(tab, idle_history(1871, []))
  expect tab.count(css(".idea")) == 33 and tab.count(css(".faded")) == 0
  expect tab.has_text(css("#lineage"), "Choose an idea to trace its family.")
}

test "the tree marks a copied idea with its copier, from the year that the copy was finished" {
  tab = idle_until(1871, wire: :patent)
  mark = css("[aria-label='Trace Constant cell'] .copier")
  expect tab.texts(mark) == ["Copied by Quill"] and tab.attribute(mark, "data-owner") == "quill"
  expect tab.attribute("Trace Constant cell", "data-owner") == "thorne"
  for (year, marks) in [("1827", 0), ("1828", 1)] {
    tab.type("Year to look back at", year)
    expect tab.count(css(".copier")) == marks
  }
}
