import test_tabs { css }
import ../helpers { figure, fund, history_until, new_tab, resume }

with test_tabs

test "the town is dark at first, and a discovery lights its own windows" {
  tab = new_tab()
  expect tab.count(css(".windows.lit")) == 0 and figure(tab, "lit") == "0%"
  fund(tab, "Carbon spark")
  tab.click("Next year")
  expect figure(tab, "lit") == "0%"

  tab.click("Skip ahead")
  expect figure(tab, "lit") == "1%"
  expect tab.attribute(css(".near .windows.lit"), "data-circuit") == "carbon_spark"
  expect tab.count(css(".premises[data-owner=you] .pane.lit")) == 2
  expect tab.count(css(".pane.lit")) == 2
}

test "a landmark stands in the town just when its invention has been found" {
  history = history_until(each(1821, 1845, 1858, 1870))
  tab = resume(history)
  game = history.replay()
  shown: List<Invention> = [
    :telegraph, :clock, :arc_lamp, :cable, :lighthouse, :telephone, :lift, :wireless, :tramway,
    :station, :town_lighting, :aluminium,
  ]
  for invention in shown {
    expected = if game.registry.discovery(invention) is none { 0 } else { 1 }
    expect tab.count(css("[data-landmark={invention.name}]")) == expected
  }
}
