import test_tabs { css }
import ../helpers { figure, fund, go_to, history_until, new_tab, resume }

with test_tabs

test "building on a rival's patent costs a licence, and the card says until when" {
  // In 1824 Bellamy patents the spark. The glowing wire costs £715, and the licence is 40% of £160.
  tab = new_tab("Publish it")
  go_to(tab, 1824)
  tab.click("Silk-covered wire")
  expect tab.texts(css("[data-links='Builds on'] button")) == ["Twitching wire (yours)"]
  tab.click("Glowing wire")
  expect figure(tab, "fund") == "Fund it for £779 · 3 years"
  expect tab.texts(css(".licence")) == [
    "That includes £64 for a licence to use Carbon spark. Its holders get 30% of your takings until 1838.",
  ]
  expect tab.texts(css("[data-links='Builds on'] button"))
    == ["Carbon spark (by licence)", "Needle gauge (free to use)"]
  expect figure(tab, "cash") == "£1,143"
  tab.click(css("#fund"))
  expect figure(tab, "cash") == "£364"
}

test "a rival's secret bars the way, and the card says whose it is" {
  tab = resume(history_until(1830))
  tab.click("Electrotype press")
  expect tab.is_disabled(css("#fund"))
  expect tab.texts(css("[data-links='Builds on'] button"))[0] == "Silver plating (Thorne's secret)"
  tab.click("Silver plating")
  expect not tab.is_visible("License or publish it…")
}

test "a card tells the whole demand from the inventor's part of it" {
  tab = new_tab("Publish it")
  expect tab.texts(css(".invention .figures dd")) == ["£15", "£6", "6"]
}

test "an experiment's progress shows on its card and its bench" {
  tab = new_tab()
  fund(tab, "Iron magnet")
  tab.click("Next year")
  expect tab.is_visible("You began it in 1821, and it's due in 1824.")
  expect (tab.value(css("progress")), tab.attribute(css("progress"), "max")) == ("1", some("3"))
}
