// Copies, as the player sees them. These games are in the first town, unless they name another.
import test_tabs { BrowserTab, css }
import ./helpers { figure, go_to, new_tab }

with test_tabs

fn benches(tab: BrowserTab) -> List<Text> { tab.texts(css(".benches li")) }

// What the inventor of the selected invention sells in a year.
fn inventors_part(tab: BrowserTab) -> Text { tab.texts(css(".invention .figures dd"))[1] }

test "the player copies Thorne's cell, and can undo that" {
  tab = new_tab("Sell licences")
  go_to(tab, 1823)
  tab.click("Constant cell")
  expect figure(tab, "coming-out") == "It will come out in 1830, when Thorne means to patent it."
  expect benches(tab) == ["1 free bench: 1 experiment and 1 copy are ready to fund"]

  // That's £12 of sales, less £6 that Thorne would no longer owe under the wire's patent.
  expect figure(tab, "copy-gain") == "At today's demand, a copy would add £6 a year."
  tab.click("Copy it for £210 · 4 years")
  expect figure(tab, "cash") == "£804" and benches(tab) == ["Copy of Constant cell due 1827"]
  tab.click("Undo")
  expect figure(tab, "cash") == "£1,014"

  tab.click(css("#copy"))
  expect figure(tab, "copier") == "You are copying it until 1827."
    and not tab.is_visible(css("#copy"))
  expect figure(tab, "coming-out") == "It will come out in 1827, when the copy is finished."
  go_to(tab, 1827)
  expect tab.is_visible("Thorne · out") and not tab.is_visible(css("dialog"))
  expect figure(tab, "copier") == "You finished a copy in 1827, which takes £12 a year."
  expect inventors_part(tab) == "£12"
  tab.click("Accounts")
  expect tab.texts(css("tr:has([aria-label='Show Constant cell']) .amount"))
    == ["£12", "£0", "£0", "£0", "£0", "£12"]
}
