// Copies, as the player sees them. These games are in the first town, unless they name another.
import test_tabs { BrowserTab, css, open_tab }
import ./helpers { figure, fund, go_to, idle_until, marks, new_tab, resume, started_tab }
import ./rules/history { History }

with test_tabs

fn benches(tab: BrowserTab) -> List<Text> { tab.texts(css(".benches li")) }

// What the inventor of the selected invention sells in a year.
fn inventors_part(tab: BrowserTab) -> Text { tab.texts(css(".invention .figures dd"))[1] }

fn skip_to_the_end(tab: BrowserTab) {
  while figure(tab, "year") != "1871" { tab.click("Skip ahead") }
}

test "the player copies Thorne's cell, and can undo that" {
  set_time_limit(120s)
  tab = new_tab("Sell licences")
  go_to(tab, 1823)
  tab.click("Constant cell")
  expect figure(tab, "coming-out") == "It will come out in 1830, when Thorne means to patent it."
  expect benches(tab) == ["1 free bench: 1 experiment and 1 copy are ready to fund"]

  // That's £12 of sales, less £6 that Thorne would no longer owe under the wire's patent.
  expect figure(tab, "copy-gain") == "At today's demand, a copy would add £6 a year."
  tab.click("Copy it for £210 · 4 years")
  expect figure(tab, "cash") == "£804" and benches(tab) == ["Copy of Constant cell due 1827"]
  tab.click("Undo")
  expect figure(tab, "cash") == "£1,014"

  tab.click(css("#copy"))
  expect figure(tab, "copier") == "You are copying it until 1827."
    and not tab.is_visible(css("#copy"))
  expect figure(tab, "coming-out") == "It will come out in 1827, when the copy is finished."
  go_to(tab, 1827)
  expect tab.is_visible("Thorne · out") and not tab.is_visible(css("dialog"))
  expect figure(tab, "copier") == "You finished a copy in 1827, which takes £12 a year."
  expect inventors_part(tab) == "£12"
  tab.click("Accounts")
  expect tab.texts(css("tr:has([aria-label='Show Constant cell']) .amount"))
    == ["£12", "£0", "£0", "£0", "£0", "£12"]

  skip_to_the_end(tab)
  expect figure(tab, "cash") == "£12,851" and tab.has_text(css(".honours"), "Yours is £13,631.")
  expect not tab.has_text(css(".gazette"), "patented Constant cell")
  expect tab.texts(css("[data-other=thorne] .gained .sum")) == ["£4,776"]
  for part in [
    "Licences and royalties: £86",
    "Sales of devices built on the other's ideas: £4,690",
  ] {
    expect tab.count(css("[data-other=thorne] .gained [data-tip=\"{part}\"]")) == 1
  }
}

fn risk(tab: BrowserTab, place: Str = "#card") -> Text { tab.texts(css("{place} .risk")).join("") }

fn all_five(year: Int) -> Text {
  "It's at risk: all five rivals could copy it now (Quill, Thorne, Bellamy, Voss and Okoro), and it would be out in {year}."
}

// Presses Skip ahead, and gives the year in which it stops.
fn skip(tab: BrowserTab) -> Text {
  tab.click("Skip ahead")
  figure(tab, "year")
}

const thorne_is_copying = "Thorne is copying it until 1825, when it will be out. "
  + "You can't sell licences, since nothing can be patented once a copy is begun. "
  + "Your last year to publish it is 1824."

test "Thorne copies the secret wire, which is then out" {
  tab = started_tab()
  expect risk(tab, "dialog") == all_five(1825)
  tab.click("Keep it secret")
  expect risk(tab) == all_five(1825)

  expect skip(tab) == "1822" and risk(tab) == thorne_is_copying
  tab.click("Publish it…")
  expect risk(tab, "dialog") == thorne_is_copying and tab.is_disabled("Sell licences")
  expect tab.texts(css(".choice .yield")) == ["£15 a year now", "No patent", "£31 a year now"]
  tab.click("Keep it secret")
  expect skip(tab) == "1824"

  tab.click("Next year")
  expect tab.is_visible("You · out") and tab.count(css("#card > button, .risk")) == 0
  expect (figure(tab, "cash"), figure(tab, "renown"), inventors_part(tab)) == ("£1,220", "0", "£6")
  expect figure(tab, "copier") == "Thorne finished a copy in 1825, which takes £6 a year."
  tab.click("Next year")
  expect tab.count(css(".node[data-standing=underway]")) == 5
}

test "the wire can still be published in its last year, and Thorne's copy goes on" {
  tab = new_tab()
  go_to(tab, 1824)
  for button in ["Publish it…", "Publish it"] { tab.click(button) }
  expect figure(tab, "renown") == "4"
    and figure(tab, "copier") == "Thorne is copying it until 1825."
  tab.click("Rivals")
  expect tab.texts(css("tr:has([data-owner=thorne]) :is(.plans, .cash, .fortune)"))
    == ["Copying your Twitching wire", "£385", "£385"]

  tab.click("Next year")
  expect (figure(tab, "cash"), inventors_part(tab)) == ("£1,231", "£6")
  expect figure(tab, "copier") == "Thorne finished a copy in 1825, which takes £6 a year."
}

test "a secret that's built on another is safe until that one is out" {
  tab = new_tab()
  fund(tab, "Constant cell")
  expect [skip(tab), skip(tab)] == ["1822", "1823"]
  expect figure(tab, "discovery") == "Constant cell"
  expect risk(tab, "dialog") == "No rival could copy it now."
  tab.click("Keep it secret")
  expect [skip(tab), skip(tab)] == ["1824", "1825"] and risk(tab) == all_five(1829)
}

test "only the rivals with a bench and the money are named" {
  // A copy costs £245. Only Thorne has a bench in 1823, with £213. In 1824 only Voss is short.
  tab = new_tab("Publish it")
  fund(tab, "Silk-covered wire")
  go_to(tab, 1823)
  tab.click("Keep it secret")
  expect risk(tab) == "No rival could copy it now."
  expect skip(tab) == "1824"
  expect risk(tab)
    == "It's at risk: Quill, Thorne, Bellamy and Okoro could copy it now, and it would be out in 1828."
}

test "the web and the workshop follow a secret from its risk to its copy" {
  tab = new_tab()
  fund(tab, "Constant cell")
  expect marks(tab, "wire") == ["You · secret", "At risk"] and tab.count(css(".mark")) == 1
  expect tab.attribute("Twitching wire", "aria-description") == "You · secret · At risk"
  expect tab.texts(css(".threats li")) == ["Twitching wire At risk"]

  go_to(tab, 1823)
  tab.click("Keep it secret")
  expect marks(tab, "wire") == ["You · secret", "Thorne is copying"]
  expect marks(tab, "cell") == ["You · secret"]
  expect tab.texts(css(".threats li")) == ["Twitching wire Thorne is copying it until 1825"]
  tab.click("Show your secret Twitching wire")
  expect risk(tab) == thorne_is_copying

  go_to(tab, 1825)
  expect marks(tab, "wire") == ["You · out"] and marks(tab, "cell") == ["You · secret", "At risk"]
  expect tab.texts(css(".threats li")) == ["Constant cell At risk"]
}

test "what's published is no longer listed as a secret, but the web still marks its copy" {
  tab = new_tab()
  go_to(tab, 1822)
  for button in ["Publish it…", "Publish it"] { tab.click(button) }
  expect marks(tab, "wire") == ["You · published", "Thorne is copying"]
  expect not tab.is_visible(css(".threats"))
}

test "the web marks a rival's secret that the player could copy now" {
  tab = new_tab("Sell licences")
  go_to(tab, 1823)
  expect marks(tab, "cell") == ["Thorne · secret", "You can copy it"]
  fund(tab, "Iron magnet")
  expect marks(tab, "cell") == ["Thorne · secret"]
  tab.click("Constant cell")
  expect tab.is_disabled(css("#copy")) and tab.is_visible("You have no free bench.")
}

test "a rival's copy bars the player's, and the card says whose it is" {
  tab = new_tab("Sell licences")
  go_to(tab, 1825)
  tab.click("Constant cell")
  expect tab.is_disabled(css("#copy")) and not tab.is_visible(css("#copy-gain"))
  expect tab.is_visible("You can't copy it, since Quill is doing so.")
  expect figure(tab, "coming-out") == "It will come out in 1828, when the copy is finished."
}

test "a late copy waits for its prerequisite, and finishes in 1871 with no question" {
  set_time_limit(120s)
  tab = idle_until(1858, wire: :publish)
  tab.click("Pure copper")
  expect tab.is_disabled(css("#copy"))
  expect tab.is_visible("You can't copy it, since Steam dynamo is still Thorne's secret.")
  tab.click("Steam dynamo")
  expect figure(tab, "coming-out") == "It will come out in 1860, when Thorne means to publish it."

  go_to(tab, 1860)
  expect marks(tab, "dynamo") == ["Thorne · published", "Okoro is copying"]
  expect figure(tab, "copier") == "Okoro is copying it until 1861."
  go_to(tab, 1861)
  for button in ["Pure copper", "Copy it for £4,680 · 10 years"] { tab.click(button) }

  go_to(tab, 1864)
  tab.click("Line transformer")
  expect tab.is_disabled(css("#copy"))
  expect tab.is_visible("It's too late to copy it, since that would take 12 years.")

  skip_to_the_end(tab)
  expect not tab.is_visible(css("dialog")) and figure(tab, "cash") == "£8,945"
  expect tab.has_text(css(".honours"), "Yours is £11,785.")
  tab.click("Pure copper")
  expect figure(tab, "copier") == "You finished a copy in 1871, which takes £442 a year."
}

test "a card doesn't promise a secret that will outlast the game" {
  tab = idle_until(1870, wire: :publish)
  tab.click("Aluminium furnace")
  expect figure(tab, "coming-out")
    == "It won't come out until 1877, after the fifty years are over."
}

test "a game that's reloaded in the middle of a copy goes on exactly as it was" {
  is_yours = each(true, false)
  tabs = ["reloaded", "left open"].map(browser => open_tab("/", browser: browser))
  for tab in tabs {
    for button in ["Open the laboratory", "Sell licences"] { tab.click(button) }
    go_to(tab, 1823)
    tab.click("Constant cell")
    if is_yours { tab.click(css("#copy")) }
    go_to(tab, 1826)
  }

  tabs[0].reload()
  tabs[0].click("Constant cell")
  for year in [1826, 1828] {
    for tab in tabs { go_to(tab, year) }
    expect tabs[0].texts(css(".purse, main")) == tabs[1].texts(css(".purse, main"))
  }

  expect figure(tabs[0], "copier")
    .starts_with(if is_yours { "You finished" } else { "Quill finished" })
}

test "a copy's price includes a licence, and its card says for what and until when" {
  tab = resume(History(5, [:disclose(:wire, :publish)]))
  go_to(tab, 1833)
  tab.click("Rocking engine")
  expect marks(tab, "engine") == ["Thorne · secret", "You can copy it"]
  expect figure(tab, "copy-gain") == "At today's demand, a copy would add £21 a year."
  expect tab.texts(css(".licence")) == [
    "That includes £96 for a licence to use Silk-covered wire. Its holders get 30% of your takings until 1838.",
  ]
  expect figure(tab, "cash") == "£3,486"

  tab.click("Copy it for £906 · 6 years")
  expect figure(tab, "cash") == "£2,580" and benches(tab) == ["Copy of Rocking engine due 1839"]
}

// Thorne can't afford the copy until it's paid its quarter of a licence fee, as the year ends.
test "a secret that no rival could copy now may still be copied as the year ends" {
  tab = resume(History(189, [:disclose(:wire, :patent)]))
  fund(tab, "Silk-covered wire")
  tab.click("Twitching wire")
  tab.click(css("#sell"))
  go_to(tab, 1823)
  tab.click("Keep it secret")
  go_to(tab, 1824)
  expect risk(tab) == "No rival could copy it now."

  go_to(tab, 1825)
  expect risk(tab)
    == "Thorne is copying it until 1828, when it will be out. "
      + "You can't sell licences, since nothing can be patented once a copy is begun. "
      + "Your last year to publish it is 1827."
}
