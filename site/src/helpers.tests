import test_tabs { BrowserTab, css, open_tab }

// Opens the page, and makes this choice about the wire.
pub fn new_tab(choice: Str = "Keep it secret") -> BrowserTab {
  tab = open_tab("/")
  tab.click(choice)
  tab
}

pub fn figure(tab: BrowserTab, id: Str) -> Text { tab.texts(css("#{id}")).join("") }

pub fn fund(tab: BrowserTab, invention: Str) {
  tab.click(invention)
  tab.click(css("#fund"))
}
