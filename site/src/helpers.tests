import test_tabs { BrowserTab, css, open_tab }

pub fn new_tab() -> BrowserTab { open_tab("/") }

pub fn figure(tab: BrowserTab, id: Str) -> Text { tab.texts(css("#{id}")).join("") }

pub fn fund(tab: BrowserTab, invention: Str) {
  tab.click(invention)
  tab.click(css("#fund"))
}
