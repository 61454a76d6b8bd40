import test_tabs { BoundingBox, BrowserTab, css }
import ../helpers { new_tab }

with test_tabs

fn has_middle_in(box: BoundingBox, frame: BoundingBox) -> Bool {
  0.0 < box.x + box.width / 2.0 - frame.x < frame.width
    and 0.0 < box.y + box.height / 2.0 - frame.y < frame.height
}

fn zoomed_web() -> BrowserTab {
  tab = new_tab()
  for _ in 0..3 { tab.click("Zoom in") }
  tab
}

test "in a zoomed web, each card that Tab reaches is in the frame" {
  set_time_limit(120s)
  tab = zoomed_web()
  tab.press_in("Twitching wire", "tab")
  expect tab.is_focused("Silk-covered wire")
  for _ in 0..36 {
    expect has_middle_in(tab.bounding_box(css(".node:focus")), tab.bounding_box(css(".frame")))
    tab.press("tab")
  }
}
