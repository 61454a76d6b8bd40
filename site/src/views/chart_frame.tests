import test_tabs { BoundingBox, BrowserTab, css }
import ../helpers { history_until, new_tab, resume }

with test_tabs

fn has_middle_in(box: BoundingBox, frame: BoundingBox) -> Bool {
  0.0 < box.x + box.width / 2.0 - frame.x < frame.width
    and 0.0 < box.y + box.height / 2.0 - frame.y < frame.height
}

fn zoomed_web() -> BrowserTab {
  tab = new_tab()
  for _ in 0..3 { tab.click("Zoom in") }
  tab
}

test "in a zoomed web, each card that Tab reaches is in the frame" {
  set_time_limit(120s)
  tab = zoomed_web()
  tab.press_in("Twitching wire", "tab")
  expect tab.is_focused("Silk-covered wire")
  for _ in 0..36 {
    expect has_middle_in(tab.bounding_box(css(".node:focus")), tab.bounding_box(css(".frame")))
    tab.press("tab")
  }
}

test "whatever Tab reaches in either chart can be seen, in either direction and on any screen" {
  set_time_limit(120s)
  (width, height, zooms) = each((1280, 600, 3), (900, 700, 1), (390, 700, 0), (700, 360, 1))
  tab = resume(history_until(1871))
  tab.resize(width, height)
  tab.reload()
  screen = BoundingBox { x: 0.0, y: 0.0, width: F64(width), height: F64(height) }
  for (part, last) in [(".ending", "Trace Aluminium furnace"), (".papers", "Aluminium furnace")] {
    for _ in 0..zooms { tab.click(css("{part} [aria-label='Zoom in']")) }
    tab.focus(last)
    for key in List.filled(36, "shift+tab") + List.filled(8, "tab") {
      tab.press(key)
      item = tab.bounding_box(css("{part} [data-chart] :focus"))
      expect has_middle_in(item, tab.bounding_box(css("{part} .frame")))
      expect has_middle_in(item, screen)
      expect not tab.bounding_boxes(css(".top-bar, .turn")).any(bar => has_middle_in(item, bar))
    }
  }
}

test "a chart stays still for a card that's in view, or that's pressed with the mouse" {
  tab = new_tab()
  tab.click("Zoom in")
  before = tab.bounding_box(css(".web")).x
  tab.press_in("Electric clock", "tab")
  expect tab.is_focused("Hand magneto") and tab.bounding_box(css(".web")).x == before

  // The frame's top edge cuts through this card.
  tab.point_at("Resistance bridge", 60.0, 90.0)
  top = tab.bounding_box(css(".web")).y
  expect tab.bounding_box("Resistance bridge").y < tab.bounding_box(css(".frame")).y
  tab.pointer_down()
  expect tab.is_focused("Resistance bridge") and tab.bounding_box(css(".web")).y == top
}
