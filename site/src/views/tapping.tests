// Someone who goes on tapping Next year or Skip ahead, and hasn't noticed that a question has come.
import test_tabs { BrowserTab, css, wait }
import ../helpers { figure, resume_on_touch_screen }
import ../rules/history { History }

with test_tabs

// The Constant cell arrives in 1823.
fn awaiting_the_cell(width: Int, height: Int) -> BrowserTab {
  resume_on_touch_screen(History(1821, [:disclose(:wire, :patent), :fund(:cell)]), width, height)
}

// Taps a point of the screen, whatever is there. A dialog's backdrop counts as part of it.
fn tap_at(tab: BrowserTab, x: F64, y: F64) {
  uppermost = css(if tab.is_visible(css("dialog")) { "dialog" } else { "html" })
  box = tab.bounding_box(uppermost)
  tab.finger_down(uppermost, x - box.x, y - box.y)
  tab.finger_up()
}

test "a question waits through steady taps on a button that moves time on" {
  set_time_limit(120s)
  (width, height, button, pause) = each(
    (390, 664, "Next year", 500ms),
    (390, 664, "Next year", 200ms),
    (390, 664, "Next year", 1s),
    (360, 740, "Next year", 500ms),
    (320, 568, "Next year", 500ms),
    (390, 664, "Skip ahead", 500ms),
  )
  tab = awaiting_the_cell(width, height)
  box = tab.bounding_box(button)
  for _ in 0..6 {
    tap_at(tab, box.x + box.width / 2.0, box.y + box.height / 2.0)
    wait(pause)
  }

  expect ["year", "discovery"].map(id => figure(tab, id)) == ["1823", "Constant cell"]
}

test "each answer takes one tap on a phone, and can be undone" {
  set_time_limit(120s)
  (width, height) = each((390, 664), (320, 568), (568, 320), (740, 360))
  tab = awaiting_the_cell(width, height)
  for _ in 0..2 { tab.tap("Next year") }
  for (answer, outcome) in [
    ("Keep it secret", "You · secret"),
    ("Sell licences", "You · until 1837"),
    ("Publish it", "You · published"),
  ] {
    tab.tap(answer)
    expect tab.texts(css("[data-invention=cell] .caption")) == [outcome]
    tab.tap("Undo")
    expect figure(tab, "discovery") == "Constant cell"
  }
}
