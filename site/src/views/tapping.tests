// Someone who goes on tapping Next year or Skip ahead, and hasn't noticed that a question has come.
import test_tabs { BoundingBox, BrowserTab, css, wait }
import ../helpers { figure, history_until, resume, resume_on_touch_screen, screens }
import ../rules/history { History }

with test_tabs

// The Constant cell arrives in 1823.
fn awaiting_the_cell(width: Int, height: Int) -> BrowserTab {
  resume_on_touch_screen(History(1821, [:disclose(:wire, :patent), :fund(:cell)]), width, height)
}

// Taps a point of the screen, whatever is there. A dialog's backdrop counts as part of it.
fn tap_at(tab: BrowserTab, x: F64, y: F64) {
  uppermost = css(if tab.is_visible(css("dialog")) { "dialog" } else { "html" })
  box = tab.bounding_box(uppermost)
  tab.finger_down(uppermost, x - box.x, y - box.y)
  tab.finger_up()
}

test "a question waits through steady taps on a button that moves time on" {
  set_time_limit(120s)
  (width, height, button, pause) = each(
    (390, 664, "Next year", 500ms),
    (390, 664, "Next year", 200ms),
    (390, 664, "Next year", 1s),
    (360, 740, "Next year", 500ms),
    (320, 568, "Next year", 500ms),
    (390, 664, "Skip ahead", 500ms),
  )
  tab = awaiting_the_cell(width, height)
  box = tab.bounding_box(button)
  for _ in 0..6 {
    tap_at(tab, box.x + box.width / 2.0, box.y + box.height / 2.0)
    wait(pause)
  }

  expect ["year", "discovery"].map(id => figure(tab, id)) == ["1823", "Constant cell"]
}

test "each answer takes one tap on a phone, and can be undone" {
  set_time_limit(120s)
  (width, height) = each((390, 664), (320, 568), (568, 320), (740, 360))
  tab = awaiting_the_cell(width, height)
  for _ in 0..2 { tab.tap("Next year") }
  for (answer, outcome) in [
    ("Keep it secret", "You · secret"),
    ("Sell licences", "You · until 1837"),
    ("Publish it", "You · published"),
  ] {
    tab.tap(answer)
    expect tab.texts(css("[data-invention=cell] .caption")) == [outcome]
    tab.tap("Undo")
    expect figure(tab, "discovery") == "Constant cell"
  }
}

// A browser gives a tap to a control that's a little way off, if there's none under the finger.
fn with_room_for_a_finger(box: BoundingBox) -> BoundingBox {
  BoundingBox { ..box, y: box.y - 16.0, height: box.height + 32.0 }
}

test "on any screen, no part of a question is where the buttons that brought it up were" {
  set_time_limit(120s)

  // The top bar's figures are at their shortest, at their longest, and about to say "the end".
  history = each(
    History(1821, [:disclose(:wire, :patent), :fund(:cell), :end_year]),
    history_until(1869),
    history_until(1870, :secretive, seed: 81),
  )
  tab = if each(true, false) { resume_on_touch_screen(history, 390, 664) } else { resume(history) }
  var places = List<List<BoundingBox>>()
  for (width, height) in screens {
    tab.resize(width, height)
    places.push(["Next year", "Skip ahead"].map(it => with_room_for_a_finger(tab.bounding_box(it))))
  }

  tab.tap("Next year")
  var covered = List<(Int, Int)>()
  for at, (width, height) in screens {
    tab.resize(width, height)
    question = tab.bounding_box(css("dialog"))
    expect 0.0 <= question.y and question.y + question.height <= F64(height)
    if places[at].any(place => place.overlaps(question)) { covered.push((width, height)) }
  }

  expect covered == []
}
