// Choosing an invention, and then being able to see which one the card is about.
import test_tabs { BrowserTab, css }
import ../helpers { resume_on_touch_screen }
import ../rules/history { History }

with test_tabs

// The card has this name, which is wholly on the screen with no bar over it.
fn shows_name(tab: BrowserTab, name: Str, screen_height: Int) -> Bool {
  box = tab.bounding_box(css("#card h2", text: name))
  0.0 <= box.y
    and box.y + box.height <= F64(screen_height)
    and not tab.bounding_boxes(css(".top-bar, .turn")).any(bar => bar.overlaps(box))
}

fn after_licensing_the_wire(width: Int, height: Int) -> BrowserTab {
  resume_on_touch_screen(History(1821, [:disclose(:wire, :patent)]), width, height)
}

test "on a phone that's on its side, a tap in the web shows the card's name" {
  (width, height) = each((844, 390), (740, 360), (932, 430))
  tab = after_licensing_the_wire(width, height)
  tab.tap("Constant cell")
  expect shows_name(tab, "Constant cell", height)
}

test "on a phone, a link in the accounts shows its card's name, though that card was chosen" {
  tab = after_licensing_the_wire(390, 664)
  for control in ["Accounts", "Show Twitching wire"] { tab.tap(control) }
  expect shows_name(tab, "Twitching wire", 664)
}
