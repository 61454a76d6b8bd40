// Choosing an invention, and then being able to see which one the card is about.
import test_tabs { BrowserTab, css }
import ../helpers { history_until, resume_on_touch_screen, screens }
import ../rules/history { History }

with test_tabs

// The card has this name, which is wholly on the screen with no bar over it.
fn shows_name(tab: BrowserTab, name: Str, screen_height: Int) -> Bool {
  box = tab.bounding_box(css("#card h2", text: name))
  0.0 <= box.y
    and box.y + box.height <= F64(screen_height)
    and not tab.bounding_boxes(css(".top-bar, .turn")).any(bar => bar.overlaps(box))
}

fn after_licensing_the_wire(width: Int, height: Int) -> BrowserTab {
  resume_on_touch_screen(History(1821, [:disclose(:wire, :patent)]), width, height)
}

test "on a phone that's on its side, a tap in the web shows the card's name" {
  (width, height) = each((844, 390), (740, 360), (932, 430))
  tab = after_licensing_the_wire(width, height)
  tab.tap("Constant cell")
  expect shows_name(tab, "Constant cell", height)
}

test "on a phone, a link in the accounts shows its card's name, though that card was chosen" {
  tab = after_licensing_the_wire(390, 664)
  for control in ["Accounts", "Show Twitching wire"] { tab.tap(control) }
  expect shows_name(tab, "Twitching wire", 664)
}

test "on any screen, each kind of link shows its card's name, wherever the page was scrolled to" {
  set_time_limit(120s)
  (paper, link) = each(
    ("Inventions", ".node[data-invention=cell]"),
    ("Accounts", ".accounts tbody tr:last-child button"),
    ("Inventions", "#card .links dd:last-child button:last-child"),
    ("Inventions", ".threats li:last-child button"),
  )
  tab = resume_on_touch_screen(history_until(1845, :secretive), 390, 664)
  tab.tap(paper)
  var hidden_on = List<(Int, Int)>()
  for (width, height) in screens {
    tab.resize(width, height)
    for distance in [-9000.0, 9000.0] {
      tab.scroll_by(css(".turn"), 0.0, distance)
      label = tab.name_of(css(link))

      // A tap would scroll to the link first.
      tab.fire_event(css(link), "click")
      name = tab.texts(css("#card h2"))[0]
      expect label.ends_with(name)
      if not shows_name(tab, name, height) { hidden_on.push((width, height)) }
    }
  }

  expect hidden_on == []
}
