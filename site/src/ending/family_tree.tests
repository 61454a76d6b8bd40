import test_tabs { css }
import ../helpers { after_idle_years }

with test_tabs

test "the mark of the magnet's copier is clear of the wire's name" {
  tab = after_idle_years(:disclose(:wire, :publish), seed: 11)
  credit = tab.bounding_box(css("[aria-label='Trace Iron magnet'] text", text: "Copied by Thorne"))
  name = tab.bounding_boxes(css("[aria-label='Trace Twitching wire'] text"))
  expect not name.any(line => line.overlaps(credit))
}
