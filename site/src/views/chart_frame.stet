// A frame in which to pan and zoom a wide chart.
import browser
import extra/gestures { Motion }
import extra/zoomable { Zoomable }
import extra/zoomable/zoom { Extent }

const close_scale = 2.4
const largest_scale = 5.0

// A whole chart is too small to read on a phone, so there it opens close up, around `focus_x`.
pub view ChartFrame(label: Str, width: Int, height: Int, focus_x: Int, children: view()) {
  var zoom = if Window.matches_media("(max-width: 46rem)") {
    close_up(F64(focus_x) / F64(width))
  } else {
    zoomable.Zoom()
  }

  // Brings what the keyboard has reached into view. A press of the mouse gives the focus too, but
  // the chart mustn't slide from under it.
  action show(item: browser.Element) {
    restart if running

    chart = item.closest("[data-chart]") else return
    frame = item.closest(".frame") else return
    if not item.matches(":focus-visible") { return }
    @zoom = showing(@zoom, item, chart, frame)
    await next_draw()
    item.scroll_into_view(block: :nearest)
  }

  <div
    class="frame"
    style.aspect-ratio="{width} / {height}"
    on.focusin={
      if browser.event_of(event.handle)?.target?.as<browser.Element>() is some(item) { show(item) }
    }
  >
    <Zoomable label={label} most={largest_scale} zoom={edit @zoom} fills>children()</Zoomable>
  </div>
}

fn close_up(x: F64) -> zoomable.Zoom {
  half_view = 0.5 / close_scale
  zoomable.Zoom(close_scale, x: x.clamp(half_view, 1.0 - half_view))
}

// Pans an item to the middle of the frame, or as near as the chart's edges allow, unless all of it
// is in the frame already.
fn showing(
  take view: zoomable.Zoom,
  item: browser.Element,
  chart: browser.Element,
  frame: browser.Element,
) -> zoomable.Zoom {
  (box, whole) = (item.get_bounding_client_rect(), chart.get_bounding_client_rect())
  seen = frame.get_bounding_client_rect()
  is_in_frame = seen.left <= box.left
    and box.right <= seen.right
    and seen.top <= box.top
    and box.bottom <= seen.bottom
  if is_in_frame { return view }

  motion = Motion {
    x: seen.width / 2.0,
    y: seen.height / 2.0,
    dx: (seen.left + seen.right - box.left - box.right) / 2.0,
    dy: (seen.top + seen.bottom - box.top - box.bottom) / 2.0,
  }

  across = Extent(seen.width, whole.width / view.scale)
  down = Extent(seen.height, whole.height / view.scale)
  view.follow(motion, across, down, largest_scale)
  view
}
