// A frame in which to pan and zoom a wide chart.
import extra/zoomable { Zoomable }

const close_scale = 2.4

// A whole chart is too small to read on a phone, so there it opens close up, around `focus_x`.
pub view ChartFrame(label: Str, width: Int, height: Int, focus_x: Int, children: view()) {
  var zoom = if Window.matches_media("(max-width: 46rem)") {
    close_up(F64(focus_x) / F64(width))
  } else {
    zoomable.Zoom()
  }

  <div class="frame" style.aspect-ratio="{width} / {height}">
    <Zoomable label={label} most={5.0} zoom={edit @zoom} fills>children()</Zoomable>
  </div>
}

fn close_up(x: F64) -> zoomable.Zoom {
  half_view = 0.5 / close_scale
  zoomable.Zoom(close_scale, x: x.clamp(half_view, 1.0 - half_view))
}
