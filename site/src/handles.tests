import random
import test_tabs { BoundingBox, css, open_tab }
import ./draft
import ./shapes { Shape }

with test_tabs

table Arrow | dx: F64 | dy: F64 {
  left      | -1.0    | 0.0
  right     | 1.0     | 0.0
  up        | 0.0     | -1.0
  down      | 0.0     | 1.0
}

// How far one box is from another on the screen, along an arrow and to the side of it.
fn offset(from: BoundingBox, to: BoundingBox, arrow: Arrow) -> (F64, F64) {
  (x, y) = (to.x - from.x, to.y - from.y)
  (x * arrow.dx + y * arrow.dy, (x * arrow.dy - y * arrow.dx).abs())
}

// These are on either side of each limit at which the style sheet stands the knot on end.
const windows: List<(Int, Int)> = [(640, 900), (641, 900), (640, 640), (640, 639)]

test "in any window, each arrow moves the focus the way that it points" {
  set_time_limit(5m)
  shape = each(Shape.tablet, Shape.border)
  tab = open_tab("/?loom={draft.code(shape, Weave { tiles: shape.tiles() })}")
  var rng = random.new(1)
  for (width, height) in windows {
    tab.resize(width, height)
    tab.focus(css("#junction-11"))
    boxes = tab.bounding_boxes(css("circle[id]"))
    for _ in 0..12 {
      (arrow, from) = (Arrow.all[rng.below(4)], tab.bounding_box(css("circle:focus")))
      tab.press(arrow.name)
      offsets = boxes.map(box => offset(from, box, arrow))
      if offsets.any(((along, aside)) => along > 1.0 and aside < 1.0) {
        expect offset(from, tab.bounding_box(css("circle:focus")), arrow).0 > 1.0
      }
    }
  }
}

test "in any window, a junction's label says how its break lies" {
  (width, height) = windows[each(0..windows.size)]
  tab = open_tab("/")
  tab.resize(width, height)
  for start in ["wx", "rx", "xw", "xr"] {
    tab.visit("/?loom=tablet-{start}{"x".repeat(20)}")
    line = tab.bounding_box(css(".breaks"))
    lie = if line.height > line.width { "upright" } else { "level" }
    expect tab.count(css("[aria-label$='{lie} break']")) == 1
  }
}
