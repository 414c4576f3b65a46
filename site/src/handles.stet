// A button on each junction of the loom. They take one stop of the Tab key between them, and the
// arrow keys move from one to another.
import ./curves { Point, distance_squared, junction_point }
import ./grid { Junction }
import ./weave { Joint, Weave }

// In such a window, style.css gives the knot a quarter turn clockwise.
const narrow_window = "(orientation: portrait) and (max-width: 40rem)"

pub view Handles(weave: Weave, on.turn: Junction) {
  var current = 0
  var is_on_end = Window.matches_media(narrow_window)
  live junctions = weave.junctions().sorted_by(junction => {
    at = on_screen(junction, @is_on_end)
    (at.y, at.x)
  })

  task follow_window {
    loop {
      await Window.wait_for(["resize"])
      @is_on_end = Window.matches_media(narrow_window)
    }
  }

  fn move_to(index: Int) {
    if 0 <= index < @junctions.size { Window.focus("junction-{index}") }
  }

  for index, junction in @junctions key index {
    at = junction_point(junction)
    <circle
      id="junction-{index}"
      cx={at.x}
      cy={at.y}
      r="27"
      role="button"
      aria-label="Junction {index + 1}, {describe(weave.joint(junction), junction.is_east != @is_on_end)}"
      tabindex={if index == @current { 0 } else { -1 }}
      on.focus={@current = index}
      on.click={on.turn(junction)}
      on.keydown.enter={on.turn(junction)}
      on.keydown.space.prevent={on.turn(junction)}
      on.keydown.left.prevent={move_to(index - 1)}
      on.keydown.right.prevent={move_to(index + 1)}
      on.keydown.up.prevent={move_to(nearest(@junctions, index, -1, @is_on_end))}
      on.keydown.down.prevent={move_to(nearest(@junctions, index, 1, @is_on_end))}
    />
  }
}

fn on_screen(junction: Junction, is_on_end: Bool) -> Point {
  at = junction_point(junction)
  if is_on_end { Point { x: -at.y, y: at.x } } else { at }
}

table describe(joint: Joint, is_wall_upright: Bool) -> Str {
  :crossing | _     => "crossing"
  :wall     | true  => "upright break"
  :rail     | false => "upright break"
  _         | _     => "level break"
}

// The closest junction below this one if `dy` is 1, or above it if that's -1. Rows are staggered,
// so a tie goes left from one row and right from the next, which keeps the focus from drifting.
fn nearest(junctions: [Junction], index: Int, dy: Int, is_on_end: Bool) -> Int {
  points = junctions.map(junction => on_screen(junction, is_on_end))
  (from, lean) = (points[index], if junctions[index].is_east { 1 } else { -1 })
  ahead =
    List.filled_by(points.size, other => other).filter(other => (points[other].y - from.y) * dy > 0)
  ahead.min_by(other => (distance_squared(from, points[other]), points[other].x * lean)) else index
}
