// A button on each junction of the loom. They take one stop of the Tab key between them, and the
// arrow keys move from one to another.
import ./curves { distance_squared, junction_point }
import ./grid { Junction }
import ./weave { Joint, Weave }

pub view Handles(weave: Weave, on.turn: Junction) {
  var current = 0
  live junctions =
    weave.junctions().sorted_by(each => (junction_point(each).y, junction_point(each).x))

  fn move_to(index: Int) {
    if 0 <= index < @junctions.size { Window.focus("junction-{index}") }
  }

  for index, junction in @junctions key index {
    at = junction_point(junction)
    <circle
      id="junction-{index}"
      cx={at.x}
      cy={at.y}
      r="27"
      role="button"
      aria-label="Junction {index + 1}, {describe(weave.joint(junction), junction.is_east)}"
      tabindex={if index == @current { 0 } else { -1 }}
      on.focus={@current = index}
      on.click={on.turn(junction)}
      on.keydown.enter={on.turn(junction)}
      on.keydown.space.prevent={on.turn(junction)}
      on.keydown.left.prevent={move_to(index - 1)}
      on.keydown.right.prevent={move_to(index + 1)}
      on.keydown.up.prevent={move_to(nearest(@junctions, index, -1))}
      on.keydown.down.prevent={move_to(nearest(@junctions, index, 1))}
    />
  }
}

table describe(joint: Joint, is_east: Bool) -> Str {
  :crossing | _     => "crossing"
  :wall     | true  => "upright break"
  :rail     | false => "upright break"
  _         | _     => "level break"
}

// The closest junction below this one if `dy` is 1, or above it if that's -1. Rows are staggered,
// so a tie goes left from one row and right from the next, which keeps the focus from drifting.
fn nearest(junctions: [Junction], index: Int, dy: Int) -> Int {
  points = junctions.map(junction_point)
  (from, lean) = (points[index], if junctions[index].is_east { 1 } else { -1 })
  ahead =
    List.filled_by(points.size, other => other).filter(other => (points[other].y - from.y) * dy > 0)
  ahead.min_by(other => (distance_squared(from, points[other]), points[other].x * lean)) else index
}
