// Where things are in the picture. Each segment is a curve from the side where it enters its tile
// to the side where it leaves, and the middle of its quarter of the tile pulls it into shape.
import ./grid { Junction, Segment, Step, Tile }
import ./weave { Weave }

pub const tile_width = 80
const half = tile_width / 2
const quarter = tile_width / 4

// How far a ribbon's middle stays from a break.
const clearance = 20

pub data Point { x: Int, y: Int }

pub fn distance_squared(a: Point, b: Point) -> Int {
  (a.x - b.x) * (a.x - b.x) + (a.y - b.y) * (a.y - b.y)
}

pub fn center(tile: Tile) -> Point {
  Point { x: tile.column * tile_width + half, y: tile.row * tile_width + half }
}

pub fn junction_point(junction: Junction) -> Point {
  (from, side) = (center(junction.tile), junction.side())
  Point { x: from.x + side.dx * half, y: from.y + side.dy * half }
}

// A quadratic Bézier curve. If it's pointed, it's two straight lines that meet at `control`.
pub data Curve { start: Point, control: Point, end: Point, is_pointed: Bool }

pub fn curve(weave: Weave, step: Step) -> Curve {
  joints = (weave.joint_after(step.reversed()), weave.joint_after(step))
  Curve {
    start: end_point(weave, step.reversed()),
    control: control_point(step.segment),
    end: end_point(weave, step),
    is_pointed: joints is (:wall, :wall) | (:rail, :rail),
  }
}

// A ribbon is drawn with no gap, and away from a crossing no third segment ends at the same point.
pub proof fn curves_meet(weave: Weave, step: Step, other: Step) {
  spec end = curve(weave, step).end
  claim end == curve(weave, weave.next(step)).start
  claim if curve(weave, other).start == end and not weave.crosses_after(step) {
    other == weave.next(step) or other == step.reversed()
  }
}

// A pin is exactly halfway along its segment, whichever way that's drawn, with nothing rounded.
pub proof fn middle_is_on_the_curve(weave: Weave, step: Step) {
  spec drawn = curve(weave, step)
  spec pin = middle(weave, step.segment)
  claim if drawn.is_pointed {
    pin == drawn.control
  } else {
    4 * pin.x == drawn.start.x + 2 * drawn.control.x + drawn.end.x
      and 4 * pin.y == drawn.start.y + 2 * drawn.control.y + drawn.end.y
  }
}

// The point on the drawn ribbon that's halfway along a segment.
pub fn middle(weave: Weave, segment: Segment) -> Point {
  Curve { start, control, end, is_pointed } = curve(weave, Step { segment, is_clockwise: true })
  if is_pointed { return control }
  Point { x: (start.x + 2 * control.x + end.x) / 4, y: (start.y + 2 * control.y + end.y) / 4 }
}

fn control_point(segment: Segment) -> Point {
  (from, a, b) = (center(segment.tile), segment.corner.from, segment.corner.to)
  Point { x: from.x + (a.dx + b.dx) * quarter, y: from.y + (a.dy + b.dy) * quarter }
}

fn end_point(weave: Weave, step: Step) -> Point {
  (from, exit, entry) = (center(step.segment.tile), step.exit(), step.reversed().exit())
  (outward, sideways) = match weave.joint_after(step) {
    :crossing => (half, 0)
    :wall => (half - clearance, 0)
    :rail => (half, clearance)
  }

  Point {
    x: from.x + exit.dx * outward + entry.dx * sideways,
    y: from.y + exit.dy * outward + entry.dy * sideways,
  }
}
