// Turns ribbons into SVG path data. Distances along a ribbon are counted in segments.
import ./curves { Curve, Point, curve }
import ./grid { Step }
import ./knot { Ribbon }
import ./weave { Weave }

// A ribbon as it's drawn. `overpasses` has the distances at which it passes over a strand.
pub data Course { curves: List<Curve>, overpasses: List<Int> }

spec fn passes_over(weave: Weave, step: Step) -> Bool {
  weave.crosses_after(step) and step.is_over()
}

pub fn Course.new(weave: Weave, ribbon: Ribbon) -> Course {
  claim result.curves == ribbon.steps.map(step => curve(weave, step))
  claim every at, step in ribbon.steps { result.overpasses.has(at + 1) == passes_over(weave, step) }
  claim every at in result.overpasses { 0 <= at <= ribbon.steps.size }
  claim result.overpasses.has(0) == result.overpasses.has(ribbon.steps.size)

  var overpasses = List<Int>()
  for index, step in ribbon.steps {
    invariant every at: Int {
      overpasses.has(at) == (0 < at <= index and passes_over(weave, ribbon.steps[at - 1]))
    }

    if weave.crosses_after(step) and step.is_over() { overpasses.push(index + 1) }
  }

  // An overpass at the very end is also at the start, where the trail begins on top.
  if overpasses.last() == ribbon.steps.size { overpasses.insert(0, 0) }
  Course { curves: ribbon.steps.map(step => curve(weave, step)), overpasses }
}

pub fn Course.length(self) -> F64 { F64(@curves.size) }

// The ribbon from its start up to a distance, which is closed if that's all of it.
pub fn Course.trail(self, up_to: F64) -> Text {
  @stretch(0.0, up_to) + (if up_to >= @length() { "Z" } else { "" })
}

// The parts of that trail that are within `reach` of an overpass, to draw again on top.
pub fn Course.bridges(self, up_to: F64, reach: F64) -> Text {
  // A closed trail's last bridge runs on past the start, since two halves would show a seam.
  limit = if up_to >= @length() { up_to + reach } else { up_to }
  @overpasses.map(at => @stretch(max(F64(at) - reach, 0.0), min(F64(at) + reach, limit))).join("")
}

pub fn Course.is_near_overpass(self, distance: F64, reach: F64) -> Bool {
  @overpasses.any(at => (F64(at) - distance).abs() < reach)
}

fn Course.stretch(self, from: F64, to: F64) -> Text {
  if to <= from { return "" }
  var path = "M{@spot_at(from).text()}"
  for index in @index_at(from)..to.ceil().to_int_clamped(0, @curves.size + 1) {
    whole = @curves[index % @curves.size]
    path.add(part(whole, max(from - F64(index), 0.0), min(to - F64(index), 1.0)))
  }

  path
}

pub data Spot { x: F64, y: F64 }

pub fn Course.spot_at(self, distance: F64) -> Spot {
  index = @index_at(distance)
  along(@curves[index], distance - F64(index))
}

fn Course.index_at(self, distance: F64) -> Int {
  distance.floor().to_int_clamped(0, @curves.size - 1)
}

// The commands that draw a curve between two fractions of its length.
fn part(whole: Curve, from: F64, to: F64) -> Text {
  end = along(whole, to).text()
  if not whole.is_pointed { return "Q{blossom(whole, from, to).text()} {end}" }
  if from < 0.5 < to { "L{spot(whole.control).text()}L{end}" } else { "L{end}" }
}

fn along(whole: Curve, fraction: F64) -> Spot {
  if not whole.is_pointed { return blossom(whole, fraction, fraction) }
  nearer_end = if fraction < 0.5 { whole.start } else { whole.end }
  mix(spot(whole.control), spot(nearer_end), (2.0 * fraction - 1.0).abs())
}

// The control point of the part of a curve between two fractions. If they're equal, it's on the
// curve.
fn blossom(whole: Curve, from: F64, to: F64) -> Spot {
  (start, control, end) = (spot(whole.start), spot(whole.control), spot(whole.end))
  mix(mix(start, control, from), mix(control, end, from), to)
}

fn mix(a: Spot, b: Spot, fraction: F64) -> Spot {
  Spot { x: a.x + (b.x - a.x) * fraction, y: a.y + (b.y - a.y) * fraction }
}

fn spot(point: Point) -> Spot { Spot { x: F64(point.x), y: F64(point.y) } }

fn Spot.text(self) -> Text { "{@x.to_fixed(1)},{@y.to_fixed(1)}" }
