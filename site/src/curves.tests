import ./knot { Knot }
import ./samples { Alteration, altered, east_of, plait, tile }

test "a ribbon's curves meet end to end" (alterations: List<Alteration>) {
  knot = Knot(altered(alterations))
  for ribbon in knot.ribbons {
    for step in ribbon.steps {
      expect curve(knot.weave, step).end == curve(knot.weave, knot.weave.next(step)).start
    }
  }
}

test "a segment bends from the wall to a crossing, and comes to a point in a corner" {
  bend = curve(plait(2, 1), tile(0, 0).step_from(:north, true))
  expect (bend.start, bend.end) == (Point { x: 40, y: 20 }, Point { x: 80, y: 40 })
  expect bend.end == junction_point(east_of(0, 0)) and not bend.is_pointed
  expect curve(plait(2, 1), tile(0, 0).step_from(:west, true)).is_pointed
}
