const left = Tile { column: 0, row: 0 }
const right = Tile { column: 1, row: 0 }
const between = Junction { tile: left, is_east: true }

fn pair(joint: Joint) -> Weave {
  var weave = Weave { tiles: Set.of([left, right]) }
  weave.joints[between] = joint
  weave
}

test "a ribbon goes straight through a crossing, and bounces off a break" {
  heading_south_east = left.step_from(:north, true)
  expect pair(:crossing).next(heading_south_east) == right.step_from(:west, false)
  expect pair(:crossing).next(heading_south_east).exit() == :south
  expect pair(:rail).next(heading_south_east) == right.step_from(:west, true)
  expect pair(:rail).next(heading_south_east).exit() == :north
  expect pair(:wall).next(heading_south_east) == left.step_from(:east, true)
}

test "the outline is a wall, and can't be changed" {
  expect pair(:crossing).joint_after(right.step_from(:north, true)) == :wall
  expect pair(:crossing).junctions() == [between]
}
