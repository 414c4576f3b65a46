import ./samples { east_of, plait, ribbon_count, south_of }

test "every shape can be woven from one to five ribbons" {
  (shape, count) = (Shape.all[each(0..Shape.all.size)], each(1..=5))
  var rng = random.new(count)
  knot = design(shape, count, edit rng)
  expect ribbon_count(knot.weave) == count
  expect knot.weave.tiles == shape.tiles() and not knot.weave.joints.is_empty()
}

test "a break is repeated in each quarter" {
  expect images(:tablet, :quartered, east_of(0, 0))
    == [east_of(0, 0), east_of(3, 0), east_of(0, 2), east_of(3, 2)]
  expect images(:tablet, :half_turn, south_of(1, 0)) == [south_of(1, 0), south_of(3, 1)]
}

test "two plaits side by side aren't mingled" {
  expect is_mingled(Knot(plait(4, 2)))
  parted = plait(4, 2).with_joint(east_of(1, 0), :wall).with_joint(east_of(1, 1), :wall)
  expect not is_mingled(Knot(parted))
}

test "a bare ring is slack, and a plaited ribbon isn't" {
  expect is_slack(plait(1, 1), Knot(plait(1, 1)).ribbons[0])
  expect not is_slack(plait(3, 2), Knot(plait(3, 2)).ribbons[0])
}

expect are_linked([(2, 1), (0, 2)], 3)
expect not are_linked([(0, 1), (1, 0), (2, 3), (3, 2)], 4)
