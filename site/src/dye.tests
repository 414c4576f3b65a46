import ./samples { east_of, plait }

test "dye finishes one ribbon before it starts the next, and passes over those that get none" {
  course = Course(plait(2, 1), Knot(plait(2, 1)).ribbons[0])
  strands = [Strand { course, dye: 0 }, Strand { course, dye: none }, Strand { course, dye: 1 }]
  expect total_ms(strands) == 1752.0
  expect progress(strands, 0.0) == [0.0, 0.0, 0.0]
  expect progress(strands, 438.0) == [4.0, 0.0, 0.0]
  expect progress(strands, 1095.0) == [8.0, 0.0, 2.0]
  expect progress(strands, 1752.0) == [8.0, 0.0, 8.0]
}

test "no two dyes are the same color" {
  expect Set.of(List.filled_by(100, dye => (vat(dye).hue, "{vat(dye).lightness}"))).size == 100
}

test "the longer part keeps its dye through a split or a join, and so does a bystander" {
  two = Knot(plait(4, 1).with_joint(east_of(2, 0), :wall))
  three = Knot(two.weave.with_joint(east_of(0, 0), :wall))
  expect left_to_right(two, [3, 0]) == [3, 3, 3, 0]
  split = inherit(two, [3, 0], three)
  expect left_to_right(three, split) == [1, 3, 3, 0]
  expect left_to_right(two, inherit(three, split, two)) == [3, 3, 3, 0]
}

fn left_to_right(knot: Knot, dyes: [Dye]) -> List<Dye> {
  knot.weave.tiles.map(tile => dyes[knot.ribbon_at(tile.step_from(:north, true).segment)])
}
