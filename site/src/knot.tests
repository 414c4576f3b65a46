import ./samples { Alteration, altered, cell, east_of, labels, plait, ribbon_count }

fn common_divisor(a: Int, b: Int) -> Int {
  if b == 0 { a } else { common_divisor(b, a % b) }
}

test "a plain plait has as many ribbons as its sides' greatest common divisor" {
  (columns, rows) = (each(1..=8), each(1..=6))
  expect Knot(plait(columns, rows)).count() == common_divisor(columns, rows)
}

test "a wall parts two tiles, and a rail doesn't" {
  expect Knot(plait(2, 1).with_joint(east_of(0, 0), :wall)).count() == 2
  expect Knot(plait(2, 1).with_joint(east_of(0, 0), :rail)).count() == 1
}

expect Knot(plait(0, 0)).count() == 0

test "tracing agrees with spreading labels" (alterations: List<Alteration>) {
  knot = Knot(altered(alterations))
  expect knot.count() == ribbon_count(knot.weave)
  label_of = labels(knot.weave)
  for ribbon in knot.ribbons {
    expect Set.of(ribbon.steps.map(step => label_of[cell(step.segment)])).size == 1
  }
}
