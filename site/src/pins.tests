import ./designer { design }
import ./samples { cell, labels, plait }
import ./shapes { Shape }

test "either answer has its pins the same distance apart" {
  (shape, count) = (each(Shape.tablet, Shape.cross, Shape.border), each(2, 4))
  var rng = random.new(count)
  knot = design(shape, count, edit rng)
  label_of = labels(knot.weave)
  for seed in 0..20 {
    places = candidates(knot, seed) else panic("no pins")
    (heads, tails) = (places.pick(true), places.pick(false))
    expect label_of[cell(heads.first)] == label_of[cell(heads.second)]
    expect label_of[cell(tails.first)] != label_of[cell(tails.second)]
    gap = gap_squared(knot, heads.first, heads.second)
    expect gap == gap_squared(knot, tails.first, tails.second) and gap >= 160 * 160
  }
}

test "a single ribbon has no fair place for pins" {
  expect candidates(Knot(plait(5, 3)), 1) is none
}
