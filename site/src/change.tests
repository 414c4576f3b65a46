import ./designer { design }
import ./samples { Cell, cell, plait }
import ./shapes { Shape }

fn cells_by_ribbon(knot: Knot) -> List<List<Cell>> {
  knot.ribbons.map(ribbon => ribbon.steps.map(step => cell(step.segment)).sorted())
}

test "a change turns one ribbon into two or two into one, and leaves the others alone" {
  (effect, seed) = (each(Effect.split, Effect.join), each(0..10))
  var rng = random.new(seed)
  knot = design(Shape.panel, 3, edit rng)
  change = find(knot, effect, edit rng) else panic("no change")
  (before, after) = (cells_by_ribbon(knot), cells_by_ribbon(change.after))
  gone = before.filter(ribbon => not after.has(ribbon))
  made = after.filter(ribbon => not before.has(ribbon))
  expect (gone.size, made.size) == (if effect == :split { (1, 2) } else { (2, 1) })
}

test "a single ribbon has nothing to join" {
  var rng = random.new(0)
  expect find(Knot(plait(5, 3)), :join, edit rng) is none
}
