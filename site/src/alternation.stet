// The proof that a ribbon goes over, under, over, under, all the way round.
import ./grid { Step }
import ./knot { Knot }
import ./weave { Weave }

pub proof fn every_ribbon_alternates(knot: Knot, index: Int) {
  require 0 <= index < knot.ribbons.size

  spec met = crossings(knot.weave, knot.ribbons[index].steps)
  claim alternates(met)
  claim if met.size > 0 { met[met.size - 1].is_over() != met[0].is_over() }

  trail_alternates(knot.weave, knot.ribbons[index].steps)
}

spec fn crossings(weave: Weave, steps: [Step]) -> [Step] {
  steps.filter(step => weave.crosses_after(step))
}

spec fn alternates(met: [Step]) -> Bool {
  every i in 1..met.size { met[i].is_over() != met[i - 1].is_over() }
}

// A ribbon changes level at a crossing and nowhere else. The rest is induction on a trail's length.
proof fn trail_alternates(weave: Weave, steps: [Step]) {
  require steps.size > 0
  require every i in 1..steps.size { weave.next(steps[i - 1]) == steps[i] }

  spec met = crossings(weave, steps)
  spec after = weave.next(steps[steps.size - 1])
  claim alternates(met)
  claim if met.size == 0 {
    after.is_over() == steps[0].is_over()
  } else {
    met[0].is_over() == steps[0].is_over() and after.is_over() != met[met.size - 1].is_over()
  }

  if steps.size > 1 { trail_alternates(weave, steps[..steps.size - 1]) }
}
