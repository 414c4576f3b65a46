// The follow-up, in which one junction changes and a ribbon is split or two are joined.
import random { Rng }
import ./designer { is_slack }
import ./grid { Junction }
import ./knot { Knot }
import ./weave { Joint }

pub table Effect | extra_ribbons: Int {
  split          | 1
  join           | -1
}

pub data Change { junction: Junction, after: Knot }

// Some changes only reroute a ribbon, and leave the count as it was. Those are never chosen.
pub fn find(knot: Knot, effect: Effect, edit rng: Rng) -> Change? {
  claim if result is some(change) {
    change.after.count() == (if effect == :split { knot.count() + 1 } else { knot.count() - 1 })
  }

  claim if result is some(change) { identical(change.after.weave.tiles, knot.weave.tiles) }
  claim if result is some(change) {
    every junction: Junction {
      (change.after.weave.joint(junction) != knot.weave.joint(junction))
        == (junction == change.junction)
    }
  }

  var options =
    knot.weave.junctions().flat_map(junction => Joint.all.map(joint => (junction, joint)))
  rng.shuffle(edit options)
  for (junction, joint) in options {
    if joint == knot.weave.joint(junction) { continue }
    after = Knot(knot.weave.with_joint(junction, joint))
    if after.count() == knot.count() + effect.extra_ribbons and is_tidy(after) {
      return Change { junction, after }
    }
  }

  none
}

// A split that left a bare ring lying beside the junction would be too easy to see.
fn is_tidy(knot: Knot) -> Bool { not knot.ribbons.any(ribbon => is_slack(knot.weave, ribbon)) }
