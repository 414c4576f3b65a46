// The follow-up, in which one junction changes and a ribbon is split or two are joined.
import random { Rng }
import ./designer { is_slack }
import ./grid { Junction }
import ./knot { Knot }
import ./weave { Joint }

pub table Effect | extra_ribbons: Int {
  split          | 1
  join           | -1
}

pub data Change { junction: Junction, after: Knot }

// Just one junction differs, and there's one ribbon more after a split and one fewer after a join.
pub spec fn has_effect(before: Knot, changed: Junction, after: Knot, effect: Effect) -> Bool {
  after.count() == (if effect == :split { before.count() + 1 } else { before.count() - 1 })
    and identical(after.weave.tiles, before.weave.tiles)
    and every junction: Junction {
      (after.weave.joint(junction) != before.weave.joint(junction)) == (junction == changed)
    }
}

// Some changes only reroute a ribbon, and leave the count as it was. Those are never chosen.
pub fn find(knot: Knot, effect: Effect, edit rng: Rng) -> Change? {
  claim if result is some(change) { has_effect(knot, change.junction, change.after, effect) }

  var options =
    knot.weave.junctions().flat_map(junction => Joint.all.map(joint => (junction, joint)))
  rng.shuffle(edit options)
  var found: Change? = none
  for (junction, joint) in options {
    if joint == knot.weave.joint(junction) { continue }
    after = Knot(knot.weave.with_joint(junction, joint))
    if after.count() != knot.count() + effect.extra_ribbons { continue }
    found = Change { junction, after }
    if is_tidy(after) { break }
  }

  found
}

// A split that left a bare ring lying beside the junction would be too easy to see. That's only a
// preference, since a small and crowded knot may have no other kind.
pub fn is_tidy(knot: Knot) -> Bool { not knot.ribbons.any(ribbon => is_slack(knot.weave, ribbon)) }
