// Places two pins so that their distance apart says nothing about whether they share a ribbon.
//
// Segments that are close together are often in one ribbon, so pins that were dropped at random
// would give the answer away. Here the second pin has two places that are exactly as far from the
// first, one on the same ribbon and one off it, and a coin then chooses between them.
import random
import ./curves { distance_squared, middle, tile_width }
import ./grid { Segment }
import ./knot { Knot }

// Pins that were any closer could be judged without following a ribbon.
const least_gap = 2 * tile_width

pub data Pins { first: Segment, second: Segment }
data Candidates { first: Segment, on_it: Segment, off_it: Segment }

pub fn Pins.share_a_ribbon(self, knot: Knot) -> Bool {
  knot.ribbons.any(ribbon => ribbon.has(@first) and ribbon.has(@second))
}

// Returns none if there's no fair place, as in a knot of one ribbon.
pub fn place(knot: Knot, seed: Int, should_share: Bool) -> Pins? {
  claim if result is some(pins) { pins.share_a_ribbon(knot) == should_share }

  found = try candidates(knot, seed)
  Pins { first: found.first, second: if should_share { found.on_it } else { found.off_it } }
}

// The coin changes the answer, but not whether there are pins, nor how far apart they're drawn.
pub proof fn distance_gives_nothing_away(knot: Knot, seed: Int) {
  claim (place(knot, seed, true) is none) == (place(knot, seed, false) is none)
  claim if place(knot, seed, true) is some(heads) and place(knot, seed, false) is some(tails) {
    gap_squared(knot, heads.first, heads.second) == gap_squared(knot, tails.first, tails.second)
  }
}

fn gap_squared(knot: Knot, a: Segment, b: Segment) -> Int {
  distance_squared(middle(knot.weave, a), middle(knot.weave, b))
}

fn Candidates.are_fair(self, knot: Knot) -> Bool {
  gap_squared(knot, @first, @on_it) == gap_squared(knot, @first, @off_it)
    and Pins { first: @first, second: @on_it }.share_a_ribbon(knot)
    and not Pins { first: @first, second: @off_it }.share_a_ribbon(knot)
}

fn candidates(knot: Knot, seed: Int) -> Candidates? {
  claim if result is some(found) { found.are_fair(knot) }

  var rng = random.new(seed)
  var segments = knot.ribbons.flat_map(ribbon => ribbon.steps.map(step => step.segment))
  rng.shuffle(edit segments)
  for first in segments {
    if candidates_from(knot, first, segments) is some(found) and found.are_fair(knot) {
      return found
    }
  }

  none
}

fn candidates_from(knot: Knot, first: Segment, segments: [Segment]) -> Candidates? {
  ribbon = Set.of(knot.ribbons[knot.ribbon_at(first)].steps.map(step => step.segment))
  on_it_by_gap = Map.of(ribbon.keys(), segment => (gap_squared(knot, first, segment), segment))
  for off_it in segments {
    gap = gap_squared(knot, first, off_it)
    if gap < least_gap * least_gap or ribbon.has(off_it) { continue }
    if on_it_by_gap.get(gap) is some(on_it) { return Candidates { first, on_it, off_it } }
  }

  none
}
