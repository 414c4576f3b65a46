// Places two pins so that their distance apart says nothing about whether they share a ribbon.
//
// Segments that are close together are often in one ribbon, so pins that were dropped at random
// would give the answer away. Here the second pin has two places that are exactly as far from the
// first, one on the same ribbon and one off it, and a coin then chooses between them.
import random
import ./curves { distance_squared, middle, tile_width }
import ./grid { Segment }
import ./knot { Knot }

// Pins that were any closer could be judged without following a ribbon.
const least_gap = 2 * tile_width

pub data Pins { first: Segment, second: Segment }
pub data Candidates { first: Segment, on_it: Segment, off_it: Segment }

// One of the traced ribbons runs along both segments.
pub spec fn are_joined(knot: Knot, a: Segment, b: Segment) -> Bool {
  any ribbon in knot.ribbons {
    (any step in ribbon.steps { step.segment == a })
      and any step in ribbon.steps { step.segment == b }
  }
}

// The square of the distance between two pins in the picture, where a tile is 80 wide.
pub spec fn spread(knot: Knot, pins: Pins) -> Int {
  (a, b) = (middle(knot.weave, pins.first), middle(knot.weave, pins.second))
  (a.x - b.x) * (a.x - b.x) + (a.y - b.y) * (a.y - b.y)
}

// Two pairs on the knot that have the same first pin and the same distance, but opposite answers.
pub spec fn are_twins(knot: Knot, one: Pins, other: Pins) -> Bool {
  tiles = knot.weave.tiles
  one.first == other.first
    and tiles.has(one.first.tile)
    and tiles.has(one.second.tile)
    and tiles.has(other.second.tile)
    and spread(knot, one) == spread(knot, other)
    and spread(knot, one) >= 160 * 160
    and are_joined(knot, one.first, one.second) != are_joined(knot, other.first, other.second)
}

pub fn Pins.share_a_ribbon(self, knot: Knot) -> Bool {
  claim result == are_joined(knot, @first, @second)

  knot.ribbons.any(ribbon => ribbon.has(@first) and ribbon.has(@second))
}

pub fn Candidates.pick(self, should_share: Bool) -> Pins {
  Pins { first: @first, second: if should_share { @on_it } else { @off_it } }
}

// The coin decides the answer, and has no say in how far apart the pins are.
pub spec fn is_fair_choice(knot: Knot, found: Candidates) -> Bool {
  (heads, tails) = (found.pick(true), found.pick(false))
  are_twins(knot, heads, tails) and are_joined(knot, heads.first, heads.second)
}

fn gap_squared(knot: Knot, a: Segment, b: Segment) -> Int {
  distance_squared(middle(knot.weave, a), middle(knot.weave, b))
}

fn Candidates.are_fair(self, knot: Knot) -> Bool {
  claim result == is_fair_choice(knot, self)

  gap = gap_squared(knot, @first, @on_it)
  [@first, @on_it, @off_it].all(segment => knot.weave.tiles.has(segment.tile))
    and gap == gap_squared(knot, @first, @off_it)
    and gap >= least_gap * least_gap
    and Pins { first: @first, second: @on_it }.share_a_ribbon(knot)
    and not Pins { first: @first, second: @off_it }.share_a_ribbon(knot)
}

// Returns none if there's no fair place, as in a knot of one ribbon.
pub fn candidates(knot: Knot, seed: Int) -> Candidates? {
  claim if result is some(found) { is_fair_choice(knot, found) }

  var rng = random.new(seed)
  var segments = knot.ribbons.flat_map(ribbon => ribbon.steps.map(step => step.segment))
  rng.shuffle(edit segments)
  for first in segments {
    if candidates_from(knot, first, segments) is some(found) and found.are_fair(knot) {
      return found
    }
  }

  none
}

fn candidates_from(knot: Knot, first: Segment, segments: [Segment]) -> Candidates? {
  ribbon = Set.of(knot.ribbons[knot.ribbon_at(first)].steps.map(step => step.segment))
  on_it_by_gap = Map.of(ribbon.keys(), segment => (gap_squared(knot, first, segment), segment))
  for off_it in segments {
    gap = gap_squared(knot, first, off_it)
    if gap < least_gap * least_gap or ribbon.has(off_it) { continue }
    if on_it_by_gap.get(gap) is some(on_it) { return Candidates { first, on_it, off_it } }
  }

  none
}
