// Finds a symmetrical pattern of breaks that gives a chosen number of ribbons.
import random { Rng }
import ./grid { Junction, Segment, Tile }
import ./knot { Knot, Ribbon }
import ./shapes { Shape }
import ./weave { Joint, Weave }

const broken_percent = 27
const nudges_before_starting_over = 12
const least_mixed_percent = 45
const fewest_crossings = 4
const most_bends_in_a_row = 5

type Symmetry = half_turn | mirrored | quartered

// Mirrors look the most like ornament, but some counts can only be reached with a half turn.
const symmetries: List<Symmetry> = [:quartered, :quartered, :mirrored, :half_turn]

// One break, which the symmetry repeats.
type Motif { junction: Junction, joint: Joint }

pub fn design(shape: Shape, count: Int, edit rng: Rng) -> Knot {
  claim result.count() == count and result.weave.tiles == shape.tiles()

  loop {
    if attempt(shape, count, edit rng) is some(knot) { return knot }
  }
}

// Scatters some breaks, and then moves one at a time, keeping each move that does no harm.
fn attempt(shape: Shape, count: Int, edit rng: Rng) -> Knot? {
  claim if result is some(knot) { knot.count() == count and knot.weave.tiles == shape.tiles() }

  symmetry = symmetries[rng.below(symmetries.size)]
  junctions = Weave { tiles: shape.tiles() }.junctions()
  repeats = if symmetry == :quartered { 4 } else { 2 }
  motif_count = (junctions.size * broken_percent).ceil_div(100 * repeats)
  var best = List.filled_by(motif_count, _ => any_motif(junctions, edit rng))
  var least_faults = Int.max_value()
  for _ in 0..nudges_before_starting_over {
    var motifs = best
    moved = rng.below(motif_count)
    motifs[moved] = any_motif(junctions, edit rng)
    knot = Knot(lay_out(shape, symmetry, motifs))
    faults =
      (knot.count() - count).abs() + knot.ribbons.count(ribbon => is_slack(knot.weave, ribbon))
    if faults == 0 and is_mingled(knot) { return knot }
    if faults <= least_faults { (best, least_faults) = (motifs, faults) }
  }

  none
}

pub fn toss(edit rng: Rng) -> Bool { rng.float() < 0.5 }

fn any_motif(junctions: [Junction], edit rng: Rng) -> Motif {
  junction = junctions[rng.below(junctions.size)]
  Motif { junction, joint: if toss(edit rng) { :wall } else { :rail } }
}

fn lay_out(shape: Shape, symmetry: Symmetry, motifs: [Motif]) -> Weave {
  var weave = Weave { tiles: shape.tiles() }
  for motif in motifs {
    for junction in images(shape, symmetry, motif.junction) { weave.joints[junction] = motif.joint }
  }

  weave
}

fn images(shape: Shape, symmetry: Symmetry, junction: Junction) -> List<Junction> {
  Junction { tile, is_east } = junction
  column = shape.columns - tile.column - (if is_east { 2 } else { 1 })
  row = shape.rows - tile.row - (if is_east { 1 } else { 2 })
  across = Junction { tile: Tile { ..tile, column }, is_east }
  below = Junction { tile: Tile { ..tile, row }, is_east }
  turned = Junction { tile: Tile { column, row }, is_east }
  match symmetry {
    :half_turn => [junction, turned]
    :mirrored => [junction, across]
    :quartered => [junction, across, below, turned]
  }
}

// A ribbon that's hardly woven in looks untidy, and is too easy to count.
pub fn is_slack(weave: Weave, ribbon: Ribbon) -> Bool {
  // Going round twice catches a bare stretch that runs past the ribbon's start.
  var bare = 0
  for place in 0..2 * ribbon.steps.size {
    bare = if weave.crosses_after(ribbon.steps[place % ribbon.steps.size]) { 0 } else { bare + 1 }
    if bare > most_bends_in_a_row { return true }
  }

  ribbon.steps.count(step => weave.crosses_after(step)) < fewest_crossings
}

// Ribbons that each kept to their own patch could be counted without following any of them.
fn is_mingled(knot: Knot) -> Bool {
  pairs = meetings(knot)
  mixed = pairs.count(((ribbon, other)) => ribbon != other)
  knot.count() == 1
    or (mixed * 100 >= pairs.size * least_mixed_percent and are_linked(pairs, knot.count()))
}

// The two ribbons at each crossing, listed once each way round.
fn meetings(knot: Knot) -> List<(Int, Int)> {
  var owners = Map<Segment, Int>()
  for index, ribbon in knot.ribbons {
    for step in ribbon.steps { owners[step.segment] = index }
  }

  steps =
    knot.ribbons.flat_map(ribbon => ribbon.steps.filter(step => knot.weave.crosses_after(step)))
  steps.map(step => {
    crossed = step.segment.tile.step_from(step.exit(), step.is_clockwise)
    (owners[step.segment], owners[crossed.segment])
  })
}

// Whether every ribbon can be reached from the first, by way of crossings.
fn are_linked(pairs: [(Int, Int)], count: Int) -> Bool {
  var reached = Set.of([0])
  for _ in 1..count {
    for (ribbon, other) in pairs {
      if reached.has(ribbon) { reached.add(other) }
    }
  }

  reached.size == count
}
