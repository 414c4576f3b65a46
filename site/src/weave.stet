// A weave is some tiles and the breaks between them. This file says where a ribbon goes next.
import ./grid { Junction, Side, Step, Tile, opposite }

// What ribbons do at a junction. A wall is a break along the side of a tile, which turns them back
// into their own tiles. A rail is a break across that side, and they pass on either hand of it.
pub type Joint = crossing | wall | rail

// A junction that isn't in `joints` is a crossing.
pub data Weave { tiles: Set<Tile>, joints: Map<Junction, Joint> = Map() }

pub fn Weave.joint(self, junction: Junction) -> Joint { @joints.get(junction) else :crossing }

pub fn Weave.with_joint(self, junction: Junction, joint: Joint) -> Weave {
  var changed = self
  changed.joints[junction] = joint
  changed
}

fn Weave.is_inner_side(self, tile: Tile, side: Side) -> Bool {
  @tiles.has(tile) and tile.neighbor(side) is some(neighbor) and @tiles.has(neighbor)
}

// The junctions between two tiles, which are those that can be changed.
pub fn Weave.junctions(self) -> List<Junction> {
  var found = List<Junction>()
  for tile in @tiles {
    if @is_inner_side(tile, :east) { found.push(Junction { tile, is_east: true }) }
    if @is_inner_side(tile, :south) { found.push(Junction { tile, is_east: false }) }
  }

  found
}

// What a step runs into. The weave's outline is all walls, so no ribbon can leave it.
pub fn Weave.joint_after(self, step: Step) -> Joint {
  (tile, side) = (step.segment.tile, step.exit())
  if @is_inner_side(tile, side) and tile.junction(side) is some(junction) {
    @joint(junction)
  } else {
    :wall
  }
}

pub fn Weave.crosses_after(self, step: Step) -> Bool { @joint_after(step) == :crossing }

pub fn Weave.next(self, step: Step) -> Step {
  claim if @tiles.has(step.segment.tile) { @tiles.has(result.segment.tile) }
  claim result.segment != step.segment

  // A ribbon changes between over and under at each crossing, and nowhere else.
  claim (result.is_over() != step.is_over()) == @crosses_after(step)

  (tile, side) = (step.segment.tile, step.exit())
  match (@joint_after(step), tile.neighbor(side)) {
    (:crossing, some(neighbor)) => neighbor.step_from(opposite(side), not step.is_clockwise)
    (:rail, some(neighbor)) => neighbor.step_from(opposite(side), step.is_clockwise)
    else => tile.step_from(side, step.is_clockwise)
  }
}

// A ribbon is the same whichever way it's followed, so it never forks or merges with another.
pub proof fn retraces(weave: Weave, step: Step) {
  claim weave.next(weave.next(step).reversed()) == step.reversed()
}

// Of the two strands at a crossing, just one is on top, and it's on top from both directions.
pub proof fn one_strand_is_over(weave: Weave, step: Step, other: Step) {
  require weave.crosses_after(step)
  require other != step and other.segment.tile == step.segment.tile and other.exit() == step.exit()
  claim weave.crosses_after(other) and other.is_over() != step.is_over()
  claim weave.crosses_after(weave.next(step).reversed())
  claim weave.next(step).reversed().is_over() == step.is_over()
}
