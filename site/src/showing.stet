// Where the dye starts and which ribbons it runs through, so that it shows a question's answer.
import ./dye { Dye, Strand, inherit }
import ./grid { Junction, Segment, opposite }
import ./knot { Knot, Ribbon }
import ./paths { Course }
import ./puzzle { Puzzle }

// The ribbons of one of a game's puzzles, in the order that they're dyed. A follow-up dyes only
// those at its junction, in colors that carry on from the puzzle before it.
pub fn strands(puzzles: [Puzzle], index: Int) -> List<Strand> {
  puzzle = puzzles[index]
  (knot, sources) = (puzzle.knot, springs(puzzle))
  dyes = match puzzle.question {
    :change(_, before) => inherit(before, dyes_in_order(puzzles[index - 1]), knot)
    else => dyes_in_order(puzzle)
  }

  starts(puzzle).map((position, start) => {
    ribbon = knot.ribbons[position]
    is_dyed = puzzle.question is not :change(_, _) or sources.has(start)
    Strand {
      course: Course(knot.weave, starting_at(ribbon, start)),
      dye: if is_dyed { some(dyes[position]) } else { none },
    }
  })
}

// A knot's ribbons as they were traced, each with its dye.
pub fn all_dyed(knot: Knot, dyes: [Dye]) -> List<Strand> {
  List.filled_by(knot.count(), index => Strand {
    course: Course(knot.weave, knot.ribbons[index]),
    dye: dyes[index],
  })
}

// The first ribbon to be dyed gets the first dye, and so on.
pub fn dyes_in_order(puzzle: Puzzle) -> List<Dye> {
  order = starts(puzzle).keys()
  List.filled_by(order.size, position => order.find(position) else panic("a ribbon has no start"))
}

// The segment where each ribbon's dye would start, with the ribbons that were asked about first.
fn starts(puzzle: Puzzle) -> Map<Int, Segment> {
  var found = Map<Int, Segment>()
  for segment in springs(puzzle) + puzzle.knot.ribbons.map(ribbon => ribbon.steps[0].segment) {
    _ = found.get_or_insert(puzzle.knot.ribbon_at(segment), segment)
  }

  found
}

// The segments that a question points to.
fn springs(puzzle: Puzzle) -> List<Segment> {
  match puzzle.question {
    :count => []
    :pins(pins) => [pins.first, pins.second]
    :change(junction, _) => segments_at(junction)
  }
}

fn segments_at(junction: Junction) -> List<Segment> {
  (near, side) = (junction.tile, junction.side())
  far = near.neighbor(side) else panic("a junction lies between two tiles")
  [true, false].flat_map(way => [
    near.step_from(side, way).segment,
    far.step_from(opposite(side), way).segment,
  ])
}

fn starting_at(ribbon: Ribbon, segment: Segment) -> Ribbon {
  at = ribbon.steps.find_where(step => step.segment == segment) else panic("not on this ribbon")
  Ribbon { steps: ribbon.steps[at..] + ribbon.steps[..at] }
}
