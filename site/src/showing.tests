import ./curves { middle }
import ./paths { Spot }
import ./puzzle { deal, model_answer }

test "the dye shows each answer" {
  puzzles = deal(each(2, 4))
  for index, puzzle in puzzles {
    shown = strands(puzzles, index)
    dyes = Set.of(shown.filter_map(strand => strand.dye))
    expect shown.sum(strand => strand.course.curves.size) == 4 * puzzle.shape.tiles().size
    expect dyes.size == match model_answer(puzzle) {
      :ribbons(count) => count
      :same | :different => puzzle.knot.count()
      :split => 2
      :join => 1
    }

    // The help says that a change splits a ribbon just if its strands were one color.
    if puzzle.question is :change(junction, before) {
      colors = Set.of(segments_at(junction).map(segment => before.ribbon_at(segment)))
      expect (colors.size == 1) == (model_answer(puzzle) == :split)
    }

    if puzzle.question is :pins(pins) {
      (pin, spot) = (middle(puzzle.knot.weave, pins.first), shown[0].course.spot_at(0.5))
      expect spot == Spot { x: F64(pin.x), y: F64(pin.y) }
    }
  }
}
