import ./knot { Knot }
import ./samples { plait }

test "dye finishes one ribbon before it starts the next, and passes over those that get none" {
  course = Course(plait(2, 1), Knot(plait(2, 1)).ribbons[0])
  strands = [Strand { course, dye: 0 }, Strand { course, dye: none }, Strand { course, dye: 1 }]
  expect total_ms(strands) == 1752.0
  expect progress(strands, 0.0) == [0.0, 0.0, 0.0]
  expect progress(strands, 438.0) == [4.0, 0.0, 0.0]
  expect progress(strands, 1095.0) == [8.0, 0.0, 2.0]
  expect progress(strands, 1752.0) == [8.0, 0.0, 8.0]
}

test "no two dyes are the same color" {
  expect Set.of(List.filled_by(100, dye => (vat(dye).hue, "{vat(dye).lightness}"))).size == 100
}
