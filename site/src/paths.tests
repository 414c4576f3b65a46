import ./knot { Knot }
import ./samples { plait }

// This figure of eight starts at the left, and first goes over the middle heading down and right.
fn figure_of_eight() -> Course { Course(plait(2, 1), Knot(plait(2, 1)).ribbons[0]) }

test "a trail stops where it's told to, and closes at the end" {
  course = figure_of_eight()
  expect course.trail(0.0) == ""
  expect course.trail(0.25) == "M20.0,40.0L20.0,30.0"
  expect course.trail(1.5) == "M20.0,40.0L20.0,20.0L40.0,20.0Q50.0,20.0 60.0,25.0"
  expect course.trail(8.0).ends_with("L20.0,60.0L20.0,40.0Z")
}

test "a bridge is drawn only as far as the trail has come" {
  course = figure_of_eight()
  expect course.overpasses == [2]
  expect course.bridges(1.5, 0.5) == ""
  expect course.bridges(2.0, 0.5) == "M60.0,25.0Q70.0,30.0 80.0,40.0"
  expect course.bridges(8.0, 0.5) == "M60.0,25.0Q70.0,30.0 80.0,40.0Q90.0,50.0 100.0,55.0"
}
