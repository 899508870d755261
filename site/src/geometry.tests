test "the distance to a line stops at its ends" {
  (from, to) = (Point(0.0, 0.0), Point(10.0, 0.0))
  expect Point(5.0, 3.0).distance_to_line(from, to) == 3.0
  expect Point(13.0, 4.0).distance_to_line(from, to) == 5.0
  expect Point(3.0, 4.0).distance_to_line(from, from) == 5.0
}

test "the notch of a shape is outside it" {
  notched = [
    Point(0.0, 0.0), Point(5.0, 6.0), Point(10.0, 0.0), Point(10.0, 10.0), Point(0.0, 10.0),
  ]
  expect Point(5.0, 8.0).is_inside(notched) and Point(1.0, 3.0).is_inside(notched)
  expect not Point(5.0, 3.0).is_inside(notched) and not Point(-1.0, 8.0).is_inside(notched)
}

test "even steps go round a corner, and past a point that's repeated" {
  corner = [Point(0.0, 0.0), Point(6.0, 0.0), Point(6.0, 0.0), Point(6.0, 6.0)]
  expect evenly_along(corner, 4)
      .map(point => "{point.x.to_fixed(1)},{point.y.to_fixed(1)}")
      .join(" ")
    == "0.0,0.0 4.0,0.0 6.0,2.0 6.0,6.0"
}
