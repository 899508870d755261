const square = Bounds { left: 0.0, top: 0.0, right: 1000.0, bottom: 1000.0 }
const wide = Screen { width: 800.0, height: 500.0 }

test "a wide window shows more paper at the sides" {
  expect point_under(square, wide, Point(150.0, 0.0)) == Point(0.0, 0.0)
  expect point_under(square, wide, Point(800.0, 500.0)) == Point(1300.0, 1000.0)
}

test "what's pinched stays under the fingers, even at the closest zoom" {
  scale = each(0.5, 2.0, 90.0)
  view = moved(square, wide, Motion { x: 230.0, y: 90.0, dx: 30.0, dy: -10.0, scale })
  expect point_under(view, wide, Point(230.0, 90.0)).distance(Point(100.0, 200.0)) < 1e-9
  expect view.width().is_near(max(1000.0 / scale, 200.0), 1e-9)
}
