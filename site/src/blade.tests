import ./bracket_helpers { kinked, square_body }
import ./hydra { Hydra }

// A trunk up to (0, -100), with heads at (-100, -100), (0, -200) and (100, -100).
fn trident() -> Figure {
  var hydra = Hydra(square_body())
  hydra.sprout([], kinked(:cake, [-90, 0, 90].map(turn => kinked(:pizza, turn: turn))))
  Figure.at_rest(hydra)
}

test "a tap finds a face, but not a joint" {
  expect head_at(trident(), Point(110.0, -90.0), 10.0) == 3
  expect head_at(trident(), Point(0.0, -100.0), 10.0) is none
  expect head_at(trident(), Point(0.0, -240.0), 10.0) is none
  expect head_at(trident(), Point(0.0, -240.0), 50.0) == 2
}

test "a swipe cuts faces and their own necks, but not a trunk" {
  expect heads_across(trident(), Point(200.0, -80.0), Point(-200.0, -80.0)) == [3, 1]
  expect heads_across(trident(), Point(-30.0, -140.0), Point(30.0, -140.0)) == [2]
  expect heads_across(trident(), Point(-30.0, -140.0), Point(-10.0, -140.0)).is_empty()
  expect heads_across(trident(), Point(-200.0, -40.0), Point(200.0, -40.0)).is_empty()
}
