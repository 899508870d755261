import ./bracket_helpers { hydra_of, kinked, square_body }
import ./neck { Degrees }

// The angle at each corner of a line, which is what makes it look hand-drawn.
fn corners(line: [Point]) -> List<F64> {
  List.filled_by(line.size - 2, i => {
    (first, second) = (line[i + 1].minus(line[i]), line[i + 2].minus(line[i + 1]))
    first.cross(second).atan2(first.dot(second))
  })
}

test "each neck starts where its parent ends, and turns with it" {
  var hydra = Hydra(square_body())
  trunk = kinked(:cake, [kinked(:pizza), kinked(:salad, turn: -90)])
  hydra.sprout([], Neck { ..trunk, pose: Pose { root: Dot { x: 50 }, turn: 90 } })
  figure = Figure.at_rest(hydra)
  expect figure.limbs.map(limb => dot_near(limb.tip.origin))
    == [Dot { x: 150 }, Dot { x: 250 }, Dot { x: 150, y: -100 }]
  expect figure.heads() == [1, 2] and figure.find([0, 1]) == 2
  bounds = figure.bounds()
  expect bounds.left == -84.0 and bounds.right.is_near(274.0, 0.01)
}

test "bending and stretching keep a stroke's wobble" (bend: Degrees) {
  stroke = [Dot {}, Dot { x: 20, y: 6 }, Dot { x: 38, y: -7 }, Dot { x: 60 }, Dot { x: 75, y: 15 }]
  drawn = stroke.map(point_of)
  posed = curve_of(stroke, Pose { bend, stretch: 150 })
  for i, corner in corners(posed) {
    expect (corner - corners(drawn)[i] - radians(bend) / 4.0).abs() < 1e-9
  }

  for i in 1..drawn.size {
    expect (posed[i].distance(posed[i - 1]) - 1.5 * drawn[i].distance(drawn[i - 1])).abs() < 1e-9
  }
}

test "a branch that's half grown is half the size, forks and all" {
  bones = bones_of(hydra_of("(o)").necks)
  grown = limbs_of(bones, _ => Sway {})
  half = limbs_of(bones, i => Sway { growth: if i == 0 { 0.5 } else { 1.0 } })
  expect half[1].tip.origin.distance(grown[0].base.origin.mix(grown[1].tip.origin, 0.5)) < 1e-9
}
