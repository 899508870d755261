import ./specimens { kinked, square_body }

// A trunk that leans and bends, so that its joint faces an odd way.
fn crooked_hydra() -> Hydra {
  var hydra = Hydra(square_body())
  pose = Pose { root: Dot { x: 40, y: -60 }, turn: 35, bend: 45 }
  hydra.sprout([], Neck { ..kinked(:cake, [kinked(:salad)]), pose })
  hydra
}

test "room is measured where a copy's heads will really be drawn, in every direction" {
  joint: List<Int> = if each(true, false) { [] } else { [0] }
  stump = kinked(:hero, [kinked(:pizza, turn: 80), kinked(:sushi, turn: -20)])
  shoot = shoot_of(stump, Figure.at_rest(crooked_hydra()), joint)
  var directions = Set<Int>()
  for pose in choices(shoot, 150, is_on_body: joint.is_empty()) {
    var hydra = crooked_hydra()
    hydra.sprout(joint, Neck { ..stump, pose })
    figure = Figure.at_rest(hydra)
    felt = feelers_of(shoot, pose).filter(feeler => feeler.radius == head_radius)
    expect felt.map(feeler => dot_near(feeler.at)) == [3, 4].map(i => dot_near(figure.tip(i)))
    degrees = figure.tip(2).minus(figure.line(2)[0]).angle().to_degrees()
    directions.add((degrees / 10.0).round().to_int_clamped().floor_mod(36))
  }

  expect directions.size == 36
}
