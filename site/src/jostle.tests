import random
import ./battle { Battle }
import ./bracket_helpers { hydra_of, kinked }
import ./geometry { evenly_along }
import ./pen
import ./random_beast_helpers { random_drawing }
import ./skeleton { Figure, bones_of }

fn tips(jostle: Jostle, bones: [Bone]) -> List<Point> {
  jostle.limbs(bones).map(limb => limb.tip.origin)
}

test "heads that are drawn on top of each other move apart" {
  bones = bones_of([kinked(:cake), kinked(:pizza, turn: 4), kinked(:sushi, turn: 9)])
  var jostle = Jostle(bones)
  jostle.settle(bones)
  heads = tips(jostle, bones)
  expect not jostle.is_moving()
  expect heads[0].distance(heads[1]) > 44.0 and heads[1].distance(heads[2]) > 44.0
}

test "copies start from nothing, and end up where they were sent" {
  var battle = Battle { hydra: hydra_of("(oo)") }
  before = bones_of(battle.hydra.necks)
  battle.slash([0, 0], 2)
  after = bones_of(battle.hydra.necks)
  var jostle = Jostle(before).after_cut(before, after, [0, 0])
  expect jostle.limbs(after).map(limb => limb.tip.scale > 0.01)
    == [true, true, false, false, false, false]
  jostle.settle(after)
  for i, limb in limbs_of(after, _ => Sway {}) {
    expect limb.tip.origin.distance(tips(jostle, after)[i]) < 0.5
  }
}

test "however a beast leans, a stroke leaves its tips in place, and ends where the pen did" (
  seed: u32,
) {
  var rng = random.new(seed)
  hydra = random_drawing(edit rng)
  resting = Figure.at_rest(hydra)
  jostle = Jostle { swings: resting.bones.map(_ => Swing { lean: rng.float() - 0.5 }) }
  shown = Figure { ..resting, limbs: jostle.limbs(resting.bones) }
  for bone in 0..shown.bones.size {
    start = rng.choice(shown.line(bone)) else panic("a neck has dots")

    // It's long enough to cross any drawn body, and still make a neck on the far side.
    end = start.plus(Point.toward(tau * rng.float()).times(400.0))
    var drawn = copy hydra
    route = pen.draw_neck(edit drawn, shown, evenly_along([start, end], 30), 16.0, :sushi)
    after = Figure.at_rest(drawn)
    head = after.find(route) else panic("the new head is there")
    places = tips(jostle.after_drawing(after.bones, head), after.bones)
    expect places[head].distance(end) < 3.0
    for limb in shown.limbs {
      expect places.any(place => place.distance(limb.tip.origin) < 3.0)
    }
  }
}

test "a crush of heads comes to rest, at any frame rate" {
  bones = bones_of(hydra_of("((oooooooooo)(oooooooo)oo)".repeat(4)).necks)
  for seconds in [0.007, 0.017, 0.024, 0.05] {
    var jostle = Jostle.hatching(bones)
    while jostle.is_moving() { jostle.advance(bones, seconds) }
    expect jostle.swings.all(swing => swing.spin.abs() < 1.0 and swing.lean.abs() < pi)
  }
}
