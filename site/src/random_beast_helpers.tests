// Beasts for tests, which are drawn with the real pen or slashed, at whims that come from a seed.
import math { tau }
import random { Rng }
import ./battle { Battle }
import ./geometry { Point }
import ./hydra { Hydra }
import ./lunch { Lunch }
import ./pen { Smudge }
import ./skeleton { Figure, bones_of }
import ./stock

// It has at least one head that isn't on the body.
pub fn random_drawing(edit rng: Rng) -> Hydra {
  (across, down) = (50.0 + 90.0 * rng.float(), 40.0 + 50.0 * rng.float())
  middle = Point(400.0 * rng.float() - 200.0, 400.0 * rng.float() - 200.0)
  outline = List.filled_by(24, i => {
    spoke = Point.toward(F64(i) / 24.0 * tau)
    middle.plus(Point(across * spoke.x, down * spoke.y))
  })

  var hydra = Hydra(pen.body_from(outline))
  necks = rng.between(3, 12)
  loop {
    figure = Figure.at_rest(hydra)
    if figure.bones.size >= necks and figure.bones.any(bone => not bone.is_head) { return hydra }
    start = if figure.bones.is_empty() or rng.chance(0.3) {
      middle
    } else {
      line = figure.line(rng.below(figure.bones.size))
      line[rng.below(line.size)]
    }

    trail = wobbly_trail(edit rng, start)
    _ = pen.draw_neck(edit hydra, figure, trail, 16.0, Lunch.all[rng.below(6)]) catch Smudge(_) {
      continue
    }
  }
}

fn wobbly_trail(edit rng: Rng, start: Point) -> List<Point> {
  var trail: List<Point> = [start], heading = tau * rng.float()
  for i in 0..rng.between(8, 24) {
    heading += 0.5 * rng.float() - 0.25
    trail.push(trail[i].plus(Point.toward(heading).times(10.0)))
  }

  trail
}

// The first beast, slashed at random until the next slash would be short of room.
pub fn overgrown() -> Battle {
  var battle = Battle { hydra: stock.hydra_from(1) }, rng = random.new(7)
  loop {
    figure = Figure.at_rest(battle.hydra)
    bone = rng.choice(figure.heads()) else panic("it outgrows the paper first")
    head = figure.bones[bone].route
    if head.size > 1 and battle.hydra.count_copies(head, 2) < 2 { return battle }
    battle.slash(head, 2)
  }
}

// The routes of the heads that aren't on the body.
pub fn regrowing_heads(hydra: Hydra) -> List<List<Int>> {
  bones_of(hydra.necks).filter(bone => bone.is_head and bone.route.size > 1).map(bone => bone.route)
}
