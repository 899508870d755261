// Ready-made hydras, for the first screen and for anyone who'd rather not draw.
import math { pi, tau }
import random { Rng }
import ./battle { Battle }
import ./geometry { Point }
import ./hydra { Hydra }
import ./lunch { Lunch }
import ./named_beast { NamedBeast }
import ./neck { Dot, Neck, Pose, Stroke }
import ./skeleton { dot_near }

// Nobody drew it, so it isn't anyone's own until the pen adds to it or it's named.
pub fn beast_from(seed: Int) -> NamedBeast {
  NamedBeast { battle: Battle { hydra: hydra_from(seed), is_drawn: false } }
}

// Every one has three trunks of different heights, so that each case of the rule can be tried.
pub fn hydra_from(seed: Int) -> Hydra {
  var rng = random.new(seed)
  var hydra = Hydra(plump_body(edit rng))
  var lunches = Lunch.all.list()
  rng.shuffle(edit lunches)
  side = if rng.chance(0.5) { 1 } else { -1 }
  for (height, lean) in [(2, -52), (3, 4), (1, 56)] {
    turn = side * lean
    root = dot_near(Point(0.0, -56.0).turned(F64(turn).to_radians()))
    trunk = branch(edit rng, edit lunches, height, Pose { root, turn }, is_trunk: true)
    hydra.sprout([], trunk) catch _ { panic("a dozen necks fit on the paper") }
  }

  hydra
}

fn plump_body(edit rng: Rng) -> Stroke {
  (lumps, dents) = (rng.float() * tau, rng.float() * tau)
  List.filled_by(32, i => {
    angle = F64(i) / 32.0 * tau
    swell = 1.0 + 0.04 * (3.0 * angle + lumps).sin() + 0.02 * (5.0 * angle + dents).sin()
    belly = 1.0 + 0.16 * angle.sin()
    dot_near(Point(96.0 * belly * angle.cos(), 72.0 * angle.sin()).times(swell))
  })
}

// The heads take their opinions from `lunches` in turn, so that the first vote is close.
fn branch(
  edit rng: Rng,
  edit lunches: List<Lunch>,
  height: Int,
  pose: Pose,
  is_trunk: Bool = false,
) -> Neck {
  // A trunk with no forks is longer, so that its face stands about as far out as the others.
  is_lone_trunk = is_trunk and height == 1
  stroke = wobbly_line(edit rng, (if is_lone_trunk { 170.0 } else { 100.0 }) + 40.0 * rng.float())
  if height == 1 {
    lunches.rotate_left(1)
    return Neck { stroke, lunch: lunches[0], pose }
  }

  turns: List<Int> = if rng.chance(0.5) { [-42, 0, 42] } else { [-28, 30] }
  tallest = rng.below(turns.size)
  var forks = List<Neck>()
  for i, turn in turns {
    fork_height = if i == tallest { height - 1 } else { 1 }
    fork_pose = Pose { turn: turn + rng.between(-5, 5) }
    forks.push(branch(edit rng, edit lunches, fork_height, fork_pose))
  }

  Neck { stroke, lunch: lunches[rng.below(lunches.size)], pose, forks }
}

// A line that snakes straight up.
fn wobbly_line(edit rng: Rng, length: F64) -> Stroke {
  (snake, bow) = (rng.float() * 26.0 - 13.0, rng.float() * 24.0 - 12.0)
  List.filled_by(12, i => {
    share = F64(i) / 11.0
    sideways = (snake + 5.0.copysign(snake)) * (share * tau).sin() + bow * (share * pi).sin()
    dot_near(Point(sideways * 0.8, -length * share))
  })
}
