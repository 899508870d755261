// How necks sprout, swing and shove. Each one is on a spring, and heads that touch push each other
// away. None of this is stored in the hydra, so jostling can't change its structure or its vote.
import math { pi, tau }
import ./geometry { Point }
import ./routes { route_after_cut }
import ./skeleton { Bone, Limb, Sway, head_radius, limbs_of }

const step_seconds = 1.0 / 60.0
const settling_seconds = 3.0
const growing_seconds = 0.6
const spring = 30.0
const shove = 260.0
const elbow_room = 2.0 * head_radius + 6.0

// A neck with a negative age is waiting for its turn to sprout.
data Swing { lean: F64 = 0.0, spin: F64 = 0.0, age: F64 = growing_seconds, is_copy: Bool = false }

// It overshoots a little, as if the neck were elastic.
fn Swing.growth(self) -> F64 {
  left = 1.0 - (@age / growing_seconds).clamp(0.0, 1.0)
  1.0 - left * left * (2.2 * left - 1.2)
}

// It has a swing for each bone of the skeleton that it was made for.
pub type Jostle { swings: List<Swing>, seconds_left: F64 = settling_seconds }

// The whole beast grows out of its body, a joint at a time.
pub fn Jostle.hatching(bones: [Bone]) -> Jostle {
  Jostle { swings: bones.map(bone => Swing { age: -0.12 * F64(min(bone.route.size - 1, 5)) }) }
}

pub fn Jostle.new(bones: [Bone]) -> Jostle { Jostle { swings: bones.map(_ => Swing {}) } }

// The necks keep their leans while the pen adds to them, so that nothing jumps. `head` is the new
// one among `bones`.
pub fn Jostle.after_drawing(self, bones: [Bone], head: Int) -> Jostle {
  var swings = copy @swings

  // There's still a swing for each bone that there was before the stroke. A stroke adds one bone of
  // its own, so any other comes from starting partway up a neck, which splits that neck in two.
  has_split_a_neck = bones.size > swings.size + 1

  // The lower part keeps the lean, and the upper comes just after it.
  if has_split_a_neck and bones[head].parent is some(lower) { swings.insert(lower + 1, Swing {}) }
  swings.insert(head, Swing {})
  Jostle { swings }
}

// The old necks go on as they were. Each copy starts small beside its original, and peels away.
pub fn Jostle.after_cut(self, before: [Bone], after: [Bone], cut: [Int]) -> Jostle {
  var kept = Map<List<Int>, Swing>()
  for i, bone in before {
    if route_after_cut(bone.route, cut) is some(route) { kept[route] = @swings[i] }
  }

  stump: read Bone? = after.first_where(bone => bone.route == cut[..cut.size - 1])
  var swings = List<Swing>(), copies = 0
  for bone in after {
    if kept.get(bone.route) is some(swing) {
      recoil = if bone.route == cut[..cut.size - 1] { 1.2 } else { 0.0 }
      swings.push(Swing { ..swing, spin: swing.spin + recoil, is_copy: false })
    } else if stump is some(original) and bone.route.size == original.route.size {
      copies += 1
      swings.push(Swing {
        lean: lean_toward(bone, original),
        age: -0.12 * F64(copies),
        is_copy: true,
      })
    } else {
      swings.push(Swing { is_copy: true })
    }
  }

  Jostle { swings }
}

fn lean_toward(bone: Bone, other: Bone) -> F64 {
  apart = other.turn + other.tip().angle() - bone.turn - bone.tip().angle()
  ((apart + pi).floor_mod(tau) - pi).clamp(-1.2, 1.2)
}

pub fn Jostle.is_moving(self) -> Bool { @seconds_left > 0.0 }

// Whether a bone is part of a copy that has only just sprouted.
pub fn Jostle.is_fresh(self, bone: Int) -> Bool { @swings[bone].is_copy and @seconds_left > 1.5 }

pub fn Jostle.limbs(self, bones: [Bone]) -> List<Limb> {
  limbs_of(bones, i => Sway { lean: @swings[i].lean, growth: @swings[i].growth() })
}

pub fn Jostle.settle(edit self, bones: [Bone]) { @advance(bones, @seconds_left) }

// Long steps would make the springs fly apart, so the time is cut into short ones.
pub fn Jostle.advance(edit self, bones: [Bone], seconds: F64) {
  if not @is_moving() { return }
  steps = (seconds / step_seconds).round().to_int_clamped(1, 1000)
  for _ in 0..steps { @step(bones, seconds / F64(steps)) }
  if @seconds_left < 0.001 { @seconds_left = 0.0 }
}

fn Jostle.step(edit self, bones: [Bone], seconds: F64) {
  limbs = @limbs(bones)
  turning = turning_from(pushes_on(bones, limbs), bones, limbs)

  // The friction rises toward the end, so that even a crush comes gently to rest.
  friction = 7.0 + 30.0 * max(0.0, 1.0 - @seconds_left)
  for i, edit swing in @swings {
    swing.age += seconds
    if swing.age < 0.0 { continue }
    pull = shove * turning[i] - spring * swing.lean - friction * swing.spin
    swing.spin = (swing.spin + pull * seconds).clamp(-5.0, 5.0)
    swing.lean += swing.spin * seconds
  }

  @seconds_left -= seconds
}

// How hard each head is pushed by the others.
fn pushes_on(bones: [Bone], limbs: [Limb]) -> List<Point> {
  var pushes = List.filled(bones.size, Point {})
  heads = List
    .filled_by(bones.size, i => i)
    .filter(i => bones[i].is_head and limbs[i].tip.scale > 0.9)
    .sorted_by(i => limbs[i].tip.origin.x.to_int_clamped())
  for rank, a in heads {
    for b in heads[rank + 1..] {
      apart = limbs[b].tip.origin.minus(limbs[a].tip.origin)
      if apart.x > elbow_room { break }
      overlap = elbow_room - apart.length()
      if overlap <= 0.0 { continue }
      push = Point.toward(apart.angle()).times(min(overlap, 16.0))
      pushes[a] = pushes[a].minus(push)
      pushes[b] = pushes[b].plus(push)
    }
  }

  pushes
}

// A push on a head turns every neck between it and the body. Those that carry more turn less.
fn turning_from(pushes: [Point], bones: [Bone], limbs: [Limb]) -> List<F64> {
  var torque = List.filled(bones.size, 0.0), inertia = List.filled(bones.size, 2500.0)
  for head, bone in bones {
    var carrier: Int? = if bone.is_head { head } else { none }
    while carrier is some(i) {
      arm = limbs[head].tip.origin.minus(limbs[i].base.origin)
      torque[i] += arm.cross(pushes[head])
      inertia[i] += arm.dot(arm)
      carrier = bones[i].parent
    }
  }

  List.filled_by(bones.size, i => torque[i] / inertia[i])
}
