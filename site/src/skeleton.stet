// Lays a hydra's tree out on the paper, as a flat list of bones.
import ./geometry { Bounds, Frame, Point }
import ./hydra { Hydra }
import ./lunch { Lunch }
import ./neck { Dot, Neck, Pose, farthest }
import ./vote { heads_of, votes_for }

pub const head_radius = 24.0

// One neck, ready to draw. Its curve starts at the origin of its own frame. `trunk_root` is where
// the trunk that carries it leaves the body.
pub data Bone {
  route: List<Int>,
  parent: Int?,
  lunch: Lunch,
  is_head: Bool,
  trunk_root: Dot,
  root: Point,
  turn: F64,
  bend: F64,
  curve: List<Point>,
}

pub fn Bone.tip(self) -> Point { @curve[@curve.size - 1] }

// How a neck differs for the moment from the way that it rests.
pub data Sway { lean: F64 = 0.0, growth: F64 = 1.0 }

pub fn point_of(dot: Dot) -> Point { Point(F64(dot.x), F64(dot.y)) }

pub fn dot_near(point: Point) -> Dot {
  Dot {
    x: point.x.round().to_int_clamped(-farthest, farthest),
    y: point.y.round().to_int_clamped(-farthest, farthest),
  }
}

pub fn radians(degrees: Int) -> F64 { F64(degrees).to_radians() }

// Bends and stretches a stroke. Each step of it turns a little more than the one before, so every
// wobble is still there.
pub fn curve_of(stroke: [Dot], pose: Pose) -> List<Point> {
  var curve: List<Point> = [Point {}]
  for i in 1..stroke.size {
    step = point_of(stroke[i]).minus(point_of(stroke[i - 1]))
    bend = radians(pose.bend) * (F64(i) - 0.5) / F64(stroke.size - 1)
    curve.push(curve[i - 1].plus(step.turned(bend).times(F64(pose.stretch) / 100.0)))
  }

  // The pen can only make a joint at a point that's between the ends.
  if curve.size == 2 { curve.insert(1, curve[1].times(0.5)) }
  curve
}

spec fn faces_for(bones: [Bone], lunch: Lunch) -> Int {
  bones.count(bone => bone.is_head and bone.lunch == lunch)
}

// Each neck comes just before those that grow from it.
pub fn bones_of(necks: [Neck]) -> List<Bone> {
  // The faces that are laid out are just the heads that vote.
  claim result.count(bone => bone.is_head) == necks.sum(heads_of)
  claim every lunch: Lunch { faces_for(result, lunch) == votes_for(necks, lunch) }

  var bones = List<Bone>()
  add_bones(edit bones, necks, none, [])
  bones
}

fn add_bones(edit bones: List<Bone>, necks: [Neck], parent: Int?, joint: [Int]) {
  claim bones.count(bone => bone.is_head)
    == (old bones).count(bone => bone.is_head) + necks.sum(heads_of)
  claim every lunch: Lunch {
    faces_for(bones, lunch) == faces_for(old bones, lunch) + votes_for(necks, lunch)
  }

  for index, neck in necks {
    route = joint.list() + [index]
    bones.push(Bone {
      route,
      parent,
      lunch: neck.lunch,
      is_head: neck.forks.is_empty(),
      trunk_root: if parent is some(below) { bones[below].trunk_root } else { neck.pose.root },
      root: point_of(neck.pose.root),
      turn: radians(neck.pose.turn),
      bend: radians(neck.pose.bend),
      curve: curve_of(neck.stroke, neck.pose),
    })

    add_bones(edit bones, neck.forks, bones.size - 1, route)
  }
}

// Where a bone is: the frame that its curve is drawn in, and the one that its forks grow from.
pub data Limb { base: Frame, tip: Frame }

pub fn limbs_of(bones: [Bone], sway_of: fn(Int) -> Sway) -> List<Limb> {
  var limbs = List<Limb>()
  for i, bone in bones {
    joint = if bone.parent is some(parent) { limbs[parent].tip } else { Frame {} }
    sway = sway_of(i)
    base = Frame {
      origin: joint.place(bone.root),
      angle: joint.angle + bone.turn + sway.lean,
      scale: joint.scale * sway.growth,
    }

    tip = Frame { ..base, origin: base.place(bone.tip()), angle: base.angle + bone.bend }
    limbs.push(Limb { base, tip })
  }

  limbs
}

// A whole hydra on the paper. `limbs[i]` says where `bones[i]` is.
pub data Figure { body: List<Point> = [], bones: List<Bone> = [], limbs: List<Limb> = [] }

pub fn Figure.at_rest(hydra: Hydra) -> Figure {
  bones = bones_of(hydra.necks)
  Figure { body: hydra.body.map(point_of), limbs: limbs_of(bones, _ => Sway {}), bones }
}

pub fn Figure.find(self, route: [Int]) -> Int? { @bones.find_where(bone => bone.route == route) }

// The frame that a joint's necks grow from. The body's is the paper's own.
pub fn Figure.joint(self, route: [Int]) -> Frame {
  if @find(route) is some(index) { @limbs[index].tip } else { Frame {} }
}

pub fn Figure.tip(self, index: Int) -> Point { @limbs[index].tip.origin }

pub fn Figure.line(self, index: Int) -> List<Point> {
  @bones[index].curve.map(point => @limbs[index].base.place(point))
}

pub fn Figure.heads(self) -> List<Int> {
  List.filled_by(@bones.size, i => i).filter(i => @bones[i].is_head)
}

pub fn Figure.bounds(self) -> Bounds {
  var points = copy @body
  for i in 0..@bones.size { points.append(@line(i)) }
  Bounds.around(points).padded(head_radius)
}
