// Finds the roomiest direction for each copy of a branch.
import ./cut { Cut, branch_of, joint_of }
import ./geometry { Bounds, Frame, Point }
import ./hydra { Hydra, Refusal, slash_fits, is_head }
import ./neck { Dot, Neck, Percent, Pose, find_forks }
import ./skeleton {
  Figure, Limb, Sway, bones_of, curve_of, dot_near, head_radius, limbs_of, point_of, radians,
}

const direction_step = 10
const bends = [0, -45, 45]
const most_feelers = 24

// Room is measured as if every neck had this radius, however thick it's drawn.
const neck_allowance = 8.0

// `mean_clearance` divides by head_radius plus a clearance, so no clearance may be as low as
// -head_radius. An overlap on land therefore counts as no deeper than this.
const deepest_overlap = 0.8 * head_radius

// Clearances in the pond are shrunk and lowered by these, to between -0.98 and -0.8 of head_radius.
// The best place there is then no better than the worst on land, but still better than a crowded
// one.
const pond_shrinkage = 10.0
const pond_penalty = 0.9 * head_radius

// A round part of a branch, which needs room: a face, or a spot along a neck.
data Feeler { at: Point, is_face: Bool }

fn Feeler.radius(self) -> F64 {
  if @is_face { head_radius } else { neck_allowance }
}

// A neck, or the body's outline.
data Line { points: List<Point>, bounds: Bounds }

fn Line.new(take points: List<Point>) -> Line { Line { bounds: Bounds.around(points), points } }

// Everything that a copy has to stay clear of.
data Surroundings { heads: List<Point>, lines: List<Line>, body: Line, waterline: F64 }

// A branch that's about to sprout, and where. `crown` samples its forks, and `faces` has every one
// of its heads. Both are as seen from its own tip.
data Shoot {
  stroke: List<Dot>,
  crown: List<Feeler>,
  faces: List<Point>,
  joint: Frame,
  around: Surroundings,
}

// The next copy of a branch, and the poses that it can choose from.
data Offer { shoot: Shoot, poses: List<Pose> }

// Whether each copy has the roomiest pose, on the beast that has lost the head and has grown the
// copies before it.
pub spec fn are_roomiest(hydra: Hydra, head: [Int], poses: [Pose]) -> Bool {
  require head.size >= 2

  every i in 0..poses.size {
    hydra.slashed(head, poses[..i]) returns beast
      and is_roomiest(beast, joint_of(head), branch_of(head), poses[i])
  }
}

// Whether a pose is on offer for one more copy of a branch, and none on offer has more room.
spec fn is_roomiest(hydra: Hydra, joint: [Int], branch: Int, pose: Pose) -> Bool {
  offer_for(hydra, joint, branch) returns offer
    and offer.poses.has(pose)
    and every other in offer.poses { room(offer.shoot, other) <= room(offer.shoot, pose) }
}

// Chooses a pose for each copy that cutting off this head will make.
pub fn poses_for_copies(hydra: Hydra, head: [Int], copies: Size) -> List<Pose> {
  require head.size >= 2
  claim if slash_fits(hydra.necks, head, copies) { succeeds }
  claim if fails and is_head(hydra.necks, head) { fails :paper_is_full }
  claim if succeeds { result.size == copies and are_roomiest(hydra, head, result) }

  cut = Cut(head)
  var poses = List<Pose>()
  for _ in 0..copies {
    invariant are_roomiest(hydra, head, poses)

    offer = offer_for(hydra.slashed(head, poses), cut.joint, cut.branch)
    poses.push(roomiest(offer.shoot, offer.poses))
  }

  poses
}

fn offer_for(hydra: Hydra, joint: [Int], branch: Int) -> Offer {
  necks = find_forks(hydra.necks, joint) else fail Refusal.no_such_neck
  figure = Figure.at_rest(hydra)
  shoot = shoot_of(necks[branch], figure, joint)
  stretch = stretch_among(figure, joint, necks[branch].stroke)
  Offer { poses: choices(shoot, stretch, is_on_body: joint.is_empty()), shoot }
}

fn roomiest(shoot: Shoot, poses: [Pose]) -> Pose {
  require not poses.is_empty()
  claim poses.has(result)
  claim every other in poses { room(shoot, other) <= room(shoot, result) }

  rooms = poses.map(pose => room(shoot, pose))
  var best = 0
  for i in 1..rooms.size {
    if rooms[i] > rooms[best] { best = i }
  }

  poses[best]
}

// Every direction round the joint, both straight and bent to each side.
fn choices(shoot: Shoot, stretch: Percent, is_on_body: Bool) -> List<Pose> {
  var poses = List<Pose>()
  for bend in bends {
    curve = curve_of(shoot.stroke, Pose { bend })
    unturned = shoot.joint.angle + curve[curve.size - 1].angle()
    for degrees in 0..360 by direction_step {
      direction = F64(degrees).to_radians()
      root = if is_on_body { root_on(shoot.around.body.points, direction) } else { Dot {} }
      turn = (direction - unturned).to_degrees().round().to_int_clamped().floor_mod(360)
      poses.push(Pose { root, turn, bend, stretch })
    }
  }

  poses
}

// A neck on the body starts just inside the part of the outline that faces its way.
fn root_on(body: [Point], direction: F64) -> Dot {
  middle = Bounds.around(body).middle()
  edge = body.max_by(point => (point.minus(middle).angle() - direction).cos()) else middle
  dot_near(edge.minus(Point.toward(direction).times(neck_allowance)))
}

// Only so many heads fit in one circle, so copies reach further as the crowd grows, as the seeds of
// a sunflower do. The joint's own heads are most in the way, and the rest count for a third.
fn stretch_among(figure: Figure, joint: [Int], stroke: [Dot]) -> Percent {
  heads = figure.heads()
  own = heads.count(i => figure.bones[i].route.starts_with(joint))
  crowd = F64(own) + F64(heads.size - own) / 3.0
  wanted = 2.4 * head_radius * max(crowd - 5.0, 0.0).sqrt()
  reach = stroke.map(dot => point_of(dot).distance(point_of(stroke[0]))).max() else 0.0
  (100.0 * wanted / max(reach, 1.0)).to_int_clamped(100, 2000)
}

// Clear faces come first, so that no amount of space round the necks makes up for a buried face.
fn room(shoot: Shoot, pose: Pose) -> (Int, Int) {
  (clear_faces(shoot, pose), mean_clearance(shoot, pose))
}

fn clear_faces(shoot: Shoot, pose: Pose) -> Int {
  tip = limb_of(shoot, pose).tip
  shoot.faces.count(face => shoot.around.is_clear_for_face(tip.place(face)))
}

// A face may be in front of a neck, but not on another face, on the body or in the pond.
fn Surroundings.is_clear_for_face(self, face: Point) -> Bool {
  face.y + head_radius <= @waterline
    and nearest(face, @heads) >= 2.0 * head_radius
    and not face.is_inside(@body.points)
    and nearest_line(face, [@body], head_radius) >= head_radius
}

// How much clear paper the branch would have round it, in thousandths of a unit. It's a harmonic
// mean, so that the tightest spots count for most.
fn mean_clearance(shoot: Shoot, pose: Pose) -> Int {
  feelers = feelers_of(shoot, pose)
  var crowding = 0.0
  for feeler in feelers {
    crowding += 1.0 / (head_radius + shoot.around.clearance(feeler))
  }

  (1000.0 * F64(feelers.size) / crowding).to_int_clamped()
}

// It's negative where the feeler overlaps something.
fn Surroundings.clearance(self, feeler: Feeler) -> F64 {
  to_head = nearest(feeler.at, @heads) - head_radius
  to_neck = nearest_line(feeler.at, @lines, max(to_head + neck_allowance, 0.0)) - neck_allowance
  gap = if feeler.at.is_inside(@body.points) {
    -feeler.radius()
  } else {
    min(to_head, to_neck) - feeler.radius()
  }

  on_land = max(gap, -deepest_overlap)

  // The pond counts as crowded, or else the beast would grow downward first.
  height = @waterline - feeler.at.y - feeler.radius()
  if height > 0.0 {
    min(on_land, height)
  } else {
    min(on_land, head_radius) / pond_shrinkage - pond_penalty
  }
}

fn nearest(from: Point, points: [Point]) -> F64 {
  var least = F64.infinity()
  for point in points {
    squared = from.squared_distance(point)
    if squared < least { least = squared }
  }

  least.sqrt()
}

// It looks no further than `limit`, so that most lines are ruled out by their bounds alone.
fn nearest_line(from: Point, lines: [Line], limit: F64) -> F64 {
  var least = limit
  for line in lines {
    if not line.bounds.is_near(from, least) { continue }
    for i in 1..line.points.size {
      least = min(least, from.distance_to_line(line.points[i - 1], line.points[i]))
    }
  }

  least
}

// Where the branch's first neck would be.
fn limb_of(shoot: Shoot, pose: Pose) -> Limb {
  curve = curve_of(shoot.stroke, pose)
  base = Frame {
    origin: shoot.joint.place(point_of(pose.root)),
    angle: shoot.joint.angle + radians(pose.turn),
  }

  tip = Frame { origin: base.place(curve[curve.size - 1]), angle: base.angle + radians(pose.bend) }
  Limb { base, tip }
}

fn feelers_of(shoot: Shoot, pose: Pose) -> List<Feeler> {
  Limb { base, tip } = limb_of(shoot, pose)
  trunk = spread(curve_of(shoot.stroke, pose), 3)
    .map(spot => Feeler { at: base.place(spot), is_face: false })
  trunk + shoot.crown.map(feeler => Feeler { ..feeler, at: tip.place(feeler.at) })
}

fn shoot_of(stump: Neck, figure: Figure, joint: [Int]) -> Shoot {
  crown = crown_of(stump)
  Shoot {
    stroke: stump.stroke,
    crown: spread(crown, most_feelers),
    faces: crown.filter(feeler => feeler.is_face).map(feeler => feeler.at),
    joint: figure.joint(joint),
    around: surroundings_of(figure, joint),
  }
}

fn crown_of(stump: Neck) -> List<Feeler> {
  if stump.forks.is_empty() { return [Feeler { at: Point {}, is_face: true }] }

  bones = bones_of(stump.forks)
  figure = Figure { limbs: limbs_of(bones, _ => Sway {}), bones }
  var feelers = List<Feeler>()
  for i, bone in figure.bones {
    line = figure.line(i)
    feelers.push(Feeler { at: line[line.size / 2], is_face: false })
    feelers.push(Feeler { at: figure.tip(i), is_face: bone.is_head })
  }

  feelers
}

fn surroundings_of(figure: Figure, joint: [Int]) -> Surroundings {
  body = Line(figure.body + [figure.body[0]])

  // A neck that was drawn down past the pond has nothing but paper round it.
  is_past_pond = not joint.is_empty() and figure.joint(joint).origin.y > body.bounds.bottom
  Surroundings {
    heads: figure.heads().map(i => figure.tip(i)),
    lines: List.filled_by(figure.bones.size, i => Line(figure.line(i))) + [body],
    waterline: if is_past_pond { F64.infinity() } else { body.bounds.bottom },
    body,
  }
}

// At most `count` of the items, evenly spaced and ending with the last.
fn spread<T: Copy>(items: [T], count: Int) -> List<T> {
  kept = min(count, items.size)
  List.filled_by(kept, i => items[(i + 1) * items.size / kept - 1])
}
