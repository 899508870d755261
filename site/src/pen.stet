// Turns the trail of a pointer into a body, or into a neck that's joined to the beast.
import ./geometry { Bounds, Frame, Point, evenly_along, length_of }
import ./hydra { Hydra, Refusal, is_head, is_redrawn, is_sprouted, most_joints, most_necks }
import ./lunch { Lunch }
import ./neck {
  Neck, Pose, Stroke, are_within, depth_left_at, find_forks, forks_at, is_route, last_step,
  most_dots, neck_at, size_of,
}
import ./skeleton { Bone, Figure, dot_near, head_radius }
import ./vote { votes_after_graft, votes_for }

const dot_spacing = 11.0
const shortest_neck = 30.0
const smallest_body_area = 2000.0

// A stroke that starts beside its joint may dither there, or head toward it at first. That would
// put a hook in the neck, so it's left out until it's this much further from the joint than it
// began.
const setting_off_distance = 4.0

// Why a stroke wasn't kept.
pub type Smudge = body_too_thin | not_attached | too_short

// What a stroke starts from. `along` is a dot partway up a neck, which will become a joint.
pub type Anchor = body | tip(bone: Int) | along(bone: Int, dot: Int)

// The outline is closed for whoever didn't quite close it.
pub fn body_from(trail: [Point]) -> Stroke {
  if trail.size < 3 or area_of(trail) < smallest_body_area { fail Smudge.body_too_thin }
  evenly_along(trail.list() + [trail[0]], most_dots + 1)[..most_dots].map(dot_near)
}

// It's measured in wedges from the middle, so that the loops of a figure 8 don't cancel out.
fn area_of(outline: [Point]) -> F64 {
  middle = Bounds.around(outline).middle()
  var area = 0.0
  for i in 1..outline.size {
    area += outline[i - 1].minus(middle).cross(outline[i].minus(middle)).abs() / 2.0
  }

  area
}

// `slack` is how far the pointer may miss by.
pub fn anchor_at(figure: Figure, point: Point, slack: F64) -> Anchor? {
  if figure.limbs.find_min_by(limb => limb.tip.origin.distance(point).to_int_clamped())
      is some(bone) {
    reach = if figure.bones[bone].is_head { max(head_radius, slack) } else { slack }
    if figure.tip(bone).distance(point) <= reach { return :tip(bone) }
  }

  if point.is_inside(figure.body) { return :body }

  var nearest: Anchor? = none, least = slack
  for bone in 0..figure.bones.size {
    line = figure.line(bone)
    for dot in 1..line.size - 1 {
      // Each dot stands for the neck as far as halfway to the next one, or else to its end.
      from = if dot == 1 { line[0] } else { line[dot].mix(line[dot - 1], 0.5) }
      to = if dot == line.size - 2 { line[dot + 1] } else { line[dot].mix(line[dot + 1], 0.5) }
      distance = min(point.distance_to_line(from, line[dot]), point.distance_to_line(line[dot], to))
      if distance < least { (nearest, least) = (some(Anchor.along(bone, dot)), distance) }
    }
  }

  if nearest_edge(figure.body, point).distance(point) < least { :body } else { nearest }
}

fn nearest_edge(outline: [Point], point: Point) -> Point {
  var nearest = point, least = F64.infinity()
  for i, from in outline {
    to = outline[(i + 1) % outline.size]
    on_edge = from.mix(to, point.share_along(from, to))
    if on_edge.distance(point) < least { (nearest, least) = (on_edge, on_edge.distance(point)) }
  }

  nearest
}

// Where a stroke that starts at `point` will be joined on.
pub fn Anchor.place(self, figure: Figure, point: Point) -> Point {
  match self {
    :body => if point.is_inside(figure.body) { point } else { nearest_edge(figure.body, point) }
    :tip(bone) => figure.tip(bone)
    :along(bone, dot) => figure.line(bone)[dot]
  }
}

// Whether the neck at `joint` has become two in a row, with `fork` growing from between them. The
// upper one has the old neck's opinion and all that grew from it, and nothing else has changed.
spec fn is_forked(before: [Neck], after: [Neck], joint: [Int], fork: Neck) -> Bool {
  whole = neck_at(before, joint) else return false
  lower = neck_at(after, joint) else return false
  [upper, added] = lower.forks else return false
  is_redrawn(before, after, joint[..joint.size - 1], joint[joint.size - 1], lower)
    and upper.lunch == whole.lunch
    and upper.forks == whole.forks
    and added == fork
}

// Adds a neck, which may be drawn from either end, and returns its route. `figure` is the hydra as
// it's shown.
pub fn draw_neck(
  edit hydra: Hydra,
  figure: Figure,
  trail: [Point],
  slack: F64,
  lunch: Lunch,
) -> List<Int> {
  spec before = old hydra.necks
  claim if fails { identical(hydra, old hydra) }
  claim hydra.body == old hydra.body

  // The new neck ends in a head, and every old neck is still there.
  claim if succeeds {
    neck_at(hydra.necks, result) is some(added)
      and added.forks.is_empty()
      and added.lunch == lunch
      and (is_sprouted(before, hydra.necks, result[..result.size - 1], added)
        or is_forked(before, hydra.necks, result[..result.size - 1], added))
  }

  // The new head adds one vote, and a fork loses none. But a neck that's alone on its joint was
  // drawn on from a face, whose vote goes with it.
  claim if succeeds {
    joint = result[..result.size - 1]
    replaced = if forks_at(hydra.necks, joint).size == 1 {
      neck_at(before, joint)?.lunch
    } else {
      none
    }

    every dish: Lunch {
      votes_for(hydra.necks, dish)
        == votes_for(before, dish) + one_if(dish == lunch) - one_if(replaced == dish)
    }
  }

  (anchor, line) = attached(figure, trail, slack)
    else attached(figure, trail.reversed(), slack)
    else fail Smudge.not_attached
  if length_of(line) < shortest_neck { fail Smudge.too_short }

  joint: List<Int> = match anchor {
    :body => []
    :tip(bone) | :along(bone, _) => figure.bones[bone].route
  }

  var drawn = copy hydra
  match anchor {
    :body => {
      pose = Pose { root: dot_near(line[0]) }
      add_head(edit drawn, joint, Neck { stroke: stroke_in(Frame {}, line), lunch, pose })
    }
    :tip(bone) =>
      add_head(edit drawn, joint, Neck { stroke: stroke_in(figure.limbs[bone].tip, line), lunch })
    :along(bone, dot) => {
      stroke = stroke_in(figure.limbs[bone].base, line)
      fork_at(edit drawn, figure.bones[bone], dot, Neck { stroke, lunch })
    }
  }

  forks = find_forks(drawn.necks, joint) else panic("the neck was just added there")
  hydra = drawn
  proof last_step(hydra.necks, joint + [forks.size - 1])
  prove (joint + [forks.size - 1])[..joint.size] == joint
  joint + [forks.size - 1]
}

// The trail's anchor, and the trail as it runs from there.
fn attached(figure: Figure, trail: [Point], slack: F64) -> (Anchor, List<Point>)? {
  start = try trail.first()
  anchor = try anchor_at(figure, start, slack)
  if anchor is :body and start.is_inside(figure.body) {
    // The part that's inside the body would be hidden.
    outside = trail.find_where(point => not point.is_inside(figure.body)) else return (anchor, [])
    edge = nearest_edge(figure.body, trail[outside - 1].mix(trail[outside], 0.5))
    return (anchor, [edge] + trail[outside..].list())
  }

  joint = anchor.place(figure, start)
  clear =
    trail.find_where(point => point.distance(joint) > start.distance(joint) + setting_off_distance)
  (anchor, [joint] + trail[clear else trail.size..].list())
}

// The line from its own start, as seen by someone who faces the way that the frame does.
fn stroke_in(frame: Frame, line: [Point]) -> Stroke {
  count = (length_of(line) / dot_spacing).to_int_clamped(4, most_dots)
  evenly_along(line, count).map(point => dot_near(point.minus(line[0]).turned(-frame.angle)))
}

// Adds a head to the body, to a joint, or to the end of a neck that had a face until now.
fn add_head(edit hydra: Hydra, joint: [Int], take head: Neck) {
  proved require head.forks.is_empty()
  spec wanted = old head.lunch
  spec before = old hydra.necks
  spec replaced = if is_head(before, joint) { neck_at(before, joint)?.lunch } else { none }
  claim hydra.body == old hydra.body
  claim if succeeds { is_sprouted(before, hydra.necks, joint, head) }
  claim if succeeds {
    every dish: Lunch {
      votes_for(hydra.necks, dish)
        == votes_for(before, dish) + one_if(dish == wanted) - one_if(replaced == dish)
    }
  }

  hydra.sprout(joint, head)
  prove every dish: Lunch {
    votes_for(hydra.necks, dish)
      == votes_for(before, dish) + one_if(dish == wanted) - one_if(replaced == dish)
  } by {
    votes_after_graft(before, hydra.necks, joint, dish)
  }
}

// Makes a joint partway up a neck, and adds a fork there. The neck stays where it was on the paper.
fn fork_at(edit hydra: Hydra, bone: Bone, dot: Int, take fork: Neck) {
  require bone.route.size >= 1
  proved require fork.forks.is_empty()
  spec wanted = old fork.lunch
  spec before = old hydra.necks
  claim hydra.body == old hydra.body
  claim succeeds
    == (is_route(before, bone.route)
      and before.sum(size_of) + 2 <= most_necks
      and bone.route.size < most_joints
      and are_within(forks_at(before, bone.route), most_joints - bone.route.size - 1))
  claim if succeeds { is_forked(before, hydra.necks, bone.route, fork) }
  claim if succeeds {
    every dish: Lunch {
      votes_for(hydra.necks, dish) == votes_for(before, dish) + one_if(dish == wanted)
    }
  }

  proof last_step(before, bone.route)
  (joint, index) = (bone.route[..bone.route.size - 1], bone.route[bone.route.size - 1])
  necks = find_forks(hydra.necks, joint) else fail Refusal.no_such_neck
  whole = necks[index]
  upper = Neck {
    ..whole,
    stroke: bone.curve[dot..].map(
      point => dot_near(point.minus(bone.curve[dot]).turned(-bone.bend))
    ),
    pose: Pose { turn: whole.pose.bend },
  }

  // The new joint has no face, but gets one if both its forks are cut off. The old neck's opinion
  // has gone to the upper part, so it's given one of its own, which isn't just the new fork's
  // again.
  lower = Neck {
    stroke: bone.curve[..dot + 1].map(dot_near),
    lunch: fork.lunch.next(),
    pose: Pose { root: whole.pose.root, turn: whole.pose.turn },
    forks: [upper, fork],
  }

  prove size_of(lower) == size_of(whole) + 2
  prove every dish: Lunch {
    votes_for([lower], dish) == votes_for([whole], dish) + one_if(dish == wanted)
  }

  hydra.redraw(joint, index, lower)
  proof last_step(hydra.necks, bone.route)
  prove every dish: Lunch {
    votes_for(hydra.necks, dish) == votes_for(before, dish) + one_if(dish == wanted)
  } by {
    votes_after_graft(before, hydra.necks, joint, dish)
  }
}

spec fn one_if(condition: Bool) -> Int {
  if condition { 1 } else { 0 }
}

// The head wants the next dish on the menu instead, which is returned.
pub fn change_mind(edit hydra: Hydra, head: [Int]) -> Lunch {
  require head.size >= 1
  spec before = old hydra.necks
  claim hydra.body == old hydra.body

  // Any head can change its mind, even on full paper, and nothing else changes.
  claim if neck_at(before, head) is some(neck) {
    (joint, index) = (head[..head.size - 1], head[head.size - 1])
    succeeds and is_redrawn(before, hydra.necks, joint, index, Neck { ..neck, lunch: result })
  }

  // Exactly one vote moves, to another dish.
  claim if is_head(before, head) and neck_at(before, head) is some(neck) {
    succeeds and result != neck.lunch and every dish: Lunch {
      votes_for(hydra.necks, dish)
        == votes_for(before, dish) - one_if(dish == neck.lunch) + one_if(dish == result)
    }
  }

  (joint, index) = (head[..head.size - 1], head[head.size - 1])
  proof last_step(before, head)
  proof depth_left_at(before, joint, most_joints)
  necks = find_forks(hydra.necks, joint) else fail Refusal.no_such_neck
  lunch = necks[index].lunch.next()
  hydra.redraw(joint, index, Neck { ..necks[index], lunch })
  prove every dish: Lunch {
    votes_for(hydra.necks, dish)
      == votes_for(before, dish)
        - votes_for(necks, dish)
        + votes_for(forks_at(hydra.necks, joint), dish)
  } by {
    votes_after_graft(before, hydra.necks, joint, dish)
  }

  lunch
}
