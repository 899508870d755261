// A hydra's necks form a tree. Each neck is stored as seen from the joint that it grows from, so a
// branch can be copied to another joint without changing anything inside it.
import ./lunch { Lunch }

pub const farthest = 1_000_000
pub const most_dots = 40

pub type Coordinate = Int where -farthest <= it <= farthest
pub data Dot { x: Coordinate = 0, y: Coordinate = 0 }

// The line that the pen drew.
pub type Stroke = List<Dot> where 2 <= it.size <= most_dots

pub type Degrees = Int where -360 <= it <= 360
pub type Percent = Int where 100 <= it <= 2000

// How a stroke is laid down: where it starts, how far it's turned there, how much more it has
// turned by its tip, and how long it is. Only a neck on the body starts away from its joint.
pub data Pose { root: Dot = Dot {}, turn: Degrees = 0, bend: Degrees = 0, stretch: Percent = 100 }

// A neck with no forks ends in a head. The others keep their opinion for when they have a face.
pub data Neck { stroke: Stroke, lunch: Lunch, pose: Pose = Pose {}, forks: List<Neck> = [] }

// A route says which neck to follow at each joint, going out from the body. It names the last of
// those necks, or the joint at its tip. The empty route is the body.
pub spec fn is_route(necks: [Neck], route: [Int]) -> Bool {
  decreases route.size

  first = route.first() else return true
  0 <= first < necks.size and is_route(necks[first].forks, route[1..])
}

pub spec fn forks_at(necks: [Neck], joint: [Int]) -> [Neck] {
  decreases joint.size

  first = joint.first() else return necks
  if 0 <= first < necks.size { forks_at(necks[first].forks, joint[1..]) } else { [] }
}

pub spec fn neck_at(necks: [Neck], route: [Int]) -> Neck? {
  decreases route.size
  claim (result is not none) == (route.size >= 1 and is_route(necks, route))
  claim if result is some(neck) { neck.forks == forks_at(necks, route) }

  neck = try necks.get(try route.first())
  if route.size == 1 { neck } else { neck_at(neck.forks, route[1..]) }
}

// A route can be read from its far end too.
pub proof fn last_step(necks: [Neck], route: [Int]) {
  require route.size >= 1
  decreases route.size

  spec joint = route[..route.size - 1]
  spec index = route[route.size - 1]
  spec forks = forks_at(necks, joint)
  claim is_route(necks, route) == (is_route(necks, joint) and 0 <= index < forks.size)
  claim if is_route(necks, route) {
    neck_at(necks, route) == forks[index] and forks_at(necks, route) == forks[index].forks
  }

  if route.size > 1 and 0 <= route[0] < necks.size { last_step(necks[route[0]].forks, route[1..]) }
}

// Whether two trees are the same, apart from what grows from one joint.
pub spec fn differ_only_at(before: [Neck], after: [Neck], joint: [Int]) -> Bool {
  decreases joint.size
  claim if result { is_route(before, joint) and is_route(after, joint) }

  first = joint.first() else return true
  0 <= first < before.size
    and after.size == before.size
    and (every i in 0..before.size { i == first or after[i] == before[i] })
    and is_same_line(before[first], after[first])
    and differ_only_at(before[first].forks, after[first].forks, joint[1..])
}

pub spec fn is_same_line(a: Neck, b: Neck) -> Bool {
  a.stroke == b.stroke and a.lunch == b.lunch and a.pose == b.pose
}

pub spec fn size_of(neck: Neck) -> Int {
  claim result >= 1

  1 + neck.forks.sum(fork => size_of(fork))
}

// The number of necks in the branch that starts with this one.
pub fn Neck.size(self) -> Int {
  claim result == size_of(self)

  1 + count_necks(@forks)
}

pub fn count_necks(necks: [Neck]) -> Int {
  claim result == necks.sum(size_of)

  var count = 0
  for neck in necks { count += neck.size() }
  count
}

// Whether no more than `depth` necks are joined end to end, starting with any of these.
pub spec fn are_within(necks: [Neck], depth: Int) -> Bool {
  decreases depth

  every neck in necks { depth >= 1 and are_within(neck.forks, depth - 1) }
}

pub fn fit_within(necks: [Neck], depth: Int) -> Bool {
  claim result == are_within(necks, depth)

  necks.all(neck => depth >= 1 and fit_within(neck.forks, depth - 1))
}

// The necks that lead to a joint leave that much less depth for what grows from it.
pub proof fn depth_left_at(necks: [Neck], joint: [Int], depth: Int) {
  require are_within(necks, depth)
  decreases joint.size
  claim are_within(forks_at(necks, joint), depth - joint.size)

  if joint.first() is some(first) and 0 <= first < necks.size {
    depth_left_at(necks[first].forks, joint[1..], depth - 1)
  }
}

pub proof fn depth_after_graft(before: [Neck], after: [Neck], joint: [Int], depth: Int) {
  require are_within(before, depth), differ_only_at(before, after, joint)
  require are_within(forks_at(after, joint), depth - joint.size)
  decreases joint.size
  claim are_within(after, depth)

  if joint.first() is some(first) {
    depth_after_graft(before[first].forks, after[first].forks, joint[1..], depth - 1)
  }
}

// Returns the necks that grow from a joint, or none if there's no such joint.
pub fn find_forks(necks: [Neck], joint: [Int]) -> List<Neck>? {
  claim (result is not none) == is_route(necks, joint)
  claim if result is some(forks) { forks == forks_at(necks, joint) }

  first = joint.first() else return some(necks.list())
  neck = try necks.get(first)
  find_forks(neck.forks, joint[1..])
}

// Replaces what grows from one joint.
pub fn graft(edit necks: List<Neck>, joint: [Int], take forks: List<Neck>) {
  proved require is_route(necks, joint)
  claim is_route(necks, joint) and forks_at(necks, joint) == forks
  claim differ_only_at(old necks, necks, joint)
  claim necks.sum(size_of)
    == (old necks).sum(size_of) - forks_at(old necks, joint).sum(size_of) + forks.sum(size_of)

  if joint.first() is some(first) {
    graft(edit necks[first].forks, joint[1..], forks)
  } else {
    necks = forks
  }
}
