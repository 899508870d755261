// A swipe picks out its heads before it cuts any, and each cut renumbers some necks. So the routes
// that it's holding have to follow their necks.
import ./hydra { is_head, is_slashed }
import ./neck { Neck, Pose, forks_at, neck_at }

// What a route becomes once the head at `cut` has gone, or none if it was that head's.
pub fn route_after_cut(route: [Int], cut: [Int]) -> List<Int>? {
  require cut.size >= 1
  claim (result is none) == (route == cut)
  claim if result is some(moved) { is_renumbered(route, cut, moved) }

  if route == cut { return none }
  last = cut.size - 1
  var moved = route.list()
  if route.size > last and route.starts_with(cut[..last]) and route[last] > cut[last] {
    moved[last] -= 1
  }

  moved
}

// Every head that's spared is still there at its new route, which never leads into a copy.
pub proof fn routes_follow_their_heads(
  before: [Neck],
  after: [Neck],
  cut: [Int],
  poses: [Pose],
  spared: [Int],
) {
  require cut.size >= 1, is_slashed(before, after, cut, poses), is_head(before, spared)
  claim if route_after_cut(spared, cut) is some(moved) {
    is_head(after, moved)
      and neck_at(after, moved) == neck_at(before, spared)
      and not is_in_a_copy(before, cut, moved)
  }

  if route_after_cut(spared, cut) is some(moved) {
    follows(before, after, cut, poses, spared, moved)
  }
}

// Heads that look alike are never taken for one another.
pub proof fn routes_stay_apart(necks: [Neck], first: [Int], second: [Int], cut: [Int]) {
  require is_head(necks, first), is_head(necks, second), is_head(necks, cut), first != second
  claim route_after_cut(first, cut) != route_after_cut(second, cut)

  // Two routes could only meet if one of them went on through the head that was cut.
  nothing_is_past_a_head(necks, cut, first)
  nothing_is_past_a_head(necks, cut, second)
}

// Copies come after the necks that their joint had before the cut.
spec fn is_in_a_copy(before: [Neck], cut: [Int], route: [Int]) -> Bool {
  depth = cut.size - 2
  0 <= depth < route.size
    and route[..depth] == cut[..depth]
    and route[depth] >= forks_at(before, cut[..depth]).size
}

spec fn is_renumbered(route: [Int], cut: [Int], moved: [Int]) -> Bool {
  last = cut.size - 1
  moved.size == route.size and every i in 0..route.size {
    is_later_fork = i == last and route[..last] == cut[..last] and route[i] > cut[i]
    moved[i] == if is_later_fork { route[i] - 1 } else { route[i] }
  }
}

proof fn follows(
  before: [Neck],
  after: [Neck],
  cut: [Int],
  poses: [Pose],
  spared: [Int],
  moved: [Int],
) {
  require cut.size >= 1, is_slashed(before, after, cut, poses), is_head(before, spared)
  require spared != cut, is_renumbered(spared, cut, moved)
  decreases cut.size
  claim is_head(after, moved) and neck_at(after, moved) == neck_at(before, spared)
  claim not is_in_a_copy(before, cut, moved)

  if cut.size > 1 and spared[0] == cut[0] {
    follows(before[cut[0]].forks, after[cut[0]].forks, cut[1..], poses, spared[1..], moved[1..])
  }
}

proof fn nothing_is_past_a_head(necks: [Neck], head: [Int], route: [Int]) {
  require is_head(necks, head), is_head(necks, route)
  decreases head.size
  claim if route.starts_with(head) { route == head }

  if head.size > 1 and route.starts_with(head) {
    nothing_is_past_a_head(necks[head[0]].forks, head[1..], route[1..])
  }
}
