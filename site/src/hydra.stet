// The hydra, and the only two ways in which it changes: the pen adds to it, and the sword cuts it.
import ./cut { Cut, branch_of, fork_of, forks_of_branch, joint_of, necks_at_joint }
import ./neck {
  Neck, Pose, Stroke, are_within, count_necks, depth_after_graft, depth_left_at, differ_only_at,
  fit_within, find_forks, forks_at, graft, is_route, is_same_line, last_step, size_of,
}

// A hydra can grow faster than any browser can draw, so the paper holds only so much.
pub const most_necks = 500

// JSON can't be nested without limit, and the hydra has to be saved.
pub const most_joints = 24

pub type Refusal = no_such_neck | paper_is_full | too_many_joints

pub type Hydra { pub readonly body: Stroke, pub readonly necks: List<Neck> = [] }
  claim @necks.sum(size_of) <= most_necks
  claim are_within(@necks, most_joints)

// What's saved may have been edited by hand, so its size and depth are tested as it's read.
pub data Parts { body: Stroke, necks: List<Neck> = [] }

pub Hydra is StandIn {
  fn stand_in(self) -> Parts { Parts { body: @body, necks: @necks } }

  fn from_stand_in(take parts: Parts) -> Hydra? {
    claim (result is not none)
      == ((old parts.necks).sum(size_of) <= most_necks and are_within(old parts.necks, most_joints))

    if count_necks(parts.necks) > most_necks { return none }
    if not fit_within(parts.necks, most_joints) { return none }
    Hydra { body: parts.body, necks: parts.necks }
  }
}

pub fn Hydra.new(take body: Stroke) -> Hydra { Hydra { body } }

// Whether these necks, at this joint, would put no head too far from the body.
pub spec fn can_grow_at(joint: [Int], necks: [Neck]) -> Bool {
  are_within(necks, most_joints - joint.size)
}

// Replaces what grows from a joint, if the result fits on the paper.
fn Hydra.regrow(edit self, joint: [Int], take forks: List<Neck>) {
  spec size =
    old @necks.sum(size_of) - forks_at(old @necks, joint).sum(size_of) + (old forks).sum(size_of)
  claim succeeds
    == (is_route(old @necks, joint) and size <= most_necks and can_grow_at(joint, old forks))
  claim if fails { identical(self, old self) } else { @necks.sum(size_of) == size }
  claim if succeeds {
    forks_at(@necks, joint) == forks and differ_only_at(old @necks, @necks, joint)
  }

  claim @body == old @body

  before = find_forks(@necks, joint) else fail Refusal.no_such_neck
  if count_necks(@necks) - count_necks(before) + count_necks(forks) > most_necks {
    fail Refusal.paper_is_full
  }

  if not fit_within(forks, most_joints - joint.size) { fail Refusal.too_many_joints }
  graft(edit @necks, joint, forks)
  proof depth_after_graft(old @necks, @necks, joint, most_joints)
}

// Whether a joint has gained this neck, and nothing else has changed.
pub spec fn is_sprouted(before: [Neck], after: [Neck], joint: [Int], neck: Neck) -> Bool {
  forks_at(after, joint) == forks_at(before, joint) + [neck]
    and differ_only_at(before, after, joint)
}

// Adds a neck to the body, or to a joint.
pub fn Hydra.sprout(edit self, joint: [Int], take neck: Neck) {
  spec size = old @necks.sum(size_of) + size_of(old neck)
  claim succeeds
    == (is_route(old @necks, joint) and size <= most_necks and can_grow_at(joint, [old neck]))
  claim if succeeds { is_sprouted(old @necks, @necks, joint, neck) }
  claim if fails { identical(self, old self) }
  claim @body == old @body

  proof depth_left_at(@necks, joint, most_joints)
  var forks = find_forks(@necks, joint) else fail Refusal.no_such_neck
  forks.push(neck)
  @regrow(joint, forks)
}

// Whether one fork of a joint has become this neck, and nothing else has changed.
pub spec fn is_redrawn(
  before: [Neck],
  after: [Neck],
  joint: [Int],
  index: Int,
  neck: Neck,
) -> Bool {
  (was, now) = (forks_at(before, joint), forks_at(after, joint))
  0 <= index < was.size
    and now == was[..index] + [neck] + was[index + 1..]
    and differ_only_at(before, after, joint)
}

// Puts another neck in the place of one, as when the pen gives it a new joint.
pub fn Hydra.redraw(edit self, joint: [Int], index: Int, take neck: Neck) {
  spec before = forks_at(old @necks, joint)
  claim succeeds
    == (is_route(old @necks, joint)
      and 0 <= index < before.size
      and old @necks.sum(size_of) - size_of(before[index]) + size_of(old neck) <= most_necks
      and can_grow_at(joint, [old neck]))
  claim if succeeds { is_redrawn(old @necks, @necks, joint, index, neck) }
  claim if fails { identical(self, old self) }
  claim @body == old @body

  proof depth_left_at(@necks, joint, most_joints)
  var forks = find_forks(@necks, joint) else fail Refusal.no_such_neck
  if not 0 <= index < forks.size { fail Refusal.no_such_neck }
  forks[index] = neck
  @regrow(joint, forks)
}

// Whether the neck at this index ends in a head.
spec fn has_head(necks: [Neck], index: Int) -> Bool {
  0 <= index < necks.size and necks[index].forks.is_empty()
}

// Whether a route ends in a head.
pub spec fn is_head(necks: [Neck], route: [Int]) -> Bool {
  route.size >= 1 and is_route(necks, route) and forks_at(necks, route).is_empty()
}

// Whether this is a head, and the paper would hold what's left once it's cut, with this many
// copies.
pub spec fn slash_fits(necks: [Neck], head: [Int], copies: Int) -> Bool {
  is_head(necks, head)
    and if head.size > 1 {
      // A copy has the branch's own neck and lacks the head's, so it's as large as the old forks.
      copy_size = forks_of_branch(necks, head).sum(size_of)
      necks.sum(size_of) - 1 + copies * copy_size <= most_necks
    }
}

// A copy is never cut down to fit, so a slash makes the most whole copies that it can, up to the
// number that was chosen.
pub spec fn copies_made(necks: [Neck], head: [Int], chosen: Int) -> Int {
  decreases chosen
  claim 0 <= result <= max(chosen, 0)
  claim if head.size > 1 and result < chosen { not slash_fits(necks, head, result + 1) }

  if head.size < 2 or chosen <= 0 { return 0 }
  if slash_fits(necks, head, chosen) { chosen } else { copies_made(necks, head, chosen - 1) }
}

// How many copies cutting off this head will make. Its own neck counts as room.
pub fn Hydra.count_copies(self, head: [Int], chosen: Size) -> Size {
  require head.size >= 1
  claim succeeds == is_head(@necks, head)
  claim if succeeds { result == copies_made(@necks, head, chosen) }
  claim if succeeds { slash_fits(@necks, head, result) }

  proof last_step(@necks, head)
  if head.size == 1 {
    // This fails if that neck isn't a head.
    _ = without_head(@necks, head[0])
    return 0
  }

  cut = Cut(head)
  forks = find_forks(@necks, cut.branch_route) else fail Refusal.no_such_neck
  copy_size = 1 + count_necks(without_head(forks, cut.fork))
  room = most_necks - (count_necks(@necks) - 1)
  min(chosen, room / copy_size)
}

// The whole rule of a slash. A head on the body goes, and nothing grows back. Any other head makes
// its branch regrow one joint nearer the body. Nothing else changes.
pub spec fn is_slashed(before: [Neck], after: [Neck], head: [Int], poses: [Pose]) -> Bool {
  require head.size >= 1

  if head.size == 1 {
    return has_head(before, head[0]) and after == before.without(head[0])
  }

  (joint, branch, fork) = (joint_of(head), branch_of(head), fork_of(head))
  necks = forks_at(before, joint)
  0 <= branch < necks.size
    and has_head(necks[branch].forks, fork)
    and is_regrown(necks, forks_at(after, joint), branch, fork, poses)
    and differ_only_at(before, after, joint)
}

// Cuts off a head, with its neck. Unless it grew on the body, what's left of the branch that it
// grew from is then copied once for each pose, onto the joint that the branch grows from. The
// caller chooses how many there are, and `count_copies` gives a number that always fits.
pub fn Hydra.slash(edit self, head: [Int], poses: [Pose]) {
  require head.size >= 1
  claim succeeds == slash_fits(old @necks, head, poses.size)
  claim if fails and is_head(old @necks, head) { fails :paper_is_full }
  claim if succeeds {
    is_slashed(old @necks, @necks, head, poses)
  } else {
    identical(self, old self)
  }

  // The beast loses one neck, and gains as many for each copy as the wounded branch has left.
  claim if succeeds and head.size > 1 {
    copy_size = forks_of_branch(old @necks, head).sum(size_of)
    wounded = necks_at_joint(@necks, head)[branch_of(head)]
    size_of(wounded) == copy_size
      and @necks.sum(size_of) == old @necks.sum(size_of) - 1 + poses.size * copy_size
  }

  claim @body == old @body

  proof last_step(@necks, head)
  if head.size == 1 { return @regrow([], without_head(@necks, head[0])) }

  cut = Cut(head)
  proof last_step(@necks, cut.branch_route)
  proof depth_left_at(@necks, cut.joint, most_joints)
  necks = find_forks(@necks, cut.joint) else fail Refusal.no_such_neck
  @regrow(cut.joint, regrown(necks, cut.branch, cut.fork, poses))
}

// The hydra as a slash would leave it.
pub fn Hydra.slashed(self, head: [Int], poses: [Pose]) -> Hydra {
  require head.size >= 1
  claim succeeds == slash_fits(@necks, head, poses.size)
  claim if fails and is_head(@necks, head) { fails :paper_is_full }
  claim if succeeds {
    is_slashed(@necks, result.necks, head, poses) and result.body == @body
  }

  var draft = copy self
  draft.slash(head, poses)
  draft
}

fn without_head(necks: [Neck], index: Int) -> List<Neck> {
  claim succeeds == has_head(necks, index)
  claim if succeeds { result == necks.without(index) }
  claim if succeeds { result.sum(size_of) == necks.sum(size_of) - 1 }

  neck = necks.get(index) else fail Refusal.no_such_neck
  if not neck.forks.is_empty() { fail Refusal.no_such_neck }
  var rest = necks.list()
  _ = rest.remove(index)
  rest
}

// The rule of regrowth, as seen from the joint where the copies appear. The wounded branch loses
// one fork and its neighbors stay. Each copy has that branch's stroke, opinion and remaining forks,
// down to the last dot, and differs from it only in its pose.
spec fn is_regrown(before: [Neck], after: [Neck], branch: Int, fork: Int, poses: [Pose]) -> Bool {
  require 0 <= branch < before.size and 0 <= fork < before[branch].forks.size

  wounded = before[branch]
  remaining = wounded.forks.without(fork)
  after.size == before.size + poses.size
    and (every i in 0..before.size { i == branch or after[i] == before[i] })
    and is_same_line(after[branch], wounded)
    and after[branch].forks == remaining
    and every i in before.size..after.size {
      after[i].stroke == wounded.stroke
        and after[i].lunch == wounded.lunch
        and after[i].forks == remaining
        and after[i].pose == poses[i - before.size]
    }
}

fn regrown(necks: [Neck], branch: Int, fork: Int, poses: [Pose]) -> List<Neck> {
  claim succeeds == (0 <= branch < necks.size and has_head(necks[branch].forks, fork))
  claim if succeeds { is_regrown(necks, result, branch, fork, poses) }
  claim if succeeds { size_of(result[branch]) == size_of(necks[branch]) - 1 }
  claim if succeeds {
    result.sum(size_of) == necks.sum(size_of) - 1 + poses.size * (size_of(necks[branch]) - 1)
  }

  wounded = necks.get(branch) else fail Refusal.no_such_neck
  stump = Neck { ..wounded, forks: without_head(wounded.forks, fork) }
  var grown = necks.list()
  grown[branch] = stump
  for pose in poses { grown.push(Neck { ..stump, pose }) }
  grown
}
