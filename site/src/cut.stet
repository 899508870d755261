// Names for the parts of a slash at a head that isn't on the body. The head's neck is one *fork* of
// a *branch*. That branch grows from a *joint*, or from the body, and its copies sprout there too.
import ./neck { Neck, forks_at }

// `joint` and `branch_route` are routes. `branch` is a place among the joint's necks, and `fork` is
// one among the branch's forks.
pub data Cut { joint: [Int], branch: Int, branch_route: [Int], fork: Int }

pub fn Cut.new(head: [Int]) -> Cut {
  require head.size >= 2

  last = head.size - 1
  Cut {
    joint: head[..last - 1],
    branch: head[last - 1],
    branch_route: head[..last],
    fork: head[last],
  }
}

// The claims use the names below, and never a Cut, so that one slip can't be in both them and the
// code.

pub spec fn joint_of(head: [Int]) -> [Int] {
  require head.size >= 2

  head[..head.size - 2]
}

pub spec fn branch_of(head: [Int]) -> Int {
  require head.size >= 2

  head[head.size - 2]
}

pub spec fn fork_of(head: [Int]) -> Int {
  require head.size >= 2

  head[head.size - 1]
}

// The branch, its neighbors and, after the slash, its copies, which come last.
pub spec fn necks_at_joint(necks: [Neck], head: [Int]) -> [Neck] {
  require head.size >= 2

  forks_at(necks, joint_of(head))
}

// What grows from the branch. Before the slash, that includes the head.
pub spec fn forks_of_branch(necks: [Neck], head: [Int]) -> [Neck] {
  require head.size >= 2

  forks_at(necks, head[..head.size - 1])
}
