import ./bracket_helpers { brackets_of, hydra_of, kinked }

fn after_slash(brackets: Str, head: [Int], copies: Size = 2) -> Text {
  var hydra = hydra_of(brackets)
  hydra.slash(head, List.filled(copies, Pose {}))
  brackets_of(hydra.necks)
}

test "a head on the body never regrows" {
  expect after_slash("o(oo)", [0]) == "(oo)"
  expect after_slash("o", [0]) == ""
}

test "what's left of the branch is copied one joint nearer the body" {
  expect after_slash("(ooo)o", [0, 1]) == "(oo)o(oo)(oo)"
  expect after_slash("((o(oo))o)", [0, 0, 0], copies: 1) == "(((oo))o((oo)))"
}

test "a branch that loses its only head becomes a head, and so do its copies" {
  expect after_slash("(o)", [0, 0]) == "ooo"
  expect after_slash("((o))", [0, 0, 0], copies: 3) == "(oooo)"
}

test "only a head can be cut" {
  expect after_slash("(oo)", [0]) fails Refusal.no_such_neck
  expect after_slash("((o))", [0, 0]) fails Refusal.no_such_neck
  expect after_slash("(oo)", [0, 2]) fails Refusal.no_such_neck
  expect after_slash("(oo)", [3, 0, 0]) fails Refusal.no_such_neck
}

test "the paper holds 500 necks and no more" {
  var hydra = hydra_of("(oo)" + "o".repeat(494))
  hydra.slash([0, 0], [Pose {}, Pose {}])
  expect count_necks(hydra.necks) == 500
  expect hydra.slash([0, 0], [Pose {}, Pose {}]) fails Refusal.paper_is_full
  expect hydra.sprout([], kinked(:cake)) fails Refusal.paper_is_full
  hydra.slash([1], [Pose {}, Pose {}])
  expect count_necks(hydra.necks) == 499
}

test "a slash makes as many whole copies as there's room for, counting the neck that it cuts" {
  // Each copy of what's left of (oo) has two necks.
  for (necks, copies) in [(3, 3), (495, 3), (496, 2), (497, 2), (498, 1), (499, 1), (500, 0)] {
    hydra = hydra_of("(oo)" + "o".repeat(necks - 3))
    expect hydra.count_copies([0, 0], 3) == copies
    expect hydra.count_copies([0, 0], 1) == min(copies, 1)
  }

  full = hydra_of("(o)" + "o".repeat(498))
  expect full.count_copies([0, 0], 3) == 1 and full.count_copies([1], 3) == 0
  expect full.count_copies([0], 3) fails Refusal.no_such_neck
}

// Counted by hand: a neck with n heads takes 1 + 3 × what one with n - 1 takes, so 1, 4, 13, 40.
test "Hercules wins in the end" {
  var hydra = hydra_of("(ooo)"), slashes = 0
  while hydra.necks.first() is some(first) {
    head: List<Int> = if first.forks.is_empty() { [0] } else { [0, 0] }
    hydra.slash(head, [Pose {}, Pose {}])
    slashes += 1
  }

  expect slashes == 40
}
