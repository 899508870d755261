// The lunch vote. Every head has one vote, and nothing else has any.
import ./cut { forks_of_branch }
import ./hydra { is_slashed }
import ./lunch { Lunch }
import ./neck { Neck, Pose, differ_only_at, forks_at, is_route, neck_at }

pub data Standing { key lunch: Lunch, votes: Int }

pub type Verdict = nobody_votes | winner(Lunch) | tie(List<Lunch>)

pub spec fn heads_of(neck: Neck) -> Int {
  if neck.forks.is_empty() { 1 } else { neck.forks.sum(fork => heads_of(fork)) }
}

spec fn heads_that_want(neck: Neck, lunch: Lunch) -> Int {
  if neck.forks.is_empty() {
    return if neck.lunch == lunch { 1 } else { 0 }
  }

  neck.forks.sum(fork => heads_that_want(fork, lunch))
}

pub spec fn votes_for(necks: [Neck], lunch: Lunch) -> Int {
  necks.sum(neck => heads_that_want(neck, lunch))
}

// When one joint's forks change, the whole vote changes as theirs does. A joint that had no forks
// was a head, and loses its own vote.
pub proof fn votes_after_graft(before: [Neck], after: [Neck], joint: [Int], lunch: Lunch) {
  require is_route(before, joint),
    differ_only_at(before, after, joint),
    not forks_at(after, joint).is_empty()
  decreases joint.size

  spec replaced = if neck_at(before, joint) is some(neck) {
    heads_that_want(neck, lunch)
  } else {
    votes_for(before, lunch)
  }

  claim votes_for(after, lunch)
    == votes_for(before, lunch) - replaced + votes_for(forks_at(after, joint), lunch)
  claim if not forks_at(before, joint).is_empty() {
    replaced == votes_for(forks_at(before, joint), lunch)
  }

  if joint.first() is some(first) {
    votes_after_graft(before[first].forks, after[first].forks, joint[1..], lunch)
    sum_without(before, first, neck => heads_that_want(neck, lunch))
    sum_without(after, first, neck => heads_that_want(neck, lunch))
  }
}

// How many heads a slash leaves, if it makes this many copies.
pub spec fn heads_left(necks: [Neck], head: [Int], copies: Int) -> Int {
  if head.size < 2 { return necks.sum(heads_of) - 1 }

  // A branch that loses its only head gets a face of its own.
  forks = forks_of_branch(necks, head)
  on_stump = if forks.size == 1 { 1 } else { forks.sum(heads_of) - 1 }
  necks.sum(heads_of) - forks.sum(heads_of) + (1 + copies) * on_stump
}

// The copies' poses make no difference to the number of heads.
pub proof fn heads_after_regrowth(before: [Neck], after: [Neck], head: [Int], poses: [Pose]) {
  require head.size >= 1, is_slashed(before, after, head, poses)
  decreases head.size
  claim after.sum(heads_of) == heads_left(before, head, poses.size)

  if head.size > 2 {
    heads_after_regrowth(before[head[0]].forks, after[head[0]].forks, head[1..], poses)
    sum_without(before, head[0], heads_of)
    sum_without(after, head[0], heads_of)
  } else if head.size == 2 {
    (wounded, stump) = (before[head[0]], after[head[0]])
    (kept, copies) = (after[..before.size], after[before.size..])
    prove forks_at(before, head[..1]) == wounded.forks
    sum_without(wounded.forks, head[1], heads_of)
    prove heads_of(stump) == if wounded.forks.size == 1 { 1 } else { heads_of(wounded) - 1 }
    prove every neck in copies { heads_of(neck) == heads_of(stump) }
    sum_bounds(copies, heads_of, heads_of(stump), heads_of(stump))
    prove copies.sum(heads_of) == poses.size * heads_of(stump)
    prove kept.without(head[0]) == before.without(head[0])
    sum_without(before, head[0], heads_of)
    sum_without(kept, head[0], heads_of)
    prove after == kept + copies
    prove after.sum(heads_of) == kept.sum(heads_of) + copies.sum(heads_of)
  }
}

// One ballot from each head.
fn ballots(necks: [Neck]) -> List<Lunch> {
  claim result.size == necks.sum(heads_of)
  claim every lunch: Lunch {
    result.count(ballot => ballot == lunch) == necks.sum(neck => heads_that_want(neck, lunch))
  }

  var cast = List<Lunch>()
  for neck in necks {
    if neck.forks.is_empty() { cast.push(neck.lunch) } else { cast.append(ballots(neck.forks)) }
  }

  cast
}

pub fn count_heads(necks: [Neck]) -> Int {
  claim result == necks.sum(heads_of)

  ballots(necks).size
}

// The whole menu, with the most popular first. Dishes that are level stay in the menu's order.
pub fn standings(necks: [Neck]) -> List<Standing> {
  claim result.sum(row => row.votes) == necks.sum(heads_of)
  claim every row in result {
    row.votes == necks.sum(neck => heads_that_want(neck, row.lunch))
  }

  claim every lunch: Lunch { result.count(row => row.lunch == lunch) == 1 }
  claim every i in 1..result.size { result[i - 1].votes >= result[i].votes }

  tally(ballots(necks)).sorted_by(row => -row.votes)
}

fn tally(cast: [Lunch]) -> List<Standing> {
  claim result.sum(row => row.votes) == cast.size
  claim every row in result { row.votes == cast.count(ballot => ballot == row.lunch) }
  claim every lunch: Lunch { result.count(row => row.lunch == lunch) == 1 }

  var rows = Lunch.all.map(lunch => Standing { lunch, votes: 0 })
  for ballot in cast { rows[Int(ballot)].votes += 1 }
  rows
}

pub fn verdict(rows: [Standing]) -> Verdict {
  most = rows.map(row => row.votes).max() else 0
  if most == 0 { return :nobody_votes }
  leaders = rows.filter(row => row.votes == most).map(row => row.lunch)
  if leaders is [only] { :winner(only) } else { :tie(leaders) }
}

// What the page announces, in terms of the heads on the beast.
pub proof fn verdict_is_fair(necks: [Neck]) {
  require standings(necks) returns _
  require verdict(standings(necks)) returns _

  spec announced = verdict(standings(necks))
  claim (announced is :nobody_votes) == (necks.sum(heads_of) == 0)
  claim every lunch: Lunch {
    (announced == Verdict.winner(lunch)) == every other: Lunch {
      other == lunch or votes_for(necks, other) < votes_for(necks, lunch)
    }
  }

  claim if announced is :tie(leaders) {
    leaders.size >= 2 and every lunch: Lunch {
      is_unbeaten = every other: Lunch { votes_for(necks, other) <= votes_for(necks, lunch) }
      leaders.count(leader => leader == lunch) == if is_unbeaten { 1 } else { 0 }
    }
  }

  // `top` lists each dish that has the most votes, once. If it has two, each denies the other a
  // win.
  rows = standings(necks)
  prove rows.count(row => row.lunch == :pizza) == 1
  most = rows.map(row => row.votes).max() else 0
  top = rows.filter(row => row.votes == most).map(row => row.lunch)
  prove every lunch: Lunch { votes_for(necks, lunch) <= most } by {
    prove rows.count(row => row.lunch == lunch) == 1
  }

  prove every lunch: Lunch {
    top.count(leader => leader == lunch) == if votes_for(necks, lunch) == most { 1 } else { 0 }
  } by {
    listed_if_level(rows, most, lunch, votes_for(necks, lunch))
  }

  prove top.size >= 1 and votes_for(necks, top[0]) == most
  if top.size >= 2 {
    prove top == [top[0]] + top[1..]
    prove top[1..][0] == top[1]
    prove top[1..].count(leader => leader == top[0]) == 0
    prove every leader in top[1..] { leader != top[0] }
    prove top[1] != top[0] and votes_for(necks, top[1]) == most
  }
}

proof fn listed_if_level(rows: [Standing], most: Int, lunch: Lunch, votes: Int) {
  require every row in rows {
    if row.lunch == lunch { row.votes == votes }
  }

  claim rows.filter(row => row.votes == most).map(row => row.lunch).count(leader => leader == lunch)
    == if votes == most { rows.count(row => row.lunch == lunch) } else { 0 }
}

pub fn Verdict.headline(self) -> Text {
  claim if self is :winner(lunch) { result == "{lunch.label} for lunch" }

  match self {
    :nobody_votes => "Lunch is off"
    :winner(lunch) => "{lunch.label} for lunch"
    :tie([first, second]) => "{first.label} or {second.label}?"
    :tie(leaders) => "A {leaders.size}-way tie"
  }
}
