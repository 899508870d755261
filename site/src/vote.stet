// The lunch vote. Every head has one vote, and nothing else has any.
import ./lunch { Lunch }
import ./neck { Neck }

pub data Standing { key lunch: Lunch, votes: Int }

pub type Verdict = nobody_votes | winner(Lunch) | tie(List<Lunch>)

spec fn heads_of(neck: Neck) -> Int {
  if neck.forks.is_empty() { 1 } else { neck.forks.sum(fork => heads_of(fork)) }
}

spec fn heads_that_want(neck: Neck, lunch: Lunch) -> Int {
  if neck.forks.is_empty() {
    return if neck.lunch == lunch { 1 } else { 0 }
  }

  neck.forks.sum(fork => heads_that_want(fork, lunch))
}

// One ballot from each head.
fn ballots(necks: [Neck]) -> List<Lunch> {
  claim result.size == necks.sum(heads_of)
  claim every lunch: Lunch {
    result.count(ballot => ballot == lunch) == necks.sum(neck => heads_that_want(neck, lunch))
  }

  var cast = List<Lunch>()
  for neck in necks {
    if neck.forks.is_empty() { cast.push(neck.lunch) } else { cast.append(ballots(neck.forks)) }
  }

  cast
}

pub fn count_heads(necks: [Neck]) -> Int {
  claim result == necks.sum(heads_of)

  ballots(necks).size
}

// The whole menu, with the most popular first. Dishes that are level stay in the menu's order.
pub fn standings(necks: [Neck]) -> List<Standing> {
  claim result.sum(row => row.votes) == necks.sum(heads_of)
  claim every row in result {
    row.votes == necks.sum(neck => heads_that_want(neck, row.lunch))
  }

  claim every lunch: Lunch { result.count(row => row.lunch == lunch) == 1 }
  claim every i in 1..result.size { result[i - 1].votes >= result[i].votes }

  tally(ballots(necks)).sorted_by(row => -row.votes)
}

fn tally(cast: [Lunch]) -> List<Standing> {
  claim result.sum(row => row.votes) == cast.size
  claim every row in result { row.votes == cast.count(ballot => ballot == row.lunch) }
  claim every lunch: Lunch { result.count(row => row.lunch == lunch) == 1 }

  var rows = Lunch.all.map(lunch => Standing { lunch, votes: 0 })
  for ballot in cast { rows[Int(ballot)].votes += 1 }
  rows
}

pub fn verdict(rows: [Standing]) -> Verdict {
  most = rows.map(row => row.votes).max() else 0
  if most == 0 { return :nobody_votes }
  leaders = rows.filter(row => row.votes == most).map(row => row.lunch)
  if leaders is [only] { :winner(only) } else { :tie(leaders) }
}

pub fn Verdict.headline(self) -> Text {
  match self {
    :nobody_votes => "Lunch is off"
    :winner(lunch) => "{lunch.label} for lunch"
    :tie([first, second]) => "{first.label} or {second.label}?"
    :tie(leaders) => "A {leaders.size}-way tie"
  }
}
