// Hydras for tests, written in brackets. "o" is a head, and "(oo)" is a neck with two heads on it.
import ./hydra { Hydra }
import ./lunch { Lunch }
import ./neck { Dot, Neck, Pose, Stroke }

pub fn square_body() -> Stroke {
  [Dot { x: -60, y: -60 }, Dot { x: 60, y: -60 }, Dot { x: 60, y: 60 }, Dot { x: -60, y: 60 }]
}

// A neck that goes 100 straight up, with a kink halfway.
pub fn kinked(lunch: Lunch, take forks: List<Neck> = [], turn: Int = 0) -> Neck {
  stroke: Stroke = [Dot {}, Dot { x: 8, y: -50 }, Dot { y: -100 }]
  Neck { stroke, lunch, forks, pose: Pose { turn } }
}

// The necks take their opinions from the menu in turn, in the order that they're closed.
pub fn hydra_of(brackets: Str) -> Hydra {
  var open: List<List<Neck>> = [[]], count = 0
  for symbol in brackets.bytes {
    if symbol == '(' {
      open.push([])
      continue
    }

    forks: List<Neck> = if symbol == ')' { open.pop() else panic("unbalanced") } else { [] }
    edit siblings = open[open.size - 1]
    siblings.push(kinked(Lunch.all[count % 6], forks, turn: siblings.size % 8 * 45 - 20))
    count += 1
  }

  var hydra = Hydra(square_body())
  for neck in open[0] {
    hydra.sprout([], Neck { ..neck, pose: Pose { ..neck.pose, root: Dot { y: -55 } } })
  }

  hydra
}

pub fn brackets_of(necks: [Neck]) -> Text {
  var text = ""
  for neck in necks {
    text += if neck.forks.is_empty() { "o" } else { "({brackets_of(neck.forks)})" }
  }

  text
}
