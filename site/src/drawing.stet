// Draws on the beast that's on the paper, and changes its heads' minds.
import ./animation
import ./game { Head }
import ./geometry { Point }
import ./hydra { Refusal }
import ./narrator { News }
import ./pen { Smudge }
import ./saving
import ./sketchbook { Sketchbook }

// The first stroke is the body, and the rest are necks.
pub fn draw(trail: [Point], slack: F64) {
  // Drawing names nothing, though catching up may bring a name from another tab.
  claim never uses Sketchbook.rename except [game.follow_other_tab]

  saving.catch_up()
  game.forget_news()
  add_stroke(trail, slack) catch problem {
    game.announce(match problem {
      Smudge(smudge) => narrator.smudged(smudge)
      Refusal(refusal) => news_of(refusal)
    })
  }
}

fn news_of(refusal: Refusal) -> News {
  match refusal {
    :paper_is_full => narrator.paper_is_full()
    :too_many_joints => narrator.too_many_joints()
    :no_such_neck => panic("the pen only names necks that are on the paper")
  }
}

fn add_stroke(trail: [Point], slack: F64) {
  // A newly drawn body begins a beast of its own, which has no name.
  claim after pen.body_from(_) returned _ { Sketchbook.begin called }
  claim before Sketchbook.begin(_, given) { given.name == "" }
  claim Sketchbook.rename never called

  var next = game.battle else return game.begin_with_body(pen.body_from(trail))

  // A new head picks one of the three least popular dishes, which keeps the vote lively.
  lunch = game.standings[game.standings.size - 1 - Random.below(3)].lunch
  head = next.draw_neck(animation.figure(), trail, slack, lunch)
  game.commit(next, newest_head: head)
  animation.follow_new_neck(head)
}

pub fn change_mind(head: Head) {
  if not game.is_still(head.edition) { return }
  var next = game.battle else return
  lunch = pen.change_mind(edit next.hydra, head.route) catch _ {
    panic("a new opinion takes no room")
  }

  game.commit(next, newest_head: head.route)
  game.announce(narrator.changed_mind(lunch))
}
