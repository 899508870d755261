// Slashes the beast that's on the paper.
import ./animation
import ./battle { Copies }
import ./game { Head }
import ./narrator
import ./outcome { Outcome }
import ./severed
import ./shapes { face_frame }
import ./vote

pub var copies: Copies = 2

pub fn set_copies(copies: Copies) { @copies = copies }

// What cutting off this head would come to.
pub fn preview(head: [Int]) -> Outcome? {
  battle = try game.battle
  outcome_of(head, try battle.heads_after_slash(head, @copies))
}

// The head has to be still on the paper. Working out `heads_after` takes a trial slash, which a
// real one can do without.
fn outcome_of(head: [Int], heads_after: Int) -> Outcome {
  battle = game.battle else panic("blank paper has no heads")
  grown = battle.hydra.count_copies(head, @copies) catch _ { panic("the head is on the beast") }
  Outcome {
    depth: head.size,
    chosen: @copies,
    copies: grown,
    heads_before: game.heads,
    heads_after,
  }
}

// A run of slashes that one Undo takes back. It's over once anything else changes the beast.
pub type Spree { edition: Int, has_cut: Bool = false }

pub fn new_spree() -> Spree { Spree { edition: game.edition } }

// A slash that's a step for Undo by itself.
pub fn slash_one(head: Head) {
  var spree = Spree { edition: head.edition }
  _ = slash(head.route, edit spree)
}

// Cuts nothing, and returns none, if something else has changed the beast during the spree.
pub fn slash(head: [Int], edit spree: Spree) -> Outcome? {
  if not game.is_still(spree.edition) { return none }
  var next = try game.battle
  next.slash(head, @copies) catch _ { panic("any head can be cut off") }
  outcome = outcome_of(head, vote.count_heads(next.hydra.necks))
  if game.at_rest.find(head) is some(bone) {
    severed.drop_head(
      game.at_rest.bones[bone].lunch,
      face_frame(game.at_rest.bones[bone], animation.limbs[bone]),
    )
  }

  bones_before = copy game.at_rest.bones
  game.commit(next, is_new_step: not spree.has_cut)
  spree = Spree { ..spree, edition: game.edition, has_cut: true }
  animation.follow_cut(bones_before, head)
  game.announce(narrator.report(outcome))
  outcome
}
