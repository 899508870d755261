// Slashes the beast that's on the paper.
import ./animation
import ./battle { Copies }
import ./game { Head }
import ./narrator { Outcome }
import ./severed
import ./shapes { face_frame }

pub var copies: Copies = 2

pub fn set_copies(copies: Copies) { @copies = copies }

// A run of slashes that one Undo takes back. It's over once anything else changes the beast.
pub type Spree { edition: Int, has_cut: Bool = false }

pub fn new_spree() -> Spree { Spree { edition: game.edition } }

// How many copies would grow if this head were cut off.
pub fn copies_for(head: [Int]) -> Size {
  current = game.battle else panic("blank paper has no heads")
  current.hydra.count_copies(head, @copies) catch _ { panic("the head is on the beast") }
}

// A slash that's a step for Undo by itself.
pub fn slash_one(head: Head) {
  var spree = Spree { edition: head.edition }
  _ = slash(head.route, edit spree)
}

// Cuts nothing, and returns none, if something else has changed the beast during the spree.
pub fn slash(head: [Int], edit spree: Spree) -> Outcome? {
  if not game.is_still(spree.edition) { return none }
  var next = try game.battle
  grown = copies_for(head)
  next.slash(head, @copies) catch _ { panic("any head can be cut off") }
  if game.at_rest.find(head) is some(bone) {
    severed.drop_head(
      game.at_rest.bones[bone].lunch,
      face_frame(game.at_rest.bones[bone], animation.limbs[bone]),
    )
  }

  (bones_before, heads_before) = (copy game.at_rest.bones, game.heads)
  game.commit(next, is_new_step: not spree.has_cut)
  spree = Spree { ..spree, edition: game.edition, has_cut: true }
  animation.follow_cut(bones_before, head)
  outcome = Outcome {
    depth: head.size,
    chosen: @copies,
    copies: grown,
    heads_before,
    heads_after: game.heads,
  }

  game.announce(outcome.report())
  outcome
}
