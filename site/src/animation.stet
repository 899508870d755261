// Moves the beast that's on the paper, a frame at a time, until it comes to rest.
//
// This file and game.stet import each other, and the game has to start first. It does, so long as
// the page's imports reach this file before that one, which the compiler checks.
import ./game
import ./jostle { Jostle }
import ./skeleton { Bone, Figure }

// It has to fit the beast's bones, so whatever changes those calls one of the functions below.
var jostle = Jostle.hatching(game.at_rest.bones)

pub live limbs = @jostle.limbs(game.at_rest.bones)
pub live are_fresh = List.filled_by(game.at_rest.bones.size, i => @jostle.is_fresh(i))

// The beast as it's drawn at this moment.
pub fn figure() -> Figure {
  Figure { body: game.at_rest.body, bones: game.at_rest.bones, limbs: @limbs }
}

pub fn wants_stillness() -> Bool { Window.matches_media("(prefers-reduced-motion: reduce)") }

task animate {
  run while @jostle.is_moving()

  var last_frame = await Window.next_frame()
  loop {
    now = await Window.next_frame()
    @jostle.advance(game.at_rest.bones, (now - last_frame).clamp(1.0, 250.0) / 1000.0)
    if wants_stillness() { stand_still() }
    last_frame = now
  }
}

pub fn stand_still() { @jostle.settle(game.at_rest.bones) }

pub fn start_full_grown() { @jostle = Jostle(game.at_rest.bones) }

pub fn start_hatching() { @jostle = Jostle.hatching(game.at_rest.bones) }

pub fn follow_new_neck(head: [Int]) {
  bone = game.at_rest.find(head) else panic("the new head is on the beast")
  @jostle = @jostle.after_drawing(game.at_rest.bones, bone)
}

pub fn follow_cut(bones_before: [Bone], head: [Int]) {
  @jostle = @jostle.after_cut(bones_before, game.at_rest.bones, head)
}
