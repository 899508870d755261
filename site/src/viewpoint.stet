// The view keeps the whole beast in sight, until someone pans or zooms for themselves.
import extra/gestures { Motion }
import ./camera { Screen }
import ./game
import ./geometry { Bounds }

var chosen: Bounds? = none
var is_held = false

live whole_beast = if game.battle is none {
  camera.blank_view
} else {
  camera.view_of(game.at_rest, 45.0)
}

live wanted = @chosen else @whole_beast
pub live is_zoomed = @chosen is not none

pub var shown = @whole_beast

task glide {
  run while @shown != @wanted and not @is_held

  if game.wants_stillness() { @shown = @wanted }
  var last_frame = await Window.next_frame()
  loop {
    now = await Window.next_frame()
    @shown = camera.glided(@shown, @wanted, 1.0 - (-(now - last_frame) / 160.0).exp())
    last_frame = now
  }
}

// The paper mustn't slide about under a pointer that's down.
pub fn hold(is_held: Bool) { @is_held = is_held }

pub fn follow(motion: Motion, screen: Screen) {
  @shown = camera.moved(@shown, screen, motion)
  @chosen = @shown
}

pub fn zoom(factor: F64) { @chosen = camera.zoomed(@wanted, factor) }

pub fn show_all() { @chosen = none }
