// The view keeps the whole beast in sight, until someone pans or zooms for themselves.
import extra/gestures { Motion }
import ./animation
import ./camera { Screen }
import ./game
import ./geometry { Bounds, Point }

const fighting_margin = 45.0
const drawing_margin = 120.0

var chosen: Bounds? = none
var is_held = false
var margin = fighting_margin

live whole_beast = if game.battle is none {
  camera.blank_view
} else {
  camera.view_of(game.at_rest, @margin)
}

live wanted = @chosen else @whole_beast

pub var shown = @whole_beast

task glide {
  run while @shown != @wanted and not @is_held

  var last_frame = await Window.next_frame()
  loop {
    now = await Window.next_frame()
    share = if animation.wants_stillness() { 1.0 } else { 1.0 - ((last_frame - now) / 160.0).exp() }
    @shown = camera.glided(@shown, @wanted, share)
    last_frame = now
  }
}

// The paper mustn't slide about under a pointer that's down.
pub fn hold(is_held: Bool) { @is_held = is_held }

pub fn follow(motion: Motion, screen: Screen) {
  @shown = camera.moved(@shown, screen, motion)
  @chosen = @shown
}

pub fn zoom(factor: F64) { @chosen = camera.zoomed(@wanted, factor) }

// It pans to a face that's out of sight, and keeps the zoom.
pub fn show_face(face: Point) {
  view = @chosen else return
  if not view.padded(-fighting_margin).is_near(face, 0.0) {
    @chosen = camera.centered(face, view.width(), view.height())
  }
}

pub fn stay() { @chosen = @shown }

pub fn show_all() { @chosen = none }

pub fn make_room_to_draw(is_drawing: Bool) {
  @margin = if is_drawing { drawing_margin } else { fighting_margin }
  show_all()
}
