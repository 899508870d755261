// The head that the pointer or the arrow keys have picked out, and what cutting it would do.
import ./animation
import ./blade
import ./game { Head }
import ./geometry { Point }
import ./pointer { Pointer }
import ./sword

// A hand that's at rest can still nudge the mouse this far.
const tremor_pixels = 2.0

// `spot` is where the pointer was in the window, and is none if the keys made the pick.
data Pick { head: Head, spot: Point? }

var pick: Pick? = none

// The head that was previewed for the pointer when it last came down, if one was.
var pressed: Head? = none

// The picked head's bone. The aim is lost when the beast changes.
pub live head: Int? = if @pick is some(pick) and pick.head.edition == game.edition {
  game.at_rest.find(pick.head.route)
} else {
  none
}

pub live outcome = if @head is some(head) {
  sword.preview(game.at_rest.bones[head].route)
} else {
  none
}

// The branch that would be copied. It's none if there wouldn't be any copies.
live branch = if @outcome is some(outcome) and outcome.copies > 0 { parent_of(@head) } else { none }

// It's none if the copies would sprout from the body, or if there wouldn't be any.
pub live sprouting_joint = parent_of(@branch)

fn parent_of(bone: Int?) -> Int? { game.at_rest.bones[try bone].parent }

pub fn would_copy(bone: Int) -> Bool {
  trunk = @branch else return false
  @head != bone and game.at_rest.bones[bone].route.starts_with(game.at_rest.bones[trunk].route)
}

// The sword picks the face under it, and keeps to that head until the pointer really moves.
pub fn hover(pointer: Pointer) {
  if previewed_for(pointer) is not none { return }
  @pick = face_under(pointer).map(head => Pick { head, spot: pointer.spot })
}

pub fn press(pointer: Pointer) { @pressed = previewed_for(pointer) }

// A click is for the head that was previewed as the button went down, wherever its face has drifted
// since. With no preview, as for a finger or the pen, it's for the face that's under it.
pub fn head_tapped(pointer: Pointer) -> Head? { @pressed else face_under(pointer) }

fn previewed_for(pointer: Pointer) -> Head? {
  if (try @pick?.spot).distance(pointer.spot) > tremor_pixels { return none }
  game.head_of(try @head)
}

fn face_under(pointer: Pointer) -> Head? {
  game.head_of(try blade.head_at(animation.figure(), pointer.point, pointer.slack))
}

pub fn clear() { @pick = none }

// Picks a head for the keys.
pub fn at(take route: List<Int>) {
  @pick = Pick { head: Head { route, edition: game.edition }, spot: none }
}

// Goes to a neighboring head, from left to right and round again.
pub fn move_by(step: Int) {
  heads = game.at_rest.heads().sorted_by(i => game.at_rest.tip(i).x.to_int_clamped())
  if heads.is_empty() { return }
  from = heads.find_where(i => @head == i) else (if step > 0 { -1 } else { 0 })
  at(game.at_rest.bones[heads[(from + step).floor_mod(heads.size)]].route)
}
