// The head that the pointer or the arrow keys have picked out, and what cutting it would do.
import ./game
import ./geometry { Point }
import ./narrator { News, Outcome }

// A hand that's at rest can still nudge the mouse this far.
const tremor_pixels = 2.0

// The aim is lost when the beast changes, since the route might then name another head. `spot`
// is where the pointer was in the window, and is none if the keys made the pick.
data Pick { route: List<Int>, edition: Int, spot: Point? }

var pick: Pick? = none

pub live head: Int? = if @pick is some(pick) and pick.edition == game.edition {
  game.at_rest.find(pick.route)
} else {
  none
}

// The branch that would be copied. It's none if there wouldn't be any copies.
live branch = if @head is some(head) and game.copies_for(game.at_rest.bones[head].route) > 0 {
  parent_of(head)
} else {
  none
}

// It's none if the copies would sprout from the body, or if there wouldn't be any.
pub live sprouting_joint = parent_of(@branch)

pub live forecast = if @head is some(head) {
  forecast_for(game.at_rest.bones[head].route)
} else {
  none
}

fn parent_of(bone: Int?) -> Int? { game.at_rest.bones[try bone].parent }

fn forecast_for(head: [Int]) -> News? {
  battle = try game.battle
  Outcome {
    depth: head.size,
    chosen: game.copies,
    copies: game.copies_for(head),
    heads_before: game.heads,
    heads_after: try battle.heads_after_slash(head, game.copies),
  }.forecast()
}

pub fn would_copy(bone: Int) -> Bool {
  trunk = @branch else return false
  @head != bone and game.at_rest.bones[bone].route.starts_with(game.at_rest.bones[trunk].route)
}

pub fn at(head: List<Int>?, spot: Point? = none) {
  @pick = head.map(route => Pick { route, edition: game.edition, spot })
}

// The head that's previewed for a pointer at this spot, wherever its face has drifted since.
pub fn held_from(spot: Point) -> List<Int>? {
  if (try @pick?.spot).distance(spot) > tremor_pixels { return none }
  game.at_rest.bones[try @head].route
}

// Goes to a neighboring head, from left to right and round again.
pub fn move_by(step: Int) {
  heads = game.at_rest.heads().sorted_by(i => game.at_rest.tip(i).x.to_int_clamped())
  if heads.is_empty() { return }
  from = heads.find_where(i => @head == i) else (if step > 0 { -1 } else { 0 })
  at(game.at_rest.bones[heads[(from + step).floor_mod(heads.size)]].route)
}
