// What the pointer is doing on the paper.
import extra/gestures
import ./aim
import ./animation
import ./blade
import ./drawing
import ./game
import ./geometry { Point }
import ./haste
import ./pen
import ./pointer { Pointer, screen_of }
import ./rampage
import ./routes { route_after_cut }
import ./sword
import ./viewpoint

const blade_length = 9

// A swipe can only cut the heads that were there when it began, which are its `targets`. Otherwise
// it would mow down the copies as they sprouted.
data Swipe { trail: List<Point>, targets: List<List<Int>>, spree: sword.Spree }

type Gesture = idle | drawing(List<Point>) | slashing(Swipe)

pub type Tool = pen | sword

var chosen_tool = if game.heads == 0 { Tool.pen } else { Tool.sword }

// Where a neck would be joined on, if the pen came down now.
pub var nib: Point? = none
var pointers = gestures.Pointers.new()
var gesture = Gesture.idle

// Blank paper has nothing to cut.
pub live tool = if game.battle is none { Tool.pen } else { @chosen_tool }
pub live pen_trail: List<Point> = if @gesture is :drawing(trail) { trail } else { [] }
pub live blade_trail: List<Point> = if @gesture is :slashing(swipe) { swipe.trail } else { [] }

pub fn pick_up(tool: Tool) {
  interrupt()
  @chosen_tool = tool
  game.forget_news()
  viewpoint.make_room_to_draw(tool is :pen)
}

pub fn press(event: PointerEvent) {
  @pointers.press(event)
  pointer = Pointer(event)
  aim.press(pointer)
  leave()
  rampage.stop()
  viewpoint.hold(true)
  if @pointers.count() > 1 or event.button != 0 { return interrupt() }
  trail: List<Point> = [pointer.point]
  targets = game.at_rest.heads().map(i => game.at_rest.bones[i].route)
  @gesture = if @tool is :pen {
    :drawing(trail)
  } else {
    :slashing(Swipe { trail, targets, spree: sword.new_spree() })
  }
}

pub fn move(event: PointerEvent) {
  if @pointers.count() == 0 { return hover(Pointer(event)) }
  motion = @pointers.move(event) else return
  match @gesture {
    :idle => viewpoint.follow(motion, screen_of(event))
    :drawing(trail) => @gesture = :drawing(trail + [Pointer(event).point])
    :slashing(swipe) => @gesture = :slashing(swept(swipe, Pointer(event).point))
  }
}

fn hover(pointer: Pointer) {
  if haste.would_ignore_press(pointer.spot) { return leave() }
  if @tool is :sword { return aim.hover(pointer) }
  figure = animation.figure()
  anchor = pen.anchor_at(figure, pointer.point, pointer.slack)
  @nib = anchor.map(found => found.place(figure, pointer.point))
}

pub fn leave() {
  aim.clear()
  @nib = none
}

// The arrow keys go from head to head, and Enter does what a tap would.
pub fn press_key(event: KeyEvent) {
  if @gesture is not :idle or event.ctrl or event.meta or event.alt { return }
  match event.key {
    "ArrowRight" | "ArrowDown" => move_aim(1)
    "ArrowLeft" | "ArrowUp" => move_aim(-1)
    "Enter" | " " => tap_aimed_head()
    else => return
  }

  rampage.stop()
  event.prevent_default()
}

fn move_aim(step: Int) {
  aim.move_by(step)
  if aim.head is some(head) { viewpoint.show_face(animation.limbs[head].tip.origin) }
}

// The pen stays on its head, so that Enter can go through the menu.
fn tap_aimed_head() {
  head = game.head_of(aim.head else return)
  tap(head)
  if @tool is :pen { aim.at(head.route) }
}

fn tap(head: game.Head) {
  if @tool is :pen { drawing.change_mind(head) } else { sword.slash_one(head) }
}

pub fn lift(event: PointerEvent) {
  is_tap = @pointers.lift(event)
  match @gesture {
    :drawing(_) | :slashing(_) if is_tap => if aim.head_tapped(Pointer(event)) is some(head) {
      tap(head)
    }
    :drawing(trail) => finish_stroke(trail, event)
    :slashing(_) | :idle => {}
  }

  end_gesture()
}

// The paper stays where it is between strokes, unless one has run off its edge.
fn finish_stroke(trail: [Point], event: PointerEvent) {
  @chosen_tool = :pen
  viewpoint.stay()
  drawing.draw(trail, Pointer(event).slack)
  if not (0.0 < event.x < event.width and 0.0 < event.y < event.height) { viewpoint.show_all() }
}

pub fn cancel(event: PointerEvent) {
  @pointers.cancel(event)
  end_gesture()
}

pub fn turn_wheel(event: PointerEvent) {
  event.prevent_default()
  if @gesture is :idle {
    viewpoint.follow(gestures.wheel(event, always_zooms: true), screen_of(event))
  }
}

// Drops the stroke that's under way. Any pointer that's still down only moves the paper.
pub fn interrupt() { @gesture = :idle }

fn end_gesture() {
  interrupt()
  viewpoint.hold(@pointers.count() > 0)
}

// Carries a swipe on to a point, and cuts whatever is in the way.
fn swept(take swipe: Swipe, to: Point) -> Swipe {
  figure = animation.figure()
  from = swipe.trail[swipe.trail.size - 1]
  var struck = blade.heads_across(figure, from, to)
    .map(i => figure.bones[i].route)
    .filter(route => swipe.targets.has(route))
  var targets = swipe.targets.filter(route => not struck.has(route))
  while not struck.is_empty() {
    head = struck.remove(0)
    if sword.slash(head, edit swipe.spree) is none { continue }
    struck = struck.filter_map(route => route_after_cut(route, head))
    targets = targets.filter_map(route => route_after_cut(route, head))
  }

  Swipe { ..swipe, trail: swipe.trail.last_items(blade_length).list() + [to], targets }
}
