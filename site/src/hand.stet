// What the pointer is doing on the paper.
import extra/gestures
import ./aim
import ./blade
import ./camera { Screen }
import ./game
import ./geometry { Point }
import ./haste
import ./pen
import ./rampage
import ./routes { route_after_cut }
import ./viewpoint

const slack_pixels = 16.0
const blade_length = 9

// A swipe can only cut the heads that were there when it began, which are its `targets`. Otherwise
// it would mow down the copies as they sprouted. If it turns out to be a tap, it cuts the head that
// was `previewed` for it.
data Swipe {
  trail: List<Point>,
  targets: List<List<Int>>,
  previewed: List<Int>?,
  spree: game.Spree,
}

type Gesture = idle | drawing(List<Point>) | slashing(Swipe)

pub type Tool = pen | sword

var chosen_tool = if game.heads == 0 { Tool.pen } else { Tool.sword }

// Where a neck would be joined on, if the pen came down now.
pub var nib: Point? = none
var pointers = gestures.Pointers.new()
var gesture = Gesture.idle

// Blank paper has nothing to cut.
pub live tool = if game.battle is none { Tool.pen } else { @chosen_tool }
pub live pen_trail: List<Point> = if @gesture is :drawing(trail) { trail } else { [] }
pub live blade_trail: List<Point> = if @gesture is :slashing(swipe) { swipe.trail } else { [] }

pub fn pick_up(tool: Tool) {
  interrupt()
  @chosen_tool = tool
  game.forget_news()
  viewpoint.make_room_to_draw(tool is :pen)
}

fn screen_of(event: PointerEvent) -> Screen { Screen { width: event.width, height: event.height } }

fn point_of(event: PointerEvent) -> Point {
  camera.point_under(viewpoint.shown, screen_of(event), Point(event.x, event.y))
}

fn spot_of(event: PointerEvent) -> Point { Point(event.client_x, event.client_y) }

fn slack_at(event: PointerEvent) -> F64 {
  slack_pixels * camera.units_per_pixel(viewpoint.shown, screen_of(event))
}

pub fn press(event: PointerEvent) {
  @pointers.press(event)
  previewed = aim.held_from(spot_of(event))
  leave()
  rampage.stop()
  viewpoint.hold(true)
  if @pointers.count() > 1 or event.button != 0 { return interrupt() }
  trail: List<Point> = [point_of(event)]
  targets = game.at_rest.heads().map(i => game.at_rest.bones[i].route)
  @gesture = if @tool is :pen {
    :drawing(trail)
  } else {
    :slashing(Swipe { trail, targets, previewed, spree: game.new_spree() })
  }
}

pub fn move(event: PointerEvent) {
  if @pointers.count() == 0 { return hover(event) }
  motion = @pointers.move(event) else return
  match @gesture {
    :idle => viewpoint.follow(motion, screen_of(event))
    :drawing(trail) => @gesture = :drawing(trail + [point_of(event)])
    :slashing(swipe) => @gesture = :slashing(swept(swipe, point_of(event)))
  }
}

fn hover(event: PointerEvent) {
  if haste.would_ignore_press(spot_of(event)) { return leave() }
  if aim.held_from(spot_of(event)) is not none { return }
  if @tool is :sword { return aim.at(head_under(event), spot: spot_of(event)) }
  (figure, point) = (game.figure(), point_of(event))
  @nib = pen.anchor_at(figure, point, slack_at(event)).map(anchor => anchor.place(figure, point))
}

pub fn leave() {
  aim.at(none)
  @nib = none
}

// The arrow keys go from head to head, and Enter does what a tap would.
pub fn press_key(event: KeyEvent) {
  if @gesture is not :idle or event.ctrl or event.meta or event.alt { return }
  match event.key {
    "ArrowRight" | "ArrowDown" => move_aim(1)
    "ArrowLeft" | "ArrowUp" => move_aim(-1)
    "Enter" | " " => tap_aimed_head()
    else => return
  }

  rampage.stop()
  event.prevent_default()
}

fn move_aim(step: Int) {
  aim.move_by(step)
  if aim.head is some(head) { viewpoint.show_face(game.limbs[head].tip.origin) }
}

// The pen stays on its head, so that Enter can go through the menu.
fn tap_aimed_head() {
  head = aim.head else return
  route = copy game.at_rest.bones[head].route
  tap(route)
  if @tool is :pen { aim.at(route) }
}

fn tap(head: [Int]) {
  if @tool is :pen { return game.change_mind(head) }
  var spree = game.new_spree()
  _ = game.slash(head, edit spree)
}

pub fn lift(event: PointerEvent) {
  is_tap = @pointers.lift(event)
  tapped = if is_tap { head_under(event) } else { none }
  match (@gesture, tapped) {
    (:slashing(swipe), _) if is_tap and swipe.previewed is some(head) => {
      var spree = copy swipe.spree
      _ = game.slash(head, edit spree)
    }
    (:slashing(_) | :drawing(_), some(head)) => tap(head)
    (:drawing(trail), none) if not is_tap => finish_stroke(trail, event)
    else => {}
  }

  end_gesture()
}

fn head_under(event: PointerEvent) -> List<Int>? {
  game.at_rest.bones[try blade.head_at(game.figure(), point_of(event), slack_at(event))].route
}

// The paper stays where it is between strokes, unless one has run off its edge.
fn finish_stroke(trail: [Point], event: PointerEvent) {
  @chosen_tool = :pen
  viewpoint.stay()
  game.draw(trail, slack_at(event))
  if not (0.0 < event.x < event.width and 0.0 < event.y < event.height) { viewpoint.show_all() }
}

pub fn cancel(event: PointerEvent) {
  @pointers.cancel(event)
  end_gesture()
}

pub fn turn_wheel(event: PointerEvent) {
  event.prevent_default()
  if @gesture is :idle {
    viewpoint.follow(gestures.wheel(event, always_zooms: true), screen_of(event))
  }
}

// Drops the stroke that's under way. Any pointer that's still down only moves the paper.
pub fn interrupt() { @gesture = :idle }

fn end_gesture() {
  interrupt()
  viewpoint.hold(@pointers.count() > 0)
}

// Carries a swipe on to a point, and cuts whatever is in the way.
fn swept(take swipe: Swipe, to: Point) -> Swipe {
  figure = game.figure()
  from = swipe.trail[swipe.trail.size - 1]
  var struck = blade.heads_across(figure, from, to)
    .map(i => figure.bones[i].route)
    .filter(route => swipe.targets.has(route))
  var targets = swipe.targets.filter(route => not struck.has(route))
  while not struck.is_empty() {
    head = struck.remove(0)
    if game.slash(head, edit swipe.spree) is none { continue }
    struck = struck.filter_map(route => route_after_cut(route, head))
    targets = targets.filter_map(route => route_after_cut(route, head))
  }

  Swipe { ..swipe, trail: swipe.trail.last_items(blade_length).list() + [to], targets }
}
