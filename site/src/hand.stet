// What the pointer is doing on the paper.
import extra/gestures
import ./blade
import ./camera { Screen }
import ./game
import ./geometry { Point }
import ./neck { route_after_cut }
import ./viewpoint

const slack_pixels = 16.0
const blade_length = 9

// A swipe can only cut the heads that were there when it began, which are its `targets`. Otherwise
// it would mow down the copies as they sprouted.
data Swipe { trail: List<Point>, targets: List<List<Int>> }

type Gesture = idle | slashing(Swipe)

var pointers = gestures.Pointers.new()
var gesture = Gesture.idle

pub live blade_trail: List<Point> = if @gesture is :slashing(swipe) { swipe.trail } else { [] }

fn screen_of(event: PointerEvent) -> Screen { Screen { width: event.width, height: event.height } }

fn point_of(event: PointerEvent) -> Point {
  camera.point_under(viewpoint.shown, screen_of(event), Point(event.x, event.y))
}

fn slack_at(event: PointerEvent) -> F64 {
  slack_pixels * camera.units_per_pixel(viewpoint.shown, screen_of(event))
}

pub fn press(event: PointerEvent) {
  @pointers.press(event)
  viewpoint.hold(true)
  if @pointers.count() > 1 or event.button != 0 { return interrupt() }
  targets = game.at_rest.heads().map(i => game.at_rest.bones[i].route)
  @gesture = :slashing(Swipe { trail: [point_of(event)], targets })
}

pub fn move(event: PointerEvent) {
  motion = @pointers.move(event) else return
  match @gesture {
    :idle => viewpoint.follow(motion, screen_of(event))
    :slashing(swipe) => @gesture = :slashing(swept(swipe, point_of(event)))
  }
}

pub fn lift(event: PointerEvent) {
  is_tap = @pointers.lift(event)
  if is_tap and @gesture is :slashing(_) {
    if blade.head_at(game.figure(), point_of(event), slack_at(event)) is some(head) {
      _ = game.slash(copy game.at_rest.bones[head].route)
    }
  }

  end_gesture()
}

pub fn cancel(event: PointerEvent) {
  @pointers.cancel(event)
  end_gesture()
}

pub fn turn_wheel(event: PointerEvent) {
  event.prevent_default()
  if @gesture is :idle {
    viewpoint.follow(gestures.wheel(event, always_zooms: true), screen_of(event))
  }
}

// Drops the stroke that's under way. Any pointer that's still down only moves the paper.
pub fn interrupt() { @gesture = :idle }

fn end_gesture() {
  interrupt()
  viewpoint.hold(@pointers.count() > 0)
}

// Carries a swipe on to a point, and cuts whatever is in the way.
fn swept(take swipe: Swipe, to: Point) -> Swipe {
  figure = game.figure()
  from = swipe.trail[swipe.trail.size - 1]
  var struck = blade.heads_across(figure, from, to)
    .map(i => figure.bones[i].route)
    .filter(route => swipe.targets.has(route))
  var targets = swipe.targets.filter(route => not struck.has(route))
  while not struck.is_empty() {
    head = struck.remove(0)
    if not game.slash(head) { continue }
    struck = struck.filter_map(route => route_after_cut(route, head))
    targets = targets.filter_map(route => route_after_cut(route, head))
  }

  Swipe { trail: swipe.trail.last_items(blade_length).list() + [to], targets }
}
