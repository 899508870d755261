// A click can put something else under the pointer, as when it opens or closes a dialog. A second
// press that follows in haste wasn't meant for that, so the page never hears of it. Stet does the
// same by itself, but only for half a second, and not for a press on the paper.
import browser
import ./geometry { Point }

const haste = 1s

// A finger doesn't come down on quite the same spot twice.
const spot_pixels = 32.0

// `control` is the button or the dialog that was at that spot in the window, if either was.
data Click { spot: Point, control: Element? }

var recent: Click? = none

// The click that the latest press repeats. That's settled as it comes down, however long it's held.
var repeated: Click? = none

// The time runs from the next frame, so that a page that's slow to draw doesn't use it up.
action remember(click: Click) {
  restart if running

  @recent = click
  _ = await Window.next_frame()
  await sleep(haste)
  @recent = none
}

fn recent_click_at(spot: Point) -> Click? {
  if (try @recent).spot.distance(spot) <= spot_pixels { @recent } else { none }
}

fn control_at(spot: Point) -> Element? {
  document.element_from_point(spot.x, spot.y)?.closest("button, dialog")
}

// Whether something else is now where that click was.
fn is_outdated(click: Click?) -> Bool { click is some(it) and control_at(it.spot) != it.control }

pub fn would_ignore_press(spot: Point) -> Bool { is_outdated(recent_click_at(spot)) }

fn spot_of(event: MouseEvent) -> Point { Point(event.client_x, event.client_y) }

// Returns whether the event was stopped. The time then starts again, in case there's a third press.
fn stop_if_hasty(event: MouseEvent) -> Bool {
  if not is_outdated(@repeated) { return false }
  event.prevent_default()
  event.stop_propagation()
  remember(Click { spot: spot_of(event), control: @repeated?.control })
  true
}

fn hear_press(event: MouseEvent) {
  @repeated = recent_click_at(spot_of(event))
  _ = stop_if_hasty(event)
}

fn hear_click(event: MouseEvent) {
  // A key made this one.
  if event.detail == 0 { return }
  spot = spot_of(event)
  if not stop_if_hasty(event) { remember(Click { spot, control: control_at(spot) }) }
}

// These listeners come before every handler, including those in Stet's own dialogs.
task listen {
  window.on_pointerdown(event => hear_press(event), capture: true)
  window.on_click(event => hear_click(event), capture: true)

  // This is what would move the focus, or select a word.
  window.on_mousedown(event => { _ = stop_if_hasty(event) }, capture: true)
  await until false
}
