// Where an event on the paper happened.
import ./camera { Screen }
import ./geometry { Point }
import ./viewpoint

const slack_pixels = 16.0

// `spot` is in the window, in pixels. `point` is on the paper, in its own units, and so is `slack`,
// which is how far the pointer may miss by.
pub data Pointer { spot: Point, point: Point, slack: F64 }

pub fn Pointer.new(event: PointerEvent) -> Pointer {
  Pointer {
    spot: Point(event.client_x, event.client_y),
    point: camera.point_under(viewpoint.shown, screen_of(event), Point(event.x, event.y)),
    slack: slack_pixels * camera.units_per_pixel(viewpoint.shown, screen_of(event)),
  }
}

pub fn screen_of(event: PointerEvent) -> Screen {
  Screen { width: event.width, height: event.height }
}
