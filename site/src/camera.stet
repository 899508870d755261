// Which part of the endless paper is in view. The view is an SVG's viewBox, so the browser centers
// it in the window and shows some more paper on two sides.
import extra/gestures { Motion }
import ./geometry { Bounds, Point }
import ./shapes { pond_bounds }
import ./skeleton { Figure }

const narrowest = 200.0
const widest = 40_000.0

pub const blank_view = Bounds { left: -320.0, top: -480.0, right: 320.0, bottom: 160.0 }

// The size of the paper's element, in pixels.
pub data Screen { width: F64, height: F64 }

// The whole beast and its pond, with a margin.
pub fn view_of(figure: Figure, margin: F64) -> Bounds {
  // The margin grows with the beast, since a long neck leans further when it's jostled.
  resting = figure.bounds()
  beast = resting.padded(max(margin, 0.04 * resting.width()))
  pond = pond_bounds(Bounds.around(figure.body))
  all = Bounds.around(beast.corners() + pond.padded(10.0).corners())

  // The highest heads need room for their speech bubbles.
  headroom = 0.05 * all.height()
  middle = all.middle().minus(Point(0.0, headroom / 2.0))
  centered(middle, max(all.width(), 520.0), max(all.height() + headroom, 520.0))
}

// The whole beast and its pond, for a picture in which nothing moves.
pub fn close_view_of(figure: Figure) -> Bounds {
  pond = pond_bounds(Bounds.around(figure.body))
  Bounds.around(figure.bounds().padded(20.0).corners() + pond.corners())
}

pub fn centered(middle: Point, width: F64, height: F64) -> Bounds {
  half = Point(width / 2.0, height / 2.0)
  Bounds.around([middle.minus(half), middle.plus(half)])
}

pub fn units_per_pixel(view: Bounds, screen: Screen) -> F64 {
  max(view.width() / max(screen.width, 1.0), view.height() / max(screen.height, 1.0))
}

pub fn point_under(view: Bounds, screen: Screen, pixel: Point) -> Point {
  from_middle = pixel.minus(Point(screen.width / 2.0, screen.height / 2.0))
  view.middle().plus(from_middle.times(units_per_pixel(view, screen)))
}

pub fn zoomed(view: Bounds, factor: F64) -> Bounds {
  width = (view.width() / factor).clamp(narrowest, max(widest, view.width()))
  centered(view.middle(), width, view.height() * width / view.width())
}

// Pans and zooms, so that what was under the gesture stays under it.
pub fn moved(view: Bounds, screen: Screen, motion: Motion) -> Bounds {
  held = point_under(view, screen, Point(motion.x - motion.dx, motion.y - motion.dy))
  resized = zoomed(view, motion.scale)
  slip = held.minus(point_under(resized, screen, Point(motion.x, motion.y)))
  centered(resized.middle().plus(slip), resized.width(), resized.height())
}

// Goes a share of the way from one view to another, or all of it if that's too little to see.
pub fn glided(from: Bounds, to: Bounds, share: F64) -> Bounds {
  (starts, ends) = (from.corners(), to.corners())
  if starts[0].distance(ends[0]) + starts[1].distance(ends[1]) < to.width() / 1000.0 { return to }
  Bounds.around([starts[0].mix(ends[0], share), starts[1].mix(ends[1], share)])
}
