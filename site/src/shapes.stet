// Writes shapes as SVG's path data and transforms.
import math { pi }
import ./geometry { Bounds, Frame, Point }
import ./skeleton { Bone, Limb }

fn pair(point: Point) -> Text { "{point.x.to_fixed(1)} {point.y.to_fixed(1)}" }

// A smooth line from the first point to the last, which rounds off the corners in between.
pub fn smooth_line(points: [Point]) -> Text {
  first = points.first() else return ""
  var path = "M{pair(first)}"
  for i in 1..points.size - 1 {
    path += "Q{pair(points[i])} {pair(points[i].mix(points[i + 1], 0.5))}"
  }

  path + "L{pair(points[points.size - 1])}"
}

// Straight steps through every fourth point, and the last.
pub fn rough_line(points: [Point]) -> Text {
  last = points.last() else return ""
  var path = "M"
  for i in 0..points.size - 1 by 4 { path += "{pair(points[i])} " }
  path + pair(last)
}

// Each shows as a disk, if it's stroked with round caps.
pub fn dots(points: [Point]) -> Text { points.map(point => "M{pair(point)}h0").join("") }

pub fn smooth_loop(points: [Point]) -> Text {
  [first, .., last] = points else return ""
  seam = last.mix(first, 0.5)
  smooth_line([seam] + points.list() + [seam]) + "Z"
}

// Necks get thinner at each joint.
pub fn neck_radius_at(depth: Int) -> F64 { 4.0 + 12.0 / F64(depth) }

// The outline of a neck, which tapers from its joint to its tip.
pub fn neck_outline(bone: Bone) -> Text {
  (thick, thin) = (neck_radius_at(bone.route.size), neck_radius_at(bone.route.size + 1))
  last = bone.curve.size - 1
  var left = List<Point>(), right = List<Point>()
  for i, point in bone.curve {
    heading = bone.curve[min(i + 1, last)].minus(bone.curve[max(i - 1, 0)]).angle()
    radius = thick + (thin - thick) * F64(i) / F64(last)
    side = Point.toward(heading + pi / 2.0).times(radius)
    if i == 0 {
      // It begins a little behind its joint, so that no gap shows there.
      behind = point.minus(Point.toward(heading).times(radius))
      left.push(behind.minus(side))
      right.push(behind.plus(side))
    }

    left.push(point.minus(side))
    right.push(point.plus(side))
  }

  smooth_loop(left + right.reversed())
}

pub fn transform(frame: Frame) -> Text {
  degrees = frame.angle.to_degrees().to_fixed(2)
  "translate({pair(frame.origin)}) rotate({degrees}) scale({frame.scale.to_fixed(2)})"
}

pub fn view_box(bounds: Bounds) -> Text {
  "{pair(Point(bounds.left, bounds.top))} {pair(Point(bounds.width(), bounds.height()))}"
}

// The frame that the pond is drawn in. Any body is 200 units wide there, and stands on its origin.
pub fn pond_frame(around: Bounds) -> Frame {
  Frame { origin: Point(around.middle().x, around.bottom), scale: around.width() / 200.0 }
}

// How much paper the pond covers.
pub fn pond_bounds(around: Bounds) -> Bounds {
  Bounds.around(
    [Point(-235.0, -75.0), Point(235.0, 42.0)].map(point => pond_frame(around).place(point))
  )
}

// A face tilts a little with its neck, but is never upside down.
pub fn face_frame(bone: Bone, limb: Limb) -> Frame {
  Frame { ..limb.tip, angle: 0.35 * (limb.base.angle + bone.tip().angle()).cos() }
}
